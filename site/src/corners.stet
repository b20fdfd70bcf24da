// Tells a deliberate corner from a tight curve or a tremor.
import ./outline { Outline }
import ./point { Point }
import ./sketch { Sketch }
import ./square_corners { square_corners }

// The line is looked at from three distances, in pixels. The shortest is two diagonal steps.
const tip_reach = 2.8
const short_reach = 4.0
const long_reach = 8.0

// Sharp pixels that are closer together than this belong to one corner, unless they're ruled.
const corner_width = 3.0

// Just the ruled corners are sharper than this.
const ruled = 180.0

// The turn at one pixel, between two arms that reach out from it to the positions `from` and `to`.
data Bend { from: Int, to: Int, degrees: F64, shorter_arm: F64, is_straight: Bool }

// The positions of the sketch's sharp corners, in order. An open line's two ends don't count, and
// each corner of a closed outline counts once, however often the hand went over it.
pub fn find_corners(sketch: Sketch) -> List<Int> {
  claim every at in square_corners(sketch) {
    any corner in result { sketch.points.get(corner) == sketch.points.get(at) }
  }

  // A corner that's judged to be right beside a square one is that same corner, misplaced.
  (line, square) = (sketch.points, square_corners(sketch))
  outline = sketch.outline else {
    judged = corners_along(line, line.size)
    return (square + judged.filter(at => square.all(other => (at - other).abs() > 2))).sorted()
  }

  var corners = corners_around(outline).filter(at => not square.any(other => {
    is_one_corner(outline, outline.places[other], outline.places[at], corner_width)
  }))

  for at in square {
    if not corners.any(other => line[other] == line[at]) { corners.push(at) }
  }

  corners.sorted()
}

fn corners_around(outline: Outline) -> List<Int> {
  // The stroke is continued round the ring at both ends, further than any arm reaches. No arm goes
  // more than halfway round, so each pixel is judged as if the join were on the far side.
  (extra, max_steps) = (40, outline.circumference / 2)
  places = outline.places_from(-extra, extra)
    + outline.places
    + outline.places_from(outline.end() + 1, extra)
  line = places.map(place => outline.ring[place])

  // An arm that bends round one corner can miss the next, which beginning at the first would have
  // kept. So each stretch between two corners gets a second look.
  var found = List<Int>(), from = 0
  for to in corners_along(line, max_steps) + [line.size - 1] {
    found.extend(corners_along(line[from..to + 1], max_steps).map(at => from + at) + [to])
    from = to
  }

  // A corner at the join may be found just beyond either end. Of several sightings of one corner,
  // the sharpest counts, and a tie goes by place so that the start can't decide it.
  found.retain(at => extra - 3 <= at < line.size - extra + 3)
  found.sort_by(at => (-sharpness_within(line, at, max_steps), line[at].y, line[at].x))
  var corners = List<Int>()
  for at in found {
    width = width_of(sharpness_within(line, at, max_steps))
    if not corners.any(other => is_one_corner(outline, other, places[at], width)) {
      corners.push(places[at])
    }
  }

  corners.filter_map(place => outline.places.find(place)).sorted()
}

fn is_one_corner(outline: Outline, place: Int, other: Int, width: F64) -> Bool {
  tip = outline.ring[place]
  tip == outline.ring[other]
    or (tip.distance_to(outline.ring[other]) < width
      and outline.between(place, other).all(point => point.distance_to(tip) < corner_width))
}

// There's no doubt where a ruled corner is, so only its neighbors can be a part of it.
fn width_of(sharpness: F64) -> F64 {
  if sharpness > ruled { 2.0 } else { corner_width }
}

// No arm is longer than `max_steps`.
fn corners_along(line: [Point], max_steps: Int) -> List<Int> {
  sharpnesses = List.filled_by(line.size, at => sharpness_within(line, at, max_steps))
  var corners = List<Int>()
  for at, here in sharpnesses {
    if here == 0.0 or not is_sharpest_nearby(line, sharpnesses, at) { continue }
    corner = outermost(line, at)
    if corner > (corners.last() else 0) and corner < line.size - 1 { corners.push(corner) }
  }

  corners
}

fn sharpness_within(line: [Point], at: Int, max_steps: Int) -> F64 {
  from = max(at - max_steps, 0)
  sharpness(line[from..min(at + max_steps + 1, line.size)], at - from)
}

// How sharply the line turns at this pixel, or 0 if that isn't a corner.
fn sharpness(line: [Point], at: Int) -> F64 {
  tip = bend(line, at, tip_reach)
  if tip.shorter_arm < tip_reach { return 0.0 }

  // In the middle of a short side, the longer arms would bend round the corners at both its ends.
  if tip.is_straight and tip.degrees == 0.0 { return 0.0 }

  // Arms that are ruler straight show care, so they count even if they're short or the angle's
  // wide.
  if tip.is_straight and tip.degrees >= 89.0 { return ruled + tip.degrees }
  if is_square_end(line, at) { return ruled + 90.0 }
  (short, long) = (bend(line, at, short_reach), bend(line, at, long_reach))
  is_ruled = long.is_straight and long.shorter_arm >= long_reach and long.degrees >= 44.0

  // A curve turns twice as far over twice the distance, and a corner turns no further. So this is
  // the part of the turn that happens at the pixel itself.
  sudden = 2.0 * short.degrees - long.degrees
  is_sudden = sudden >= 62.0 and short.degrees >= 68.0 and long.degrees >= 58.0

  if is_ruled or is_sudden { (tip.degrees + short.degrees) / 2.0 } else { 0.0 }
}

// Whether it's a corner at the end of a thin bar, which is too short a side to be an arm. The line
// goes three steps straight, two across, and three straight back.
fn is_square_end(line: [Point], at: Int) -> Bool {
  [at - 3, at - 5].any(from => {
    if from < 0 or from + 8 >= line.size { return false }
    steps = List.filled_by(8, i => line[from + i + 1].minus(line[from + i]))
    (out, across) = (steps[0], steps[3])
    back = Point { x: -out.x, y: -out.y }
    out.dot(across) == 0 and steps == [out, out, out, across, across, back, back, back]
  })
}

// Several pixels around one corner may look sharp, and only one of them should count.
fn is_sharpest_nearby(line: [Point], sharpnesses: [F64], at: Int) -> Bool {
  for other in max(at - 5, 0)..min(at + 6, line.size) {
    if line[other].minus(line[at]).length() >= width_of(sharpnesses[at]) { continue }
    if (sharpnesses[other], -other) > (sharpnesses[at], -at) { return false }
  }

  true
}

// The position of the pixel that sticks out furthest from the corner that was found at `at`.
fn outermost(line: [Point], at: Int) -> Int {
  tip = bend(line, at, tip_reach)
  outward = line[at].minus(line[tip.from]).plus(line[at].minus(line[tip.to]))
  var best = at
  for other in tip.from..=tip.to {
    if line[other].minus(line[best]).dot(outward) > 0 { best = other }
  }

  best
}

fn bend(line: [Point], at: Int, reach: F64) -> Bend {
  (from, to) = (arm_end(line, at, -1, reach), arm_end(line, at, 1, reach))
  (inward, outward) = (line[at].minus(line[from]), line[to].minus(line[at]))

  Bend {
    from,
    to,
    degrees: F64(inward.cross(outward).abs()).atan2(F64(inward.dot(outward))).to_degrees(),
    shorter_arm: min(inward.length(), outward.length()),
    is_straight: is_straight(line[from..at + 1]) and is_straight(line[at..to + 1]),
  }
}

// The position of the first pixel that's `reach` away, going forward or backward. If the line ends
// or curls up before then, it's the furthest pixel instead.
fn arm_end(line: [Point], at: Int, direction: Int, reach: F64) -> Int {
  var furthest = at, distance = 0.0
  for steps in 1..=(3.0 * reach).to_int_clamped() {
    end = at + direction * steps
    point = line.get(end) else break
    if point.minus(line[at]).length() > distance {
      furthest = end
      distance = point.minus(line[at]).length()
    }

    if distance >= reach { break }
  }

  furthest
}

fn is_straight(arm: [Point]) -> Bool {
  chord = arm[arm.size - 1].minus(arm[0])
  arm.all(point => chord.cross(point.minus(arm[0])) == 0)
}
