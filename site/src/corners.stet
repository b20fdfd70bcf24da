// Tells a deliberate corner from a tight curve or a tremor.
import ./outline { Outline }
import ./point { Point }
import ./sharpness { Sharpness, no_corner, outermost, sharpness_at }
import ./sketch { Sketch }
import ./square_corners { square_corners }

// Sharp pixels that are closer together than this belong to one corner. There's no doubt where an
// exact corner is, so only its neighbors can be a part of it.
const corner_width = 3.0
const exact_corner_width = 2.0

// The positions of the sketch's sharp corners, in order. An open line's two ends don't count, and
// each corner of a closed outline counts once, however often the hand went over it.
pub fn find_corners(sketch: Sketch) -> List<Int> {
  claim every at in square_corners(sketch) {
    any corner in result { sketch.points.get(corner) == sketch.points.get(at) }
  }

  // A corner that's judged to be right beside a square one is that same corner, misplaced.
  (line, square) = (sketch.points, square_corners(sketch))
  outline = sketch.outline else {
    judged = corners_along(line, line.size)
    return (square + judged.filter(at => square.all(other => (at - other).abs() > 2))).sorted()
  }

  var corners = corners_around(outline).filter(at => not square.any(other => {
    is_one_corner(outline, outline.places[other], outline.places[at], corner_width)
  }))

  for at in square {
    if not corners.any(other => line[other] == line[at]) { corners.push(at) }
  }

  corners.sorted()
}

fn corners_around(outline: Outline) -> List<Int> {
  // The stroke is continued round the ring at both ends, further than any arm reaches. No arm goes
  // more than halfway round, so each pixel is judged as if the join were on the far side.
  (extra, max_steps) = (40, outline.circumference / 2)
  places = outline.places_from(-extra, extra)
    + outline.places
    + outline.places_from(outline.end() + 1, extra)
  line = places.map(place => outline.ring[place])

  // An arm that bends round one corner can miss the next, which beginning at the first would have
  // kept. So each stretch between two corners gets a second look.
  var found = List<Int>(), from = 0
  for to in corners_along(line, max_steps) + [line.size - 1] {
    found.extend(corners_along(line[from..to + 1], max_steps).map(at => from + at) + [to])
    from = to
  }

  // A corner at the join may be found just beyond either end. Of several sightings of one corner,
  // the sharpest counts, and a tie goes by place so that the start can't decide it.
  found.retain(at => extra - 3 <= at < line.size - extra + 3)
  found.sort_by(at => {
    sharpness = sharpness_within(line, at, max_steps)
    (not sharpness.is_exact, -sharpness.degrees, line[at].y, line[at].x)
  })

  var corners = List<Int>()
  for at in found {
    width = width_of(sharpness_within(line, at, max_steps))
    if not corners.any(other => is_one_corner(outline, other, places[at], width)) {
      corners.push(places[at])
    }
  }

  corners.filter_map(place => outline.places.find(place)).sorted()
}

fn is_one_corner(outline: Outline, place: Int, other: Int, width: F64) -> Bool {
  tip = outline.ring[place]
  tip == outline.ring[other]
    or (tip.distance_to(outline.ring[other]) < width
      and outline.between(place, other).all(point => point.distance_to(tip) < corner_width))
}

fn width_of(sharpness: Sharpness) -> F64 {
  if sharpness.is_exact { exact_corner_width } else { corner_width }
}

// No arm is longer than `max_steps`.
fn corners_along(line: [Point], max_steps: Int) -> List<Int> {
  sharpnesses = List.filled_by(line.size, at => sharpness_within(line, at, max_steps))
  var corners = List<Int>()
  for at, here in sharpnesses {
    if here == no_corner or not is_sharpest_nearby(line, sharpnesses, at) { continue }
    corner = outermost(line, at)
    if corner > (corners.last() else 0) and corner < line.size - 1 { corners.push(corner) }
  }

  corners
}

fn sharpness_within(line: [Point], at: Int, max_steps: Int) -> Sharpness {
  from = max(at - max_steps, 0)
  sharpness_at(line[from..min(at + max_steps + 1, line.size)], at - from)
}

// Several pixels around one corner may look sharp, and only one of them should count.
fn is_sharpest_nearby(line: [Point], sharpnesses: [Sharpness], at: Int) -> Bool {
  for other in max(at - 5, 0)..min(at + 6, line.size) {
    if line[other].minus(line[at]).length() >= width_of(sharpnesses[at]) { continue }
    if (sharpnesses[other], -other) > (sharpnesses[at], -at) { return false }
  }

  true
}
