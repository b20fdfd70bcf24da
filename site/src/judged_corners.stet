// The corners that take judgment, which can miss. Each is the sharpest pixel of a sharp turn.
import ./outline { Outline }
import ./point { Point }
import ./sharpness { Sharpness, no_corner, outermost, sharpness_at }
import ./sketch { Sketch }

// Sharp pixels that are closer together than this belong to one corner. There's no doubt where an
// exact corner is, so only its neighbors can be a part of it.
pub const corner_width = 3.0
const exact_corner_width = 2.0

// A sharp pixel is compared with those up to this many steps before and after it.
const rival_steps = 5

// A closed stroke is continued round its ring for this many pixels at both ends, which is further
// than any arm reaches. A corner at the join may be found a few pixels into either of those.
const run_on = 40
const join_margin = 3

// Their positions in the sketch, in order. An open line's two ends don't count, and each corner of
// a closed outline counts once, however often the hand went over it.
pub fn judged_corners(sketch: Sketch) -> List<Int> {
  match sketch.outline {
    some(outline) => corners_around(outline)
    none => corners_along(sketch.points, sketch.points.size)
  }
}

fn corners_around(outline: Outline) -> List<Int> {
  // No arm goes over halfway round, so each pixel is judged as if the join were on the far side.
  max_steps = outline.circumference / 2
  places = outline.places_from(-run_on, run_on)
    + outline.places
    + outline.places_from(outline.end() + 1, run_on)
  line = places.map(place => outline.ring[place])

  // An arm that bends round one corner can miss the next, which beginning at the first would have
  // kept. So each stretch between two corners gets a second look.
  var found = List<Int>(), from = 0
  for to in corners_along(line, max_steps) + [line.size - 1] {
    found.extend(corners_along(line[from..to + 1], max_steps).map(at => from + at) + [to])
    from = to
  }

  found.retain(at => run_on - join_margin <= at < line.size - run_on + join_margin)

  // Of several sightings of one corner, the sharpest counts. A tie goes to the higher pixel and
  // then the left one, so that the start can't decide it.
  found.sort_by(at => {
    sharpness = sharpness_within(line, at, max_steps)
    (not sharpness.is_exact, -sharpness.degrees, line[at].y, line[at].x)
  })

  var corner_places = List<Int>()
  for at in found {
    width = width_of(sharpness_within(line, at, max_steps))
    if not corner_places.any(other => is_one_corner(outline, other, places[at], width)) {
      corner_places.push(places[at])
    }
  }

  corner_places.filter_map(place => outline.places.find(place)).sorted()
}

// Whether two places are closer than `width`, and the ring doesn't go far between them.
pub fn is_one_corner(outline: Outline, place: Int, other: Int, width: F64) -> Bool {
  tip = outline.ring[place]
  tip == outline.ring[other]
    or (tip.distance_to(outline.ring[other]) < width
      and outline.between(place, other).all(point => point.distance_to(tip) < corner_width))
}

fn width_of(sharpness: Sharpness) -> F64 {
  if sharpness.is_exact { exact_corner_width } else { corner_width }
}

// No arm is longer than `max_steps`.
fn corners_along(line: [Point], max_steps: Int) -> List<Int> {
  sharpnesses = List.filled_by(line.size, at => sharpness_within(line, at, max_steps))
  var positions = List<Int>()
  for at, here in sharpnesses {
    if here == no_corner or not is_sharpest_nearby(line, sharpnesses, at) { continue }
    corner = outermost(line, at)
    if corner > (positions.last() else 0) and corner < line.size - 1 { positions.push(corner) }
  }

  positions
}

fn sharpness_within(line: [Point], at: Int, max_steps: Int) -> Sharpness {
  from = max(at - max_steps, 0)
  sharpness_at(line[from..min(at + max_steps + 1, line.size)], at - from)
}

// Several pixels around one corner may look sharp, and only one of them should count.
fn is_sharpest_nearby(line: [Point], sharpnesses: [Sharpness], at: Int) -> Bool {
  for other in max(at - rival_steps, 0)..min(at + rival_steps + 1, line.size) {
    if line[other].minus(line[at]).length() >= width_of(sharpnesses[at]) { continue }
    if (sharpnesses[other], -other) > (sharpnesses[at], -at) { return false }
  }

  true
}
