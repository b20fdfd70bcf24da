// A line just as the hand drew it.
import ./point { Point, is_connected }

// `pins` are the positions in `points` that the hand marked as corners.
pub type Stroke { pub readonly points: List<Point>, pub readonly pins: List<Int> = [] }
  claim @points.size >= 1
  claim is_connected(@points)
  claim every pin in @pins { 0 <= pin < @points.size }

pub fn Stroke.new(start: Point) -> Stroke { Stroke { points: [start] } }

// The stroke that a pointer leaves if it's seen at each of these places in turn.
pub fn Stroke.through(places: [Point]) -> Stroke {
  require places.size >= 1

  var stroke = Stroke(places[0])
  for place in places { stroke.extend_to(place) }

  stroke
}

pub fn Stroke.start(self) -> Point { @points[0] }

pub fn Stroke.end(self) -> Point { @points[@points.size - 1] }

// Marks the pixel that the stroke has reached as a corner.
pub fn Stroke.pin(edit self) {
  claim @points == old @points and @pins.has(@points.size - 1)
  claim every at: Int {
    if at != @points.size - 1 { @pins.has(at) == (old @pins).has(at) }
  }

  if not @pins.has(@points.size - 1) { @pins.push(@points.size - 1) }
}

// A quick pointer skips pixels, so this fills them in by Bresenham's method.
pub fn Stroke.extend_to(edit self, target: Point) {
  claim @start() == old @start() and @end() == target

  // What was drawn and pinned before stays.
  claim @points.size >= old @points.size and @points[..old @points.size] == old @points
  claim @pins == old @pins

  var here = @end()
  (across, down) = ((target.x - here.x).abs(), (target.y - here.y).abs())
  var error = across - down
  while here != target {
    invariant @points[0] == old @points[0] and @points[@points.size - 1] == here

    moves_across = 2 * error >= -down
    moves_down = 2 * error <= across or not moves_across
    if moves_across {
      here.x += if target.x > here.x { 1 } else { -1 }
      error -= down
    }

    if moves_down {
      here.y += if target.y > here.y { 1 } else { -1 }
      error += across
    }

    @points.push(here)
  }
}
