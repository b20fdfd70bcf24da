// Checks that tidying a line hasn't opened a shape that the hand closed, however many strokes it
// took to close it.
import ./point { Point, are_near, neighbor_steps }
import ./shapes { in_same_shape, is_enclosed, is_shut_in, shape_at }
import ./sprite { Sprite }

part proofs/leaks

// `drawn` is the picture with the line as it was drawn, through `rough`. Each of its closed shapes
// is closed in `tidied` too, and hasn't run into another. The pixels beside the line may change
// sides, but a square of four keeps at least one unless the line covers them all, so this holds a
// narrow shape closed too.
pub spec fn keeps_shapes_closed(tidied: Sprite, drawn: Sprite, rough: [Point]) -> Bool {
  opaque
  every start: Point { holds_at(start, tidied, drawn, rough) }
}

spec fn holds_at(start: Point, tidied: Sprite, drawn: Sprite, rough: [Point]) -> Bool {
  opaque
  if is_clear_of(start, rough) {
    stays_closed_at(start, tidied, drawn, rough)
  } else {
    (any point in square_at(start) { stays_closed_at(point, tidied, drawn, rough) })
      or every point in square_at(start) { tidied.is_line(point) }
  }
}

// The pixel, and the three to its right and below it.
fn square_at(point: Point) -> List<Point> {
  (x, y) = (point.x, point.y)
  [point, Point { x: x + 1, y }, Point { x, y: y + 1 }, Point { x: x + 1, y: y + 1 }]
}

spec fn stays_closed_at(start: Point, tidied: Sprite, drawn: Sprite, rough: [Point]) -> Bool {
  opaque
  if is_shut_in(drawn, start) {
    is_shut_in(tidied, start) and every point: Point {
      if in_same_shape(tidied, start, point) and is_clear_of(point, rough) {
        in_same_shape(drawn, start, point)
      }
    }
  }
}

// It's more than one pixel from all of the line.
pub spec fn is_clear_of(point: Point, line: [Point]) -> Bool {
  every other in line { not are_near(point, other) }
}

pub fn check_shapes_closed(tidied: Sprite, drawn: Sprite, rough: [Point]) -> Bool {
  claim result == keeps_shapes_closed(tidied, drawn, rough)

  beside = pixels_near(rough)
  var safe = Set<Point>()
  starts = drawn.points()
  for at, start in starts {
    invariant every point in starts[..at] { holds_at(point, tidied, drawn, rough) }

    is_kept = if beside.has(start) {
      check_square(start, edit safe, beside, tidied, drawn, rough)
    } else {
      check_pixel(start, edit safe, beside, tidied, drawn, rough)
    }

    if not is_kept { return false }
  }

  true
}

spec fn all_stay_closed(points: Set<Point>, tidied: Sprite, drawn: Sprite, rough: [Point]) -> Bool {
  every point: Point {
    if points.has(point) { stays_closed_at(point, tidied, drawn, rough) }
  }
}

fn check_square(
  start: Point,
  edit safe: Set<Point>,
  beside: Set<Point>,
  tidied: Sprite,
  drawn: Sprite,
  rough: [Point],
) -> Bool {
  proved require every point: Point { beside.has(point) == not is_clear_of(point, rough) }
  proved require all_stay_closed(safe, tidied, drawn, rough) and not is_clear_of(start, rough)
  claim all_stay_closed(safe, tidied, drawn, rough)
  claim result == holds_at(start, tidied, drawn, rough)

  // Nearly every square is settled by this, with no shape to search.
  square = square_at(start)
  if square.any(point => safe.has(point) or drawn.is_line(point)) { return true }

  for point in square {
    if check_pixel(point, edit safe, beside, tidied, drawn, rough) { return true }
  }

  square.all(point => tidied.is_line(point))
}

// One pixel speaks for its shape, whose others are then known to be `safe`.
fn check_pixel(
  start: Point,
  edit safe: Set<Point>,
  beside: Set<Point>,
  tidied: Sprite,
  drawn: Sprite,
  rough: [Point],
) -> Bool {
  proved require every point: Point { beside.has(point) == not is_clear_of(point, rough) }
  proved require all_stay_closed(safe, tidied, drawn, rough)
  claim all_stay_closed(safe, tidied, drawn, rough)
  claim result == stays_closed_at(start, tidied, drawn, rough)

  if safe.has(start) or drawn.is_line(start) { return true }
  shape = shape_at(drawn, start)
  if shape.is_empty() or not is_enclosed(shape, drawn.size) {
    proof open_shape_has_nothing_to_keep(start, tidied, drawn, rough)
    add_all(edit safe, shape)
    return true
  }

  (was, now) = (Set.of(shape), shape_at(tidied, start))
  is_kept = not now.is_empty()
    and is_enclosed(now, tidied.size)
    and now.all(point => was.has(point) or beside.has(point))
  prove is_kept == stays_closed_at(start, tidied, drawn, rough)
  if not is_kept { return false }
  proof one_pixel_speaks_for_its_shape(start, tidied, drawn, rough)
  add_all(edit safe, now.filter(point => was.has(point)))
  true
}

fn pixels_near(line: [Point]) -> Set<Point> {
  claim every point: Point { result.has(point) == not is_clear_of(point, line) }

  var near = Set.of(line)
  for at, point in line {
    invariant every other: Point {
      near.has(other) == (line.has(other) or not is_clear_of(other, line[..at]))
    }

    add_all(edit near, neighbor_steps.map(step => point.plus(step)))
  }

  near
}

fn add_all(edit set: Set<Point>, points: [Point]) {
  claim every point: Point {
    set.has(point) == ((old set).has(point) or points.has(point))
  }

  for point in points { set.add(point) }
}

// So a line can always be left as it was drawn.
pub proof fn drawn_keeps_its_shapes(drawn: Sprite, rough: [Point]) {
  claim keeps_shapes_closed(drawn, drawn, rough)
}
