// That tidying keeps the corners that were found or pinned, on open lines and closed outlines.
import ./grid { square }
import ./helpers { cleaned_points, drawing, points, ring_through, round_from, through }
import ./outline { find_outline }
import ./point { Point, neighbor_steps }
import ./stroke { Stroke }
import ./tidy { tidy }

test "a deliberate corner stays square while its sides are straightened" {
  rough = through([(0, 1), (3, 1), (4, 0), (5, 1), (12, 1), (12, 6), (13, 7), (12, 8), (12, 13)])
  expect cleaned_points(rough) == through([(0, 1), (12, 1), (12, 13)]).points
}

test "a pinned pixel is kept, even where the line would be ironed flat" {
  var rough = through([(0, 1), (6, 1), (7, 0)])
  rough.pin()
  rough.extend_to(Point { x: 8, y: 1 })
  rough.extend_to(Point { x: 14, y: 1 })
  cleaned = tidy(rough, [], square(64))
  expect cleaned.corners == points([(7, 0)]) and cleaned.points.has(Point { x: 7, y: 0 })
}

test "a small ruled zigzag keeps all of its teeth" {
  zigzag = through([(0, 2), (2, 0), (4, 2), (6, 0), (8, 2), (10, 0), (12, 2)])
  expect drawing(cleaned_points(zigzag)) == "..#...#...#..\n.#.#.#.#.#.#.\n#...#...#...#"
}

// A turn of a right angle or sharper, in eighths of a circle.
type Turn = Int where 2 <= it <= 6 and it != 4

test "an open line that's ruled from one sharp corner to the next stays as drawn, with them all" (
  heading: u8,
  sides: List<(Turn, u8)>,
) {
  var stroke = Stroke(Point { x: 32, y: 32 }), vertices = List<Point>(), way = Int(heading)
  for (turn, extra) in sides[..min(sides.size, 6)] {
    way += turn
    step = neighbor_steps[way % 8]
    length = (if step.x * step.y == 0 { 3 } else { 2 }) + Int(extra) % 3
    if stroke.points.size > 1 { vertices.push(stroke.end()) }
    stroke.extend_to(stroke.end().plus(Point { x: length * step.x, y: length * step.y }))
  }

  // A closed outline has other rules, by which two passes over a stretch become one.
  if find_outline(stroke.points) is not none { return }
  cleaned = tidy(stroke, [], square(64))
  expect vertices.all(vertex => cleaned.corners.has(vertex)) and cleaned.points == stroke.points
}

test "a corner between two slanting sides is kept if it's square where they meet" {
  cleaned = tidy(through([(14, 2), (3, 4), (4, 15)]), [], square(16))
  expect cleaned.corners == points([(3, 4)]) and cleaned.points.has(Point { x: 3, y: 4 })
}

test "a judged corner gives way to a square one that's two pixels from it" {
  cleaned = tidy(through([(2, 8), (8, 8), (8, 6), (7, 5), (7, 4), (2, 4)]), [], square(16))
  expect cleaned.corners == points([(8, 8)])
  expect cleaned.points == through([(2, 8), (8, 8), (8, 6), (7, 5), (6, 4), (2, 4)]).points
}

test "a step that's two pixels high has no corner, and is smoothed into a hump" {
  cleaned = tidy(through([(0, 8), (5, 8), (5, 6), (10, 6), (10, 8), (15, 8)]), [], square(16))
  expect cleaned.corners == []
  expect drawing(cleaned.points).lines()[6..].join("\n") == """
    ......####......
    ...###....###...
    ###..........###
    """
}

test "a box stays as drawn, wherever it's begun and ended" {
  box = ring_through([(2, 2), (12, 2), (12, 10), (2, 10)])
  ring = if each(true, false) { box } else { box.reversed() }
  cleaned = tidy(round_from(ring, each(0..36), each(-1..=5)), [], square(16))
  expect drawing(cleaned.points) == drawing(box)
  expect cleaned.corners.size == 4
}

test "a ruled bar that's three pixels thick keeps its square ends" {
  bar = through([(0, 0), (12, 0), (12, 2), (0, 2), (0, 0)])
  expect drawing(cleaned_points(bar)) == "#############\n#...........#\n#############"
}

type Thickness = Int where 2 <= it <= 5

test "a ruled box stays as drawn with its four corners, however small it is" (
  thickness: Thickness,
  length: u8,
  is_upright: Bool,
  is_reversed: Bool,
  start: u8,
  past: u8,
) {
  (width, height) = if is_upright {
    (Int(thickness), 3 + Int(length) % 8)
  } else {
    (3 + Int(length) % 8, Int(thickness))
  }

  vertices: List<(Int, Int)> = [(1, 1), (1 + width, 1), (1 + width, 1 + height), (1, 1 + height)]
  ring = ring_through(if is_reversed { vertices.reversed() } else { vertices })
  cleaned = tidy(round_from(ring, start, Int(past % 30) - 1), [], square(16))
  expect drawing(cleaned.points) == drawing(ring)
  expect cleaned.corners.size == 4 and points(vertices).all(vertex => cleaned.corners.has(vertex))
}

test "a small box with one wobble keeps its four corners, either way round and from any start" {
  box = ring_through([(2, 2), (8, 2), (8, 4), (each(9, 7), 5), (8, 6), (8, 8), (2, 8)])
  ring = if each(false, true) { box } else { box.reversed() }
  cleaned = tidy(round_from(ring, each(0..24), each(0, -1, 3)), [], square(16))
  expect points([(2, 2), (8, 2), (8, 8), (2, 8)]).all(corner => cleaned.points.has(corner))
  expect cleaned.corners.size == 4
}

test "a triangle that's begun beside its tip keeps the tip" {
  rough = through([(13, 7), (14, 8), (2, 8), (8, 2), (13, 7)])
  expect drawing(cleaned_points(rough)) == drawing(rough.points)
}

test "a pin beside the join is kept as a corner" {
  var rough =
    through([(4, 2), (8, 2), (10, 4), (10, 8), (8, 10), (4, 10), (2, 8), (2, 4), (3, 3), (3, 2)])
  rough.pin()
  rough.extend_to(Point { x: 4, y: 2 })
  cleaned = tidy(rough, [], square(16))
  expect cleaned.corners == points([(3, 2)]) and cleaned.points.has(Point { x: 3, y: 2 })
}

test "a pin on a corner that's gone over twice counts once" {
  var rough = through([(2, 2), (12, 2), (12, 10), (2, 10), (2, 2)])
  rough.pin()
  rough.extend_to(Point { x: 6, y: 2 })
  expect tidy(rough, [], square(16)).corners == points([(2, 2), (12, 2), (12, 10), (2, 10)])
}

type Span = Int where 8 <= it <= 14

// A box, or a triangle whose tip is anywhere above its base.
fn vertices_of(width: Span, height: Span, tip: u8?) -> List<(Int, Int)> {
  base: List<(Int, Int)> = [(width, height), (0, height)]
  match tip {
    some(x) => base + [(x % (width + 1), 0)]
    none => base + [(0, 0), (width, 0)]
  }
}

test "a closed outline has the same corners, wherever it's begun and however far it runs on" (
  width: Span,
  height: Span,
  tip: u8?,
  is_reversed: Bool,
  start: u8,
  past: u8,
) {
  vertices = vertices_of(width, height, tip)
  ring = ring_through(if is_reversed { vertices.reversed() } else { vertices })
  cleaned = tidy(round_from(ring, start, Int(past % 80) - 1), [], square(16))
  expect points(vertices).all(vertex => cleaned.corners.count(corner => corner == vertex) == 1)

  usual = tidy(round_from(ring, 0, 0), [], square(16)).corners
  expect cleaned.corners.size == usual.size and usual.all(corner => cleaned.corners.has(corner))
}
