import ./grid { square }
import ./helpers {
  drawing, grays, lumpiness, midpoint_circle, points, ring_through, round_from, shaky, shaky_arc,
  shaky_sides, stairs, through,
}
import ./point { neighbor_steps }
import ./rhythm { run_lengths }
import ./shapes { is_enclosed, shape_at }
import ./sprite { Pixel, Sprite }

const size = square(64)

fn cleaned_points(stroke: Stroke) -> List<Point> { tidy(stroke, [], size).points }

fn doubled_corners(line: [Point]) -> List<Point> {
  var doubled = List<Point>()
  for i in 2..line.size {
    if line[i - 2].is_near(line[i]) { doubled.push(line[i - 1]) }
  }

  doubled
}

// Unlike `doubled_corners`, this goes by the picture alone, whatever order it was drawn in.
fn doubled_pixels(line: [Point]) -> List<Point> {
  line.filter(point => {
    line.any(other => other.y == point.y and (other.x - point.x).abs() == 1)
      and line.any(other => other.x == point.x and (other.y - point.y).abs() == 1)
  })
}

// Whether a fill at this pixel would stay inside the line.
fn encloses(line: [Point], x: Int, y: Int) -> Bool {
  var sprite = Sprite(square(32), grays)
  sprite.stamp(line, Pixel { ink: 1, role: :line })
  shape = shape_at(sprite, Point { x, y })
  not shape.is_empty() and is_enclosed(shape, square(32))
}

fn is_rising(lengths: [Int]) -> Bool { lengths == lengths.sorted() }

test "doubled corners are removed from a staircase" {
  rough = through([(0, 0), (2, 0), (2, 1), (4, 1), (4, 2), (6, 2), (6, 3), (7, 3)])
  expect drawing(cleaned_points(rough)) == """
    ##......
    ..##....
    ....##..
    ......##
    """
}

test "even a tiny staircase becomes a diagonal" {
  rough = through([(0, 0), (1, 0), (1, 1), (2, 1), (2, 2)])
  expect cleaned_points(rough) == points([(0, 0), (1, 1), (2, 2)])
}

test "uneven steps along a straight line become even" {
  rough = Stroke.through(stairs([3, 2, 4, 3, 4, 2, 3]))
  expect run_lengths(cleaned_points(rough)) == [3, 3, 3, 3, 3, 3, 3]
}

test "the runs of a lumpy curve lengthen steadily" {
  lengths = each([1, 2, 1, 3, 2, 5, 4, 8], [2, 1, 1, 3, 2, 4, 7], [1, 1, 3, 1, 4, 3, 6])
  expect not is_rising(lengths)
  expect is_rising(run_lengths(cleaned_points(Stroke.through(stairs(lengths)))))
}

test "a bump on a level line is ironed out" {
  rough = through([(0, 1), (6, 1), (7, 0), (8, 0), (9, 1), (16, 1)])
  expect cleaned_points(rough) == through([(0, 1), (16, 1)]).points
}

test "a line that's already clean is left alone" {
  clean = each(
    Stroke.through(stairs([2, 2, 2, 2, 2])),
    Stroke.through(stairs([1, 1, 2, 3, 5])),
    through([(5, 5)]),
    through([(5, 5), (6, 5)]),
    through([(0, 0), (9, 9)]),
    through([(0, 0), (5, 0), (5, 5), (0, 5), (0, 0)]),
    through([(0, 3), (3, 0), (6, 3), (9, 0)]),
    through([(1, 0), (2, 1), (1, 2), (0, 1)]),
    through([(1, 0), (2, 0), (3, 1), (3, 2), (2, 3), (1, 3), (0, 2), (0, 1)]),
    through([(1, 0), (3, 0), (4, 1), (4, 3), (3, 4), (1, 4), (0, 3), (0, 1)]),
    through([(2, 0), (4, 0), (6, 2), (6, 4), (4, 6), (2, 6), (0, 4), (0, 2), (1, 1)]),
  )
  expect drawing(cleaned_points(clean)) == drawing(clean.points)
}

// The other radii up to 20 have doubled corners or uneven runs.
test "an exact circle is left alone, wherever it's begun and ended" {
  circle = midpoint_circle(each(2, 3, 5, 6, 7, 8, 9, 10, 12, 13, 15, 17, 18, 20))
  ring = if each(true, false) { circle } else { circle.reversed() }
  past = each(-1, 0, 5)
  for start in 0..ring.size {
    stroke = round_from(ring, start, past)
    expect cleaned_points(stroke) == stroke.points
  }
}

test "an exact circle whose runs go 2, 1, 2, 1 is still evened out" {
  circle = midpoint_circle(14)
  expect lumpiness(cleaned_points(round_from(circle, 0, -1))) < lumpiness(circle)
}

test "the smallest ring keeps its hole" {
  rough = through([(1, 0), (2, 0), (2, 2), (0, 2), (0, 0), (1, 0)])
  expect drawing(cleaned_points(rough)) == ".#.\n#.#\n.#."
}

test "a shaky circle comes out round" {
  expect drawing(cleaned_points(shaky_arc(5, 5, 1.0))) == """
    .............
    .............
    ......####...
    .....#....#..
    ....#......#.
    ...#........#
    ..#.........#
    ..#.........#
    ..#.........#
    ...#........#
    ....#......#.
    .....#....#..
    ......####...
    """
}

test "a deliberate corner stays square while its sides are straightened" {
  rough = through([(0, 1), (3, 1), (4, 0), (5, 1), (12, 1), (12, 6), (13, 7), (12, 8), (12, 13)])
  expect cleaned_points(rough) == through([(0, 1), (12, 1), (12, 13)]).points
}

test "a pinned pixel is kept, even where the line would be ironed flat" {
  var rough = through([(0, 1), (6, 1), (7, 0)])
  rough.pin()
  rough.extend_to(Point { x: 8, y: 1 })
  rough.extend_to(Point { x: 14, y: 1 })
  cleaned = tidy(rough, [], size)
  expect cleaned.corners == points([(7, 0)]) and cleaned.points.has(Point { x: 7, y: 0 })
}

test "a shaky arc ends up far less lumpy, with no doubled corner" (seed: u8, radius: u8) {
  rough = shaky_arc(seed, 6 + radius % 20, 0.75)
  cleaned = tidy(rough, [], size)
  expect doubled_corners(cleaned.points).all(point => cleaned.corners.has(point))
  expect lumpiness(cleaned.points) < lumpiness(rough.points)
}

// A refused proposal is safe, but it would leave someone's line lumpy.
test "even a scribble's proposal is accepted" (
  start: (u8, u8),
  moves: List<(u8, u8)>,
  ends: List<(u8, u8)>,
) {
  loose_ends = ends.map(((x, y)) => Point { x: x % 12, y: y % 12 })
  var rough = Stroke(Point { x: start.0 % 12, y: start.1 % 12 })
  for (x, y) in moves[..min(moves.size, 12)] { rough.extend_to(Point { x: x % 12, y: y % 12 }) }

  expect tidy(rough, loose_ends, square(12)).points
    == propose(rough, find_corners(rough.points), loose_ends, square(12))
}

test "an outline is tidied even if the search finds no way across a gap between its two passes" {
  rough = through([(4, 5), (0, 2), (2, 0), (4, 4), (1, 4), (2, 5), (5, 4), (0, 0)])
  expect tidy(rough, points([(0, 5), (2, 1)]), square(12)).points != rough.points
}

test "a box stays as drawn, wherever it's begun and ended" {
  box = ring_through([(2, 2), (12, 2), (12, 10), (2, 10)])
  ring = if each(true, false) { box } else { box.reversed() }
  cleaned = tidy(round_from(ring, each(0..36), each(-1..=5)), [], square(16))
  expect drawing(cleaned.points) == drawing(box)
  expect cleaned.corners.size == 4
}

test "a ruled bar that's three pixels thick keeps its square ends" {
  bar = through([(0, 0), (12, 0), (12, 2), (0, 2), (0, 0)])
  expect drawing(cleaned_points(bar)) == "#############\n#...........#\n#############"
}

test "a small ruled zigzag keeps all of its teeth" {
  zigzag = through([(0, 2), (2, 0), (4, 2), (6, 0), (8, 2), (10, 0), (12, 2)])
  expect drawing(cleaned_points(zigzag)) == "..#...#...#..\n.#.#.#.#.#.#.\n#...#...#...#"
}

type Thickness = Int where 2 <= it <= 5

test "a ruled box stays as drawn with its four corners, however small it is" (
  thickness: Thickness,
  length: u8,
  is_upright: Bool,
  is_reversed: Bool,
  start: u8,
  past: u8,
) {
  (width, height) = if is_upright {
    (Int(thickness), 3 + Int(length) % 8)
  } else {
    (3 + Int(length) % 8, Int(thickness))
  }

  vertices: List<(Int, Int)> = [(1, 1), (1 + width, 1), (1 + width, 1 + height), (1, 1 + height)]
  ring = ring_through(if is_reversed { vertices.reversed() } else { vertices })
  cleaned = tidy(round_from(ring, start, Int(past % 30) - 1), [], square(16))
  expect drawing(cleaned.points) == drawing(ring)
  expect cleaned.corners.size == 4 and points(vertices).all(vertex => cleaned.corners.has(vertex))
}

// A turn of a right angle or sharper, in eighths of a circle.
type Turn = Int where 2 <= it <= 6 and it != 4

test "an open line that's ruled from one sharp corner to the next stays as drawn, with them all" (
  heading: u8,
  sides: List<(Turn, u8)>,
) {
  var stroke = Stroke(Point { x: 32, y: 32 }), vertices = List<Point>(), way = Int(heading)
  for (turn, extra) in sides[..min(sides.size, 6)] {
    way += turn
    step = neighbor_steps[way % 8]
    length = (if step.x * step.y == 0 { 3 } else { 2 }) + Int(extra) % 3
    if stroke.points.size > 1 { vertices.push(stroke.end()) }
    stroke.extend_to(stroke.end().plus(Point { x: length * step.x, y: length * step.y }))
  }

  // A closed outline has other rules, by which two passes over a stretch become one.
  if find_outline(stroke.points) is not none { return }
  cleaned = tidy(stroke, [], size)
  expect vertices.all(vertex => cleaned.corners.has(vertex)) and cleaned.points == stroke.points
}

test "a triangle that's begun beside its tip keeps the tip" {
  rough = through([(13, 7), (14, 8), (2, 8), (8, 2), (13, 7)])
  expect drawing(cleaned_points(rough)) == drawing(rough.points)
}

test "a pin beside the join is kept as a corner" {
  var rough =
    through([(4, 2), (8, 2), (10, 4), (10, 8), (8, 10), (4, 10), (2, 8), (2, 4), (3, 3), (3, 2)])
  rough.pin()
  rough.extend_to(Point { x: 4, y: 2 })
  cleaned = tidy(rough, [], square(16))
  expect cleaned.corners == points([(3, 2)]) and cleaned.points.has(Point { x: 3, y: 2 })
}

test "a pin on a corner that's gone over twice counts once" {
  var rough = through([(2, 2), (12, 2), (12, 10), (2, 10), (2, 2)])
  rough.pin()
  rough.extend_to(Point { x: 6, y: 2 })
  expect tidy(rough, [], square(16)).corners == points([(2, 2), (12, 2), (12, 10), (2, 10)])
}

test "a hook at the end of an open line is ironed out" {
  rough = through([(2, 2), (14, 2), (14, 3)])
  expect cleaned_points(rough) == through([(2, 2), (12, 2), (13, 3), (14, 3)]).points
}

type Side = Int where 8 <= it <= 14

// A box, or a triangle whose tip is anywhere above its base.
fn vertices_of(width: Side, height: Side, tip: u8?) -> List<(Int, Int)> {
  base: List<(Int, Int)> = [(width, height), (0, height)]
  match tip {
    some(x) => base + [(x % (width + 1), 0)]
    none => base + [(0, 0), (width, 0)]
  }
}

test "a closed outline has the same corners, wherever it's begun and however far it runs on" (
  width: Side,
  height: Side,
  tip: u8?,
  is_reversed: Bool,
  start: u8,
  past: u8,
) {
  vertices = vertices_of(width, height, tip)
  ring = ring_through(if is_reversed { vertices.reversed() } else { vertices })
  cleaned = tidy(round_from(ring, start, Int(past % 80) - 1), [], square(16))
  expect points(vertices).all(vertex => cleaned.corners.count(corner => corner == vertex) == 1)

  usual = tidy(round_from(ring, 0, 0), [], square(16)).corners
  expect cleaned.corners.size == usual.size and usual.all(corner => cleaned.corners.has(corner))
}

test "a clean ring stays as drawn when the hand runs on past its start" {
  ring = ring_through([(7, 3), (8, 4), (8, 6), (6, 8), (4, 8), (2, 6), (2, 4), (4, 2), (6, 2)])
  expect drawing(tidy(round_from(ring, 0, each(0..=5)), [], square(16)).points) == drawing(ring)
}

test "an octagon has no doubled corner, wherever it's begun and ended" {
  octagon =
    ring_through([(9, 3), (10, 4), (10, 8), (8, 10), (4, 10), (2, 8), (2, 4), (4, 2), (8, 2)])
  ring = if each(true, false) { octagon } else { octagon.reversed() }
  line = tidy(round_from(ring, each(0..24), each(-1..=5)), [], square(16)).points
  expect doubled_pixels(line) == [] and encloses(line, 6, 6)
}

test "a stretch that's gone over again a pixel away leaves one line" {
  first_half = [
    (6, 2), (9, 2), (9, 3), (11, 3), (11, 5), (12, 5), (12, 9), (11, 9), (11, 11), (9, 11),
  ]
  second_half = [(9, 12), (5, 12), (5, 11), (3, 11), (3, 9), (2, 9), (2, 5), (3, 5), (3, 3), (9, 3)]
  line = tidy(through(first_half[..] + second_half), [], square(16)).points
  expect line.has(Point { x: 6, y: 2 }) and line.has(Point { x: 9, y: 3 })
  expect doubled_pixels(line) == [] and encloses(line, 7, 7)
  expect line.all(point => Set.of(line.filter(other => other.is_near(point))).size == 3)
}

type Slip = Int where -1 <= it <= 1

// The hand begins anywhere, and may run on for up to a lap, a pixel to any side of the first.
test "a shaky closed circle has no doubled corner, and keeps its inside" (
  seed: u8,
  radius: u8,
  start: u8,
  past: u8,
  slip: (Slip, Slip),
) {
  r = 4 + Int(radius) % 8
  circle = shaky_arc(seed, r, 1.0).points.map(point => point.plus(Point { x: 2, y: 2 }))
  lap = round_from(circle, start, 0).points
  again = lap[..past % lap.size + 1].map(point => point.plus(Point { x: slip.0, y: slip.1 }))
  cleaned = tidy(Stroke.through(lap[..lap.size - 1] + again), [], square(32))

  doubled = doubled_pixels(cleaned.points)
  expect doubled.all(point => cleaned.corners.any(corner => corner.distance_to(point) < 3.0))
  expect encloses(cleaned.points, r + 4, r + 4)
}

test "an end that sticks out on the far side from the start is no doubled corner" {
  circle = shaky_arc(156, 7, 1.0).points.map(point => point.plus(Point { x: 2, y: 2 }))
  lap = round_from(circle, 187, -1).points
  again = lap[..23].map(point => point.plus(Point { x: 1, y: -1 }))
  line = tidy(Stroke.through(lap + again), [], square(32)).points
  expect line.last() == Point { x: 11, y: 2 } and doubled_pixels(line) == []
}

test "the largest circle is one line, however far the hand runs on" {
  circle = shaky_arc(1, 29, 1.0).points
  cleaned = tidy(round_from(circle, 40, each(3, 50, 110, 500)), [], size)
  expect cleaned.corners == [] and doubled_pixels(cleaned.points) == []
}

test "ends that lie side by side across the line both stay, and the line swerves through them" {
  rough = through(wide_octagon(3) + [(9, 3), (9, each(2, 4))])
  line = tidy(rough, [], square(20)).points
  expect line.has(rough.start()) and line.has(rough.end())
  expect doubled_pixels(line) == [] and encloses(line, 9, 9)
}

test "at the grid's edge there's no room to swerve, so one doubled corner stays" {
  rough = through(wide_octagon(0) + [(9, 0), (9, 1)])
  line = tidy(rough, [], square(20)).points
  expect line.has(rough.start()) and line.has(rough.end())
  expect Set.of(doubled_pixels(line)).size == 1 and encloses(line, 9, 6)
}

// From the middle of its top, which is in this row, round to the left end of its top.
fn wide_octagon(top: Int) -> List<(Int, Int)> {
  vertices = [(9, 0), (12, 0), (16, 4), (16, 8), (12, 12), (6, 12), (2, 8), (2, 4), (6, 0)]
  vertices.map(((x, y)) => (x, top + y))
}

test "a tiny outline keeps its hole, even where a smoother line would cover it" {
  ring = ring_through([(2, 4), (5, 4), (5, 3), (4, 2)])
  expect encloses(tidy(round_from(ring, each(0..7), 0), [], square(16)).points, 4, 3)
}

test "an outline whose hole had to be saved is still tidied elsewhere" {
  out = [(3, 5), (4, 5), (5, 6), (7, 6), (9, 8), (10, 7), (11, 7)]
  line = tidy(through(out[..] + [(11, 6), (4, 6), (4, 5)]), [], square(16)).points
  expect encloses(line, 9, 7) and not line.has(Point { x: 11, y: 6 })
}

test "an open line goes on touching its own first pixel, or its last" {
  hook = through([(6, 1), (6, 0), (13, 0), (13, 3), (7, 3), (6, 2), (5, 3), (0, 3)])
  rough = if each(true, false) { hook } else { Stroke.through(hook.points.reversed()) }
  expect cleaned_points(rough).any(point => point.y == 2 and point.is_near(Point { x: 6, y: 1 }))
}

test "a small box with one wobble keeps its four corners, either way round and from any start" {
  box = ring_through([(2, 2), (8, 2), (8, 4), (each(9, 7), 5), (8, 6), (8, 8), (2, 8)])
  ring = if each(false, true) { box } else { box.reversed() }
  cleaned = tidy(round_from(ring, each(0..24), each(0, -1, 3)), [], square(16))
  expect points([(2, 2), (8, 2), (8, 8), (2, 8)]).all(corner => cleaned.points.has(corner))
  expect cleaned.corners.size == 4
}

test "a corner between two slanting sides is kept if it's square where they meet" {
  cleaned = tidy(through([(14, 2), (3, 4), (4, 15)]), [], square(16))
  expect cleaned.corners == points([(3, 4)]) and cleaned.points.has(Point { x: 3, y: 4 })
}

test "a step that's two pixels high has no corner, and is smoothed into a hump" {
  cleaned = tidy(through([(0, 8), (5, 8), (5, 6), (10, 6), (10, 8), (15, 8)]), [], square(16))
  expect cleaned.corners == []
  expect drawing(cleaned.points).lines()[6..].join("\n") == """
    ......####......
    ...###....###...
    ###..........###
    """
}
