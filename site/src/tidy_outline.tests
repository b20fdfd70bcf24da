// How closed outlines come out. Their corners are in tidy_corners.tests.
import ./grid { square }
import ./helpers {
  cleaned_points, drawing, grays, lumpiness, midpoint_circle, points, ring_through, round_from,
  shaky_arc, through,
}
import ./shapes { is_enclosed, shape_at }
import ./sprite { Pixel, Sprite }
import ./tidy { tidy }

// This goes by the picture alone, since an outline may be drawn over some of its pixels twice.
fn doubled_pixels(line: [Point]) -> List<Point> {
  line.filter(point => {
    line.any(other => other.y == point.y and (other.x - point.x).abs() == 1)
      and line.any(other => other.x == point.x and (other.y - point.y).abs() == 1)
  })
}

// Whether a fill at this pixel would stay inside the line.
fn holds_a_fill(line: [Point], x: Int, y: Int) -> Bool {
  var sprite = Sprite(square(32), grays)
  sprite.stamp(line, Pixel { ink: 1, role: :line })
  shape = shape_at(sprite, Point { x, y })
  not shape.is_empty() and is_enclosed(shape, square(32))
}

// The other radii up to 20 have doubled corners or uneven runs.
test "an exact circle is left alone, wherever it's begun and ended" {
  circle = midpoint_circle(each(2, 3, 5, 6, 7, 8, 9, 10, 12, 13, 15, 17, 18, 20))
  ring = if each(true, false) { circle } else { circle.reversed() }
  past = each(-1, 0, 5)
  for start in 0..ring.size {
    stroke = round_from(ring, start, past)
    expect cleaned_points(stroke) == stroke.points
  }
}

test "an exact circle whose runs go 2, 1, 2, 1 is still evened out" {
  circle = midpoint_circle(14)
  expect lumpiness(cleaned_points(round_from(circle, 0, -1))) < lumpiness(circle)
}

test "the smallest ring keeps its hole" {
  rough = through([(1, 0), (2, 0), (2, 2), (0, 2), (0, 0), (1, 0)])
  expect drawing(cleaned_points(rough)) == ".#.\n#.#\n.#."
}

test "a shaky circle comes out round" {
  expect drawing(cleaned_points(shaky_arc(5, 5, 1.0))) == """
    .............
    .............
    ......####...
    .....#....#..
    ....#......#.
    ...#........#
    ..#.........#
    ..#.........#
    ..#.........#
    ...#........#
    ....#......#.
    .....#....#..
    ......####...
    """
}

test "an outline is tidied even if the search finds no way across a gap between its two passes" {
  rough = through([(4, 5), (0, 2), (2, 0), (4, 4), (1, 4), (2, 5), (5, 4), (0, 0)])
  expect tidy(rough, points([(0, 5), (2, 1)]), square(12)).points != rough.points
}

test "a clean ring stays as drawn when the hand runs on past its start" {
  ring = ring_through([(7, 3), (8, 4), (8, 6), (6, 8), (4, 8), (2, 6), (2, 4), (4, 2), (6, 2)])
  expect drawing(tidy(round_from(ring, 0, each(0..=5)), [], square(16)).points) == drawing(ring)
}

test "an octagon has no doubled corner, wherever it's begun and ended" {
  octagon =
    ring_through([(9, 3), (10, 4), (10, 8), (8, 10), (4, 10), (2, 8), (2, 4), (4, 2), (8, 2)])
  ring = if each(true, false) { octagon } else { octagon.reversed() }
  line = tidy(round_from(ring, each(0..24), each(-1..=5)), [], square(16)).points
  expect doubled_pixels(line) == [] and holds_a_fill(line, 6, 6)
}

test "a stretch that's gone over again a pixel away leaves one line" {
  first_half = [
    (6, 2), (9, 2), (9, 3), (11, 3), (11, 5), (12, 5), (12, 9), (11, 9), (11, 11), (9, 11),
  ]
  second_half = [(9, 12), (5, 12), (5, 11), (3, 11), (3, 9), (2, 9), (2, 5), (3, 5), (3, 3), (9, 3)]
  line = tidy(through(first_half[..] + second_half), [], square(16)).points
  expect line.has(Point { x: 6, y: 2 }) and line.has(Point { x: 9, y: 3 })
  expect doubled_pixels(line) == [] and holds_a_fill(line, 7, 7)
  expect line.all(point => Set.of(line.filter(other => other.is_near(point))).size == 3)
}

type Slip = Int where -1 <= it <= 1

// The hand begins anywhere, and may run on for up to a lap, a pixel to any side of the first.
test "a shaky closed circle has no doubled corner, and keeps its inside" (
  seed: u8,
  radius: u8,
  start: u8,
  past: u8,
  slip: (Slip, Slip),
) {
  r = 4 + Int(radius) % 8
  circle = shaky_arc(seed, r, 1.0).points.map(point => point.plus(Point { x: 2, y: 2 }))
  lap = round_from(circle, start, 0).points
  again = lap[..past % lap.size + 1].map(point => point.plus(Point { x: slip.0, y: slip.1 }))
  cleaned = tidy(Stroke.through(lap[..lap.size - 1] + again), [], square(32))

  doubled = doubled_pixels(cleaned.points)
  expect doubled.all(point => cleaned.corners.any(corner => corner.distance_to(point) < 3.0))
  expect holds_a_fill(cleaned.points, r + 4, r + 4)
}

test "an end that sticks out on the far side from the start is no doubled corner" {
  circle = shaky_arc(156, 7, 1.0).points.map(point => point.plus(Point { x: 2, y: 2 }))
  lap = round_from(circle, 187, -1).points
  again = lap[..23].map(point => point.plus(Point { x: 1, y: -1 }))
  line = tidy(Stroke.through(lap + again), [], square(32)).points
  expect line.last() == Point { x: 11, y: 2 } and doubled_pixels(line) == []
}

test "the largest circle is one line, however far the hand runs on" {
  circle = shaky_arc(1, 29, 1.0).points
  cleaned = tidy(round_from(circle, 40, each(3, 50, 110, 500)), [], square(64))
  expect cleaned.corners == [] and doubled_pixels(cleaned.points) == []
}

// From the middle of its top, which is in this row, round to the left end of its top.
fn wide_octagon(top: Int) -> List<(Int, Int)> {
  vertices = [(9, 0), (12, 0), (16, 4), (16, 8), (12, 12), (6, 12), (2, 8), (2, 4), (6, 0)]
  vertices.map(((x, y)) => (x, top + y))
}

test "ends that lie side by side across the line both stay, and the line swerves through them" {
  rough = through(wide_octagon(3) + [(9, 3), (9, each(2, 4))])
  line = tidy(rough, [], square(20)).points
  expect line.has(rough.start()) and line.has(rough.end())
  expect doubled_pixels(line) == [] and holds_a_fill(line, 9, 9)
}

test "at the grid's edge there's no room to swerve, so one doubled corner stays" {
  rough = through(wide_octagon(0) + [(9, 0), (9, 1)])
  line = tidy(rough, [], square(20)).points
  expect line.has(rough.start()) and line.has(rough.end())
  expect Set.of(doubled_pixels(line)).size == 1 and holds_a_fill(line, 9, 6)
}

test "a tiny outline keeps its hole, even where a smoother line would cover it" {
  ring = ring_through([(2, 4), (5, 4), (5, 3), (4, 2)])
  expect holds_a_fill(tidy(round_from(ring, each(0..7), 0), [], square(16)).points, 4, 3)
}

test "an outline whose hole had to be saved is still tidied elsewhere" {
  out = [(3, 5), (4, 5), (5, 6), (7, 6), (9, 8), (10, 7), (11, 7)]
  line = tidy(through(out[..] + [(11, 6), (4, 6), (4, 5)]), [], square(16)).points
  expect holds_a_fill(line, 9, 7) and not line.has(Point { x: 11, y: 6 })
}
