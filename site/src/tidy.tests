// How open lines come out. See also tidy_outline.tests and tidy_corners.tests.
import ./grid { square }
import ./helpers { cleaned_points, drawing, lumpiness, points, shaky_arc, stairs, through }
import ./rhythm { run_lengths }

fn doubled_corners(line: [Point]) -> List<Point> {
  var doubled = List<Point>()
  for i in 2..line.size {
    if line[i - 2].is_near(line[i]) { doubled.push(line[i - 1]) }
  }

  doubled
}

fn is_rising(lengths: [Int]) -> Bool { lengths == lengths.sorted() }

test "doubled corners are removed from a staircase" {
  rough = through([(0, 0), (2, 0), (2, 1), (4, 1), (4, 2), (6, 2), (6, 3), (7, 3)])
  expect drawing(cleaned_points(rough)) == """
    ##......
    ..##....
    ....##..
    ......##
    """
}

test "even a tiny staircase becomes a diagonal" {
  rough = through([(0, 0), (1, 0), (1, 1), (2, 1), (2, 2)])
  expect cleaned_points(rough) == points([(0, 0), (1, 1), (2, 2)])
}

test "uneven steps along a straight line become even" {
  rough = Stroke.through(stairs([3, 2, 4, 3, 4, 2, 3]))
  expect run_lengths(cleaned_points(rough)) == [3, 3, 3, 3, 3, 3, 3]
}

test "the runs of a lumpy curve lengthen steadily" {
  lengths = each([1, 2, 1, 3, 2, 5, 4, 8], [2, 1, 1, 3, 2, 4, 7], [1, 1, 3, 1, 4, 3, 6])
  expect not is_rising(lengths)
  expect is_rising(run_lengths(cleaned_points(Stroke.through(stairs(lengths)))))
}

test "a bump on a level line is ironed out" {
  rough = through([(0, 1), (6, 1), (7, 0), (8, 0), (9, 1), (16, 1)])
  expect cleaned_points(rough) == through([(0, 1), (16, 1)]).points
}

test "a line that's already clean is left alone" {
  clean = each(
    Stroke.through(stairs([2, 2, 2, 2, 2])),
    Stroke.through(stairs([1, 1, 2, 3, 5])),
    through([(5, 5)]),
    through([(5, 5), (6, 5)]),
    through([(0, 0), (9, 9)]),
    through([(0, 0), (5, 0), (5, 5), (0, 5), (0, 0)]),
    through([(0, 3), (3, 0), (6, 3), (9, 0)]),
    through([(1, 0), (2, 1), (1, 2), (0, 1)]),
    through([(1, 0), (2, 0), (3, 1), (3, 2), (2, 3), (1, 3), (0, 2), (0, 1)]),
    through([(1, 0), (3, 0), (4, 1), (4, 3), (3, 4), (1, 4), (0, 3), (0, 1)]),
    through([(2, 0), (4, 0), (6, 2), (6, 4), (4, 6), (2, 6), (0, 4), (0, 2), (1, 1)]),
  )
  expect drawing(cleaned_points(clean)) == drawing(clean.points)
}

test "a shaky arc ends up far less lumpy, with no doubled corner" (seed: u8, radius: u8) {
  rough = shaky_arc(seed, 6 + radius % 20, 0.75)
  cleaned = tidy(rough, [], square(64))
  expect doubled_corners(cleaned.points).all(point => cleaned.corners.has(point))
  expect lumpiness(cleaned.points) < lumpiness(rough.points)
}

// A refused proposal is safe, but it would leave someone's line lumpy.
test "even a scribble's proposal is accepted" (
  start: (u8, u8),
  moves: List<(u8, u8)>,
  ends: List<(u8, u8)>,
) {
  loose_ends = ends.map(((x, y)) => Point { x: x % 12, y: y % 12 })
  var rough = Stroke(Point { x: start.0 % 12, y: start.1 % 12 })
  for (x, y) in moves[..min(moves.size, 12)] { rough.extend_to(Point { x: x % 12, y: y % 12 }) }

  sketch = Sketch(rough.points)
  expect tidy(rough, loose_ends, square(12)).points
    == propose(sketch, find_corners(sketch), loose_ends, square(12))
}

test "a hook at the end of an open line is ironed out" {
  rough = through([(2, 2), (14, 2), (14, 3)])
  expect cleaned_points(rough) == through([(2, 2), (12, 2), (13, 3), (14, 3)]).points
}

test "an open line goes on touching its own first pixel, or its last" {
  hook = through([(6, 1), (6, 0), (13, 0), (13, 3), (7, 3), (6, 2), (5, 3), (0, 3)])
  rough = if each(true, false) { hook } else { Stroke.through(hook.points.reversed()) }
  expect cleaned_points(rough).any(point => point.y == 2 and point.is_near(Point { x: 6, y: 1 }))
}
