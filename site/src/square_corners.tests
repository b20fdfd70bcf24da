import ./grid { square }
import ./helpers { points, ring_through, round_from, through }
import ./outline { find_outline }
import ./point { neighbor_steps }
import ./stroke { Stroke }
import ./tidy { tidy }

const corner = Point { x: 10, y: 10 }

type Quarter = Int where 0 <= it <= 3
type Wobble = Int where -1 <= it <= 1

// Up to ten pixels to either side of `corner`, which leaves room for arms that go any way.
type AroundCorner = Int where 0 <= it <= 20
type Places = List<(AroundCorner, AroundCorner)> where it.size <= 3

// Any of the ways that nine pixels can fit the rule.
data Elbow { heading: Quarter, turns_left: Bool, third: Wobble, fourth: Wobble }

// From the far end of the ruled arm, through `corner`, to the far end of the other.
fn Elbow.pixels(self) -> List<Point> {
  along = side_steps[@heading]
  across = side_steps[(@heading + (if @turns_left { 3 } else { 1 })) % 4]
  ruled: List<(Int, Int)> = [(4, 0), (3, 0), (2, 0), (1, 0), (0, 0)]
  offsets = ruled + [(0, 1), (0, 2), (@third, 3), (@third + @fourth, 4)]
  offsets.map(((a, b)) => {
    corner.plus(Point { x: a * along.x + b * across.x, y: a * along.y + b * across.y })
  })
}

fn points_of(places: Places) -> List<Point> { places.map(((x, y)) => Point { x, y }) }

fn is_kept(stroke: Stroke) -> Bool {
  cleaned = tidy(stroke, [], square(21))
  cleaned.corners.has(corner) and cleaned.points.has(corner)
}

test "a square corner keeps its pixel, whatever is drawn before and after it" (
  elbow: Elbow,
  before: Places,
  after: Places,
  is_reversed: Bool,
) {
  line = Stroke.through(points_of(before) + elbow.pixels() + points_of(after)).points
  expect is_kept(Stroke.through(if is_reversed { line.reversed() } else { line }))
}

test "a closed outline's square corner keeps its pixel, wherever the hand begins and ends" (
  elbow: Elbow,
  rest: Places,
  is_reversed: Bool,
  past: u8,
) {
  set_time_limit(2m)
  arms = elbow.pixels()
  line = Stroke.through(arms + points_of(rest) + [arms[0]]).points
  ring = if is_reversed { line[1..].reversed() } else { line[1..] }
  at = ring.find(corner) else panic("the ring goes through the corner")
  for start in at - 5..=at + 5 {
    stroke = round_from(ring, start.floor_mod(ring.size), Int(past % 8) - 1)
    if find_outline(stroke.points) is not none { expect is_kept(stroke) }
  }
}

test "of all the ways to go on for four steps from a ruled arm, just 18 make a square corner" {
  var count = 0
  for ways in 0..8 * 8 * 8 * 8 {
    var stroke = through([(6, 10), (10, 10)])
    for place in [1, 8, 64, 512] {
      stroke.extend_to(stroke.end().plus(neighbor_steps[ways / place % 8]))
    }

    if square_corners(Sketch(stroke.points)).has(4) { count += 1 }
  }

  expect count == 18
}

test "an arm isn't ruled if it's diagonal, or three steps long" {
  expect square_corners(Sketch(through([(0, 4), (4, 0), (8, 4)]).points)) == []
  expect square_corners(Sketch(through([(0, 1), (1, 0), (4, 0), (4, 3), (3, 4)]).points)) == []
}

test "an outline that brushes its own beginning on the way round keeps the corner at its join" {
  ring = ring_through([(10, 6), (10, 10), (12, 10), (13, 9), (14, 9), (9, 6)])
  expect is_kept(round_from(ring, each(0..ring.size), each(-1..=3)))
}

test "an open line isn't followed from its end to its start" {
  expect square_corners(Sketch(through([(0, 0), (8, 0), (8, 3), (9, 4), (0, 8), (0, 2)]).points))
    == [8]
}

test "two passes that are square at different pixels keep both" {
  twice = through([(2, 2), (10, 2), (10, 10), (2, 10), (2, 2), (3, 3), (9, 3), (9, 9)])
  cleaned = tidy(twice, [], square(21))
  expect find_outline(twice.points) is not none and cleaned.points != twice.points
  expect points([(10, 2), (9, 3)]).all(pixel => cleaned.points.has(pixel))
}

test "a side that passes the start on its way to a tip makes no corner there" {
  triangle = ring_through([(13, 14), (0, 14), (4, 0), (14, 14)])
  line = round_from(triangle, 0, each(-1..triangle.size)).points
  expect square_corners(Sketch(line)).all(at => line[at] != line[0])
}

test "a corner at the join is kept, even if the hand cuts it as it runs on past its start" {
  first_half = [(9, 10), (10, 10), (10, 12), (11, 13), (10, 14), (10, 16), (4, 16)]
  stroke = through(first_half[..] + [(4, 10), (8, 10), (10, 12)])
  expect square_corners(Sketch(stroke.points)).has(1) and is_kept(stroke)
}
