import ./helpers { points, ring_through, round_from, shaky_arc, shaky_sides, through }
import ./point { Point }
import ./stroke { Stroke }

fn found_corners(line: Stroke) -> List<Point> {
  find_corners(Sketch(line.points)).map(at => line.points[at])
}

test "a box has a corner at each turn, however small it is" {
  side = each(3..=12)
  box = through([(0, 0), (side, 0), (side, side), (0, side), (0, 0)])
  expect found_corners(box) == points([(0, 0), (side, 0), (side, side), (0, side)])
}

test "a narrow triangle has its three corners, even where an arm would bend round the next" {
  vertices = [(2, 2), (5, 2), (2, 9)]
  found = found_corners(round_from(ring_through(vertices), each(0..17), 0))
  expect found.size == 3 and points(vertices).all(vertex => found.has(vertex))
}

test "the sharper of two passes over a corner is the one that counts" {
  box = through([(2, 3), (3, 2), (12, 2), (12, 10), (2, 10), (2, 2), (6, 2)])
  expect found_corners(box) == points([(12, 2), (12, 10), (2, 10), (2, 2)])
}

test "each tooth of a zigzag is a corner" {
  zigzag = through([(0, 3), (3, 0), (6, 3), (9, 0), (12, 3)])
  expect found_corners(zigzag) == points([(3, 0), (6, 3), (9, 0)])
}

test "a spike and a line that doubles back have a corner at the tip" {
  expect found_corners(through([(0, 12), (3, 0), (6, 12)])) == points([(3, 0)])
  expect found_corners(through([(0, 0), (9, 0), (2, 0)])) == points([(9, 0)])
}

test "a wide angle is a corner if both of its arms are ruler straight" {
  expect found_corners(through([(0, 0), (9, 0), (16, 7)])) == points([(9, 0)])
}

test "stair steps, a tremor and a hook at the end aren't corners" {
  expect found_corners(through([(0, 0), (2, 0), (2, 2), (4, 2), (4, 4), (6, 4), (6, 6)])).is_empty()
  expect found_corners(through([(0, 1), (8, 1), (8, 0), (8, 1), (16, 1)])).is_empty()
  expect found_corners(through([(0, 0), (12, 0), (12, 1)])).is_empty()
  expect found_corners(through([(4, 4)])).is_empty()
}

// A hand's tremor can fake a corner or blunt one, so these two ask for a rate.
test "a shaky hand's corner is found at least nine times in ten" {
  sides = each(
    [(2, 2), (14, 2), (14, 14)],
    [(2, 14), (8, 2), (14, 14)],
    [(2, 12), (12, 2), (22, 12)],
    [(2, 2), (8, 2), (8, 8)],
  )
  corner = points(sides)[1]
  found = List.filled_by(100, seed => found_corners(shaky_sides(seed, sides)))
  expect found.count(corners => corners.size == 1 and corners[0].is_near(corner)) >= 90
}

test "a shaky hand's corner at the join is found once, at least nine times in ten" {
  sides = each(
    [(3, 2), (14, 2), (14, 14), (2, 14), (2, 2), (3, 2)],
    [(2, 4), (2, 2), (14, 2), (14, 14), (2, 14), (2, 2), (6, 2)],
  )
  found = List.filled_by(100, seed => found_corners(shaky_sides(seed, sides)))
  expect found.count(
    corners => corners.count(at => at.distance_to(Point { x: 2, y: 2 }) < 3.0) == 1
  ) >= 90
}

test "a shaky circle has no corner at least nine times in ten" {
  radius = each(6, 8, 12, 20)
  found = List.filled_by(100, seed => found_corners(shaky_arc(seed, radius, 1.0)))
  expect found.count(corners => corners.is_empty()) >= 90
}

test "nine corners in ten are found on a shaky box from 9 pixels across, or a diamond from 12" {
  vertices: List<(Int, Int)> = each(
    [(2, 2), (10, 2), (10, 10), (2, 10)],
    [(2, 2), (21, 2), (21, 10), (2, 10)],
    [(7, 2), (13, 7), (8, 13), (2, 8)],
    [(8, 2), (14, 8), (8, 14), (2, 8)],
  )
  found = List.filled_by(100, seed => found_corners(shaky_sides(seed, vertices + [vertices[0]])))
  hits = found.sum(corners => points(vertices).count(at => corners.any(near => near.is_near(at))))
  expect hits >= 360
}
