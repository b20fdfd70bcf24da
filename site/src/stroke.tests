import ./helpers { drawing, points, through }

test "a quick move is filled in along a straight line" {
  expect drawing(through([(0, 0), (5, 2)]).points) == """
    ##....
    ..##..
    ....##
    """
}

test "a pointer that stays on one pixel adds nothing" {
  expect through([(3, 3), (3, 3), (3, 3)]).points == points([(3, 3)])
}

test "a move takes the fewest pixels that can join its ends" (from: (u8, u8), to: (u8, u8)) {
  (x, y, to_x, to_y) = (Int(from.0), Int(from.1), Int(to.0), Int(to.1))
  line = through([(x, y), (to_x, to_y)])
  expect line.points.size == 1 + max((to_x - x).abs(), (to_y - y).abs())
}

// So a move between two pixels of the grid never leaves it.
test "a move stays between its ends, and within half a pixel of the straight way" {
  target = Point { x: each(-12..=12), y: each(-12..=12) }
  for point in through([(0, 0), (target.x, target.y)]).points {
    expect min(0, target.x) <= point.x <= max(0, target.x)
    expect min(0, target.y) <= point.y <= max(0, target.y)
    expect 2 * point.cross(target).abs() <= max(target.x.abs(), target.y.abs())
  }
}
