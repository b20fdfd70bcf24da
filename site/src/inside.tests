import ./helpers { points, ring_through }

test "the inside is every pocket that the line shuts off, even by its corners alone" {
  bow = ring_through([(0, 1), (1, 0), (3, 2), (4, 1), (3, 0), (1, 2)])
  expect inside_of(bow) == points([(1, 1), (3, 1)])
  expect inside_of(bow[1..]) == points([(3, 1)])
  expect inside_of([]) == []
}

test "a line may give up the inside that's beside the rough one, but no more, and not all of it" {
  box = ring_through([(0, 0), (6, 0), (6, 6), (0, 6)])
  expect check_inside(ring_through([(1, 1), (5, 1), (5, 5), (1, 5)]), box)
  expect not check_inside(ring_through([(0, 0), (4, 0), (4, 6), (0, 6)]), box)
  expect not check_inside(box[2..], box)

  diamond = ring_through([(1, 0), (2, 1), (1, 2), (0, 1)])
  expect not check_inside(diamond.map(point => point.plus(Point { x: 1, y: 0 })), diamond)
}
