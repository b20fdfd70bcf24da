import ./helpers { points, ring_through, round_from, through }

// Three sides of a box, from the middle of its top round to its bottom left corner.
const most_of_box: List<(Int, Int)> = [(6, 2), (12, 2), (12, 10), (2, 10)]

fn is_closed(pairs: [(Int, Int)]) -> Bool { find_outline(through(pairs).points) is not none }

test "a line is closed if it ends on or beside its first pixel" {
  (x, y) = (each(3..=7), each(0..=4))
  expect is_closed(most_of_box + [(2, y), (x, y)]) == (x >= 5 and 1 <= y <= 3)
}

test "a line that runs on is closed so long as it keeps within a pixel of its beginning" {
  lap = most_of_box + [(2, 2), (6, 2)]
  expect is_closed(lap + [(7, 3), (11, 3), (11, 7)])
  expect is_closed(lap + lap + lap)
  expect is_closed(most_of_box + [(2, 2), (4, 2), (5, 3), (6, 3)] + lap + [(7, 4)])
  expect is_closed(most_of_box + [(2, 2), (5, 2), (5, 3)] + lap + [(4, 4)])
  expect not is_closed(lap + [(8, 4), (10, 2)])
}

test "a line that crosses its start and leaves a tail, or turns back, isn't closed" {
  expect not is_closed(most_of_box + [(6, 6), (6, 0)])
  expect not is_closed(most_of_box + [(2, 2), (6, 2), (3, 2)])
}

test "a line that only goes out and back isn't closed, even if it leaves a sliver" {
  expect not is_closed([(2, 2), (14, 2), (2, 2)])
  expect not is_closed([(2, 2), (14, 2), (14, 3), (2, 3)])
  expect not is_closed([(2, 2), (14, 2), (14, 3), (9, 3), (8, 4), (7, 3), (2, 3)])
  expect not is_closed([(2, 2)])
}

test "the smallest ring is closed, and so are a thin fin and a shape that passes its start" {
  expect is_closed([(2, 2), (9, 4), (2, 4), (2, 2)])
  expect is_closed([(1, 0), (2, 1), (1, 2), (0, 1)])
  expect is_closed([(6, 4), (10, 0), (10, 9), (6, 5), (2, 9), (2, 0), (6, 4)])
}

test "pixels that were gone over again are in the ring once" {
  ring = ring_through([(2, 2), (12, 2), (12, 10), (2, 10)])
  stroke = round_from(ring, 0, each(-1, 0, 5, 80))
  outline = find_outline(stroke.points) else panic("it's closed")
  expect outline.ring == ring and outline.circumference == 36
  expect outline.places.map(place => ring[place]) == stroke.points
}

test "a second pass beside the first is mingled with it" {
  outline = find_outline(through(most_of_box + [(2, 3), (8, 3)]).points) else panic("it's closed")
  expect outline.ring[..6] == points([(6, 2), (7, 3), (7, 2), (8, 3), (8, 2), (9, 2)])
  expect outline.ring.last() == Point { x: 6, y: 3 } and outline.end() == 3
}

test "hatching over the start many times is soon found not to be closed" {
  hatching = List.filled_by(800, i => (4 * (i % 2), 0))
  expect not is_closed(hatching + [(4, 30)])
}
