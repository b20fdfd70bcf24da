import ./grid { square }
import ./helpers { points, through }

// The rough line goes three pixels right and three down, on a grid of 8.
fn is_accepted(proposal: [(Int, Int)], corners: [(Int, Int)] = []) -> Bool {
  rough = through([(0, 0), (3, 0), (3, 3)])
  cleaned = Cleaned(rough, points(corners), points(proposal), square(8))
  expect cleaned.points == points(proposal) or cleaned.points == rough.points
  cleaned.points == points(proposal)
}

test "a doubled corner may be cut, unless it's deliberate" {
  cut = [(0, 0), (1, 0), (2, 0), (3, 1), (3, 2), (3, 3)]
  expect is_accepted(cut)
  expect not is_accepted(cut, corners: [(3, 0)])
}

test "a line with a gap is refused" {
  expect not is_accepted([(0, 0), (1, 0), (3, 1), (3, 2), (3, 3)])
}

test "a line that loses an end is refused" {
  expect not is_accepted([(1, 0), (2, 0), (3, 1), (3, 2), (3, 3)])
  expect not is_accepted([(0, 0), (1, 0), (2, 0), (3, 1), (3, 2)])
  expect not is_accepted([])
}

test "a line that strays by two pixels is refused" {
  expect not is_accepted([(0, 0), (1, 0), (2, 0), (3, 1), (4, 1), (5, 2), (4, 3), (3, 3)])
}

test "a short cut that leaves the bend two pixels behind is refused" {
  expect not is_accepted([(0, 0), (1, 1), (2, 2), (3, 3)])
}

test "a line that leaves the grid is refused" {
  expect not is_accepted([(0, 0), (1, -1), (2, 0), (3, 1), (3, 2), (3, 3)])
}
