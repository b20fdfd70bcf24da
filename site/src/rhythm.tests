import ./helpers { lumpiness, points, stairs, through }

test "even stair steps cost nothing" {
  length = each(1..=5)
  expect lumpiness(stairs([length, length, length, length])) == 0.0
}

test "the same runs look better in order" {
  expect lumpiness(stairs([1, 2, 3, 4])) < lumpiness(stairs([1, 3, 2, 4]))
  expect lumpiness(stairs([3, 3, 2, 2])) < lumpiness(stairs([3, 2, 3, 2]))
}

test "a run that grows by degrees looks better than one that jumps" {
  expect lumpiness(stairs([1, 2, 4, 8])) < lumpiness(stairs([1, 1, 1, 8]))
}

test "a doubled corner looks worse than uneven runs" {
  expect lumpiness(points([(0, 0), (1, 0), (1, 1)])) > lumpiness(stairs([1, 5, 1, 5, 1]))
}

test "a ripple looks worse than one arch" {
  arch = through([(0, 1), (2, 1), (3, 0), (11, 0), (12, 1), (14, 1)])
  ripple =
    through([(0, 1), (2, 1), (3, 0), (5, 0), (6, 1), (8, 1), (9, 0), (11, 0), (12, 1), (14, 1)])
  expect lumpiness(arch.points) < lumpiness(ripple.points)
}

test "runs are counted as they were laid" (lengths: List<u8>) {
  runs = lengths.map(length => Int(length) % 6 + 1)
  expect run_lengths(stairs(runs)) == runs
}

test "a run ends where the line turns" {
  expect run_lengths(through([(0, 0), (3, 0), (3, 2), (5, 4)]).points) == [4, 2, 1, 1]
}
