import ./helpers { midpoint_circle, points, ring_through, round_from, stairs, through }

fn is_clean_line(line: [Point], positions: [Int]) -> Bool { is_clean(Sketch(line), positions) }

// In all eight ways of turning or mirroring it, and from either end.
fn is_always(expected: Bool, line: [Point]) -> Bool {
  var turned: List<Point> = line
  for i in 0..8 {
    turned = turned.map(at => if i % 2 == 0 {
      Point { x: at.y, y: at.x }
    } else {
      Point { x: -at.x, y: at.y }
    })

    if is_clean_line(turned, []) != expected or is_clean_line(turned.reversed(), []) != expected {
      return false
    }
  }

  true
}

test "stairs are clean just if their runs are in order, and none is over twice the next and one more" {
  lengths = [each(1..=6), each(1..=6), each(1..=6), each(1..=6)]
  is_in_order = lengths.sorted() == lengths or lengths.sorted().reversed() == lengths
  is_gradual = every i in 1..4 {
    max(lengths[i - 1], lengths[i]) <= 2 * min(lengths[i - 1], lengths[i]) + 1
  }

  expect is_always(is_in_order and is_gradual, stairs(lengths))
}

test "a crest counts as two halves, so a bump isn't clean and nor is a flat top" {
  crest = each(1..=12)
  arch = through([(0, 1), (1, 1), (2, 0), (1 + crest, 0), (2 + crest, 1), (3 + crest, 1)])
  expect is_always(4 <= crest <= 10, arch.points)
}

test "a level run meets an upright one cleanly only if neither is longer than two" {
  (level, upright) = (each(2..=4), each(2..=4))
  bend = through([(1, 0), (level, 0), (level + 1, 1), (level + 1, upright)])
  expect is_always(level == 2 and upright == 2, bend.points)
}

test "a doubled corner is clean only if it's deliberate, and the stretch on each side is steady" {
  square = through([(0, 0), (4, 0), (4, 4)]).points
  expect is_always(false, square) and is_clean_line(square, [4]) and not is_clean_line(square, [3])
  expect not is_clean_line(through([(0, 0), (4, 0), (4, 2), (5, 3), (4, 4), (4, 6)]).points, [4])
  expect not is_clean_line(through([(0, 0), (1, 0), (2, 1), (3, 0), (6, 0), (6, 4)]).points, [6])
}

test "a pin doesn't spoil a steady line, though it cuts a run in two" {
  expect is_clean_line(stairs([2, 4, 8]), [each(0..14)])
  expect is_clean_line(round_from(midpoint_circle(9), 0, 0).points, [each(0..52)])
}

test "a ring with one bump isn't clean, wherever it's begun" {
  ring = ring_through([(0, 1), (3, 1), (4, 0), (5, 1), (8, 1), (8, 6), (0, 6)])
  line = round_from(ring, each(0..26), -1).points
  corners = line.filter(at => at.x % 8 == 0 and at.y % 5 == 1).filter_map(at => line.find(at))
  expect corners.size == 4 and not is_clean_line(line, corners)
}

test "a circle is clean unless it has a doubled corner or uneven runs" {
  radius = each(2..=20)
  line = round_from(midpoint_circle(radius), each(0, 1, 2, 3), -1).points
  expect is_always(not [4, 11, 14, 16, 19].has(radius), line)
}

test "a second pass that slips off a clean circle spoils it" {
  circle = midpoint_circle(9)
  expect not is_clean_line(circle + circle[..4].map(at => at.plus(Point { x: 0, y: -1 })), [])
}

test "pixels with a gap between them aren't clean" {
  expect is_always(false, points([(0, 0), (2, 2), (4, 4)]))
}
