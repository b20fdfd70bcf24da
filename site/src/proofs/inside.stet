// Why whatever a flood from the corner of a larger box can't reach is just what the line encloses.
part of inside

// `outside` is what that flood reaches.
spec fn is_outside(line: [Point], box: Bounds, outside: [Point]) -> Bool {
  corner = Point { x: box.left, y: box.top }
  box.left < box.right
    and box.top < box.bottom
    and (every point in line { box.surrounds(point) })
    and outside.has(corner)
    and grows_from(corner, outside, side_steps)
    and (every point in outside { not line.has(point) })
    and every point in outside {
      every next: Point {
        if share_a_side(point, next) and box.contains(next) and not line.has(next) {
          outside.has(next)
        }
      }
    }
}

// The flood runs all the way round the box's edge.
proof fn edge_is_outside(line: [Point], box: Bounds, outside: [Point], point: Point) {
  require is_outside(line, box, outside) and box.contains(point) and not box.surrounds(point)
  claim outside.has(point)
  decreases point.x - box.left + point.y - box.top

  if point.x > box.left and (point.y == box.top or point.y == box.bottom) {
    edge_is_outside(line, box, outside, Point { x: point.x - 1, y: point.y })
  } else if point.y > box.top {
    edge_is_outside(line, box, outside, Point { x: point.x, y: point.y - 1 })
  }
}

proof fn rest_is_enclosed(line: [Point], box: Bounds, outside: [Point], rest: [Point]) {
  require is_outside(line, box, outside)
  require every point: Point {
    rest.has(point) == (box.surrounds(point) and not line.has(point) and not outside.has(point))
  }

  claim encloses(line, rest)

  prove every point: Point {
    if box.contains(point) and not box.surrounds(point) { outside.has(point) }
  } by {
    edge_is_outside(line, box, outside, point)
  }

  prove every point in rest {
    (x, y) = (point.x, point.y)
    share_a_side(point, Point { x: x - 1, y })
      and share_a_side(point, Point { x: x + 1, y })
      and share_a_side(point, Point { x, y: y - 1 })
      and share_a_side(point, Point { x, y: y + 1 })
  }
}

proof fn enclosed_is_not_outside(line: [Point], box: Bounds, outside: [Point], area: [Point]) {
  require is_outside(line, box, outside) and encloses(line, area)
  claim every point in area { box.surrounds(point) and not outside.has(point) }

  // The area's furthest pixel in each direction has the line beyond it.
  if area.min_by(point => point.x) is some(first) { prove has_at(line, first.x - 1, first.y) }
  if area.max_by(point => point.x) is some(last) { prove has_at(line, last.x + 1, last.y) }
  if area.min_by(point => point.y) is some(first) { prove has_at(line, first.x, first.y - 1) }
  if area.max_by(point => point.y) is some(last) { prove has_at(line, last.x, last.y + 1) }
  prove every point in area { box.surrounds(point) }

  side_steps_share_a_side()
  prove every point in area {
    every next in outside {
      if share_a_side(point, next) { area.has(next) }
    }
  }

  stays_on_one_side(Point { x: box.left, y: box.top }, outside, side_steps, area)
}
