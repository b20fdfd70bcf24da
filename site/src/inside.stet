// Which pixels a line encloses.
import ./point { Point, are_near, share_a_side, side_steps }
import ./spread { grows_from, side_steps_share_a_side, spread, stays_on_one_side }

part proofs/inside

spec fn has_at(points: [Point], x: Int, y: Int) -> Bool {
  any point in points { point.x == x and point.y == y }
}

// The line walls `area` in: on each side of each of its pixels is another of them, or the line.
pub spec fn encloses(line: [Point], area: [Point]) -> Bool {
  every point in area {
    (x, y) = (point.x, point.y)
    not line.has(point)
      and (has_at(area, x - 1, y) or has_at(line, x - 1, y))
      and (has_at(area, x + 1, y) or has_at(line, x + 1, y))
      and (has_at(area, x, y - 1) or has_at(line, x, y - 1))
      and (has_at(area, x, y + 1) or has_at(line, x, y + 1))
  }
}

// The pixels that the line shuts off from the outside, so that a fill couldn't leak out of them.
pub fn inside_of(line: [Point]) -> List<Point> {
  // It's the largest area that the line encloses.
  claim encloses(line, result)
  claim every area: List<Point> {
    if encloses(line, area) {
      every point in area { result.has(point) }
    }
  }

  box = box_around(line)
  outside = outside_of(line, box)
  inside = box.points_except(Set.of(line), Set.of(outside))
  proof rest_is_enclosed(line, box, outside, inside)
  prove every area: List<Point> {
    if encloses(line, area) {
      every point in area { box.surrounds(point) and not outside.has(point) }
    }
  } by {
    enclosed_is_not_outside(line, box, outside, area)
  }

  inside
}

// Its edges are a part of it.
data Bounds { left: Int, top: Int, right: Int, bottom: Int }

fn Bounds.contains(self, point: Point) -> Bool {
  @left <= point.x <= @right and @top <= point.y <= @bottom
}

spec fn Bounds.surrounds(self, point: Point) -> Bool {
  @left < point.x < @right and @top < point.y < @bottom
}

fn box_around(line: [Point]) -> Bounds {
  claim result.left < result.right and result.top < result.bottom
  claim every point in line { result.surrounds(point) }

  (xs, ys) = (line.map(point => point.x), line.map(point => point.y))
  Bounds {
    left: (xs.min() else 0) - 1,
    top: (ys.min() else 0) - 1,
    right: (xs.max() else 0) + 1,
    bottom: (ys.max() else 0) + 1,
  }
}

fn outside_of(line: [Point], box: Bounds) -> List<Point> {
  proved require box.left < box.right and box.top < box.bottom
  proved require every point in line { box.surrounds(point) }
  claim is_outside(line, box, result)

  walls = Set.of(line)
  spread(Point { x: box.left, y: box.top }, side_steps, point => {
    box.contains(point) and not walls.has(point)
  })
}

fn Bounds.points_except(self, walls: Set<Point>, outside: Set<Point>) -> List<Point> {
  claim every point: Point {
    result.has(point) == (@surrounds(point) and not walls.has(point) and not outside.has(point))
  }

  var points = List<Point>()
  for y in @top + 1..@bottom {
    for x in @left + 1..@right {
      invariant every point: Point {
        points.has(point)
          == (@surrounds(point)
            and not walls.has(point)
            and not outside.has(point)
            and (point.y < y or (point.y == y and point.x < x)))
      }

      point = Point { x, y }
      if not walls.has(point) and not outside.has(point) { points.push(point) }
    }
  }

  points
}

// The line still encloses what the rough one did. It may give up pixels beside that, but not all.
pub spec fn keeps_inside(line: [Point], rough: [Point]) -> Bool {
  opaque
  (any point in inside_of(rough) { inside_of(line).has(point) })
    and every point in inside_of(rough) {
      inside_of(line).has(point) or any drawn in rough { are_near(point, drawn) }
    }
}

pub fn check_inside(line: [Point], rough: [Point]) -> Bool {
  claim result == keeps_inside(line, rough)

  (before, after) = (inside_of(rough), Set.of(inside_of(line)))
  before.any(point => after.has(point))
    and before.all(point => after.has(point) or rough.any(drawn => point.is_near(drawn)))
}
