// The flood fill behind shapes, lines and the inside of an outline.
import ./point { Point, share_a_side, side_steps }

pub spec fn is_step(from: Point, to: Point, steps: [Point]) -> Bool {
  any step in steps { to.x == from.x + step.x and to.y == from.y + step.y }
}

// Each place but `start` is one step on from an earlier one.
pub spec fn grows_from(start: Point, places: [Point], steps: [Point]) -> Bool {
  every at, place in places {
    place == start or any earlier in 0..at { is_step(places[earlier], place, steps) }
  }
}

// The places that `steps` can reach from `start`, by way of allowed places alone.
pub fn spread(start: Point, steps: [Point], is_allowed: pure fn(Point) -> Bool) -> List<Point> {
  claim every point in result { is_allowed(point) }
  claim grows_from(start, result, steps)

  // It misses nothing.
  claim result.has(start) == is_allowed(start)
  claim every point in result {
    every next: Point {
      if is_step(point, next, steps) and is_allowed(next) { result.has(next) }
    }
  }

  var found = List<Point>(), seen = Set<Point>(), waiting: List<Point> = [start]
  while waiting.pop() is some(point) {
    invariant every place: Point { seen.has(place) == found.has(place) }
    invariant grows_from(start, found, steps)
    invariant every next in waiting {
      next == start or any place in found { is_step(place, next, steps) }
    }

    invariant found.has(start) or waiting.has(start) or not is_allowed(start)
    invariant every place in found {
      every next: Point {
        if is_step(place, next, steps) and is_allowed(next) { found.has(next) or waiting.has(next) }
      }
    }

    if seen.has(point) or not is_allowed(point) { continue }
    seen.add(point)
    found.push(point)
    spec earlier = waiting
    for at, step in steps {
      invariant every next: Point {
        waiting.has(next) == (earlier.has(next) or is_step(point, next, steps[..at]))
      }

      waiting.push(point.plus(step))
    }
  }

  found
}

// If no step between the places crosses the border of `area`, they're all on one side of it.
pub proof fn stays_on_one_side(start: Point, places: [Point], steps: [Point], area: [Point]) {
  require grows_from(start, places, steps)
  require every from in places {
    every to in places {
      if is_step(from, to, steps) { area.has(from) == area.has(to) }
    }
  }

  claim every place in places { area.has(place) == area.has(start) }

  if places.size > 0 {
    stays_on_one_side(start, places[..places.size - 1], steps, area)
  }
}

pub proof fn side_steps_share_a_side() {
  claim every a: Point {
    every b: Point { is_step(a, b, side_steps) == share_a_side(a, b) }
  }
}
