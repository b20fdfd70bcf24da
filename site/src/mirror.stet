// Gives a line a twin, which is its reflection across the grid's upright middle.
import ./cleaned { stays_near }
import ./grid { Grid }
import ./point { Point }

pub type Mirror = off | on

pub fn twin_of(point: Point, size: Grid) -> Point {
  // It has as many pixels to its right as `point` has to its left.
  claim result.y == point.y and size.width - (result.x + 1) == point.x

  Point { x: size.width - 1 - point.x, y: point.y }
}

// These pixels, and their twins too if it's on.
pub fn Mirror.applied_to(self, points: [Point], size: Grid) -> List<Point> {
  claim if self == :off { result == points }
  claim every point: Point {
    if self == :on and point.is_on_grid(size) {
      result.has(point) == (points.has(point) or points.has(twin_of(point, size)))
    }
  }

  match self {
    :off => points
    :on => points + points.map(point => twin_of(point, size))
  }
}

// If tidying moves a line by no more than a pixel, the same goes for its twin.
pub proof fn twins_stay_near(mirror: Mirror, line: [Point], rough: [Point], size: Grid) {
  require stays_near(line, rough)
  claim stays_near(mirror.applied_to(line, size), mirror.applied_to(rough, size))
}
