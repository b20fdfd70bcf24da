// Gives a line a twin, which is its reflection across the grid's upright middle.
import ./grid { Grid }
import ./point { Point }

pub type Mirror = off | on

pub fn twin_of(point: Point, size: Grid) -> Point {
  Point { x: size.width - 1 - point.x, y: point.y }
}

// These pixels, and their twins too if it's on.
pub fn Mirror.applied_to(self, points: [Point], size: Grid) -> List<Point> {
  match self {
    :off => points
    :on => points + points.map(point => twin_of(point, size))
  }
}
