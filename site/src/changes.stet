// What the comparison shows: the pixels that changed, and the part of the sprite that holds them.
import ./frame { Frame, whole_grid }
import ./grid { Grid }
import ./picture { Picture, rgba_of }
import ./point { Point }
import ./sprite { Sprite }

// The places whose color or opacity differs, row by row.
pub fn changed_pixels(before: Picture, after: Sprite) -> List<Point> {
  require before.has_size(after.size)
  claim every point: Point {
    result.has(point)
      == (after.contains(point) and before.at(point) != rgba_of(after.color_at(point)))
  }

  after.points().filter(point => before.at(point) != rgba_of(after.color_at(point)))
}

const margin = 2
const smallest_frame = 12

// A frame with room to spare around `points`, or the whole grid if there are none. It's as square
// as the grid allows.
pub fn frame_around(points: [Point], grid: Grid) -> Frame {
  require points.all(point => point.is_on_grid(grid))
  claim every point in points { result.contains(point) }
  claim 0 <= result.left <= grid.width - result.width
  claim 0 <= result.top <= grid.height - result.height

  if points.is_empty() { return whole_grid(grid) }
  var low = points[0], high = points[0]
  for at, point in points {
    invariant every seen in points[..at] { low.x <= seen.x <= high.x and low.y <= seen.y <= high.y }

    low = Point { x: min(low.x, point.x), y: min(low.y, point.y) }
    high = Point { x: max(high.x, point.x), y: max(high.y, point.y) }
  }

  (across, down) = (high.x - low.x + 1, high.y - low.y + 1)
  side = max(max(across, down) + 2 * margin, smallest_frame)
  (width, height) = (min(side, grid.width), min(side, grid.height))

  Frame {
    left: (low.x - (width - across) / 2).clamp(0, grid.width - width),
    top: (low.y - (height - down) / 2).clamp(0, grid.height - height),
    width,
    height,
  }
}
