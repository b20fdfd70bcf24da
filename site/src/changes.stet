// What the comparison shows: the pixels that changed, and the part of the sprite that holds them.
import ./point { Point }
import ./sprite { Sprite }

// The places whose color differs, row by row.
pub fn changed_pixels(before: Sprite, after: Sprite) -> List<Point> {
  require before.size == after.size
  claim every point: Point {
    result.has(point) == (after.contains(point) and before.color_at(point) != after.color_at(point))
  }

  after.points().filter(point => before.color_at(point) != after.color_at(point))
}

// A square part of the grid.
pub data Frame { left: Int, top: Int, size: Int }

pub fn Frame.contains(self, point: Point) -> Bool {
  @left <= point.x < @left + @size and @top <= point.y < @top + @size
}

pub fn whole_grid(size: Int) -> Frame { Frame { left: 0, top: 0, size } }

const margin = 2
const smallest_frame = 12

// A frame with room to spare around `points`, or the whole grid if there are none.
pub fn frame_around(points: [Point], grid_size: Int) -> Frame {
  require points.all(point => point.is_on_grid(grid_size))
  claim every point in points { result.contains(point) }
  claim 0 <= result.left <= grid_size - result.size and 0 <= result.top <= grid_size - result.size

  if points.is_empty() { return whole_grid(grid_size) }
  var low = points[0], high = points[0]
  for at, point in points {
    invariant every seen in points[..at] { low.x <= seen.x <= high.x and low.y <= seen.y <= high.y }

    low = Point { x: min(low.x, point.x), y: min(low.y, point.y) }
    high = Point { x: max(high.x, point.x), y: max(high.y, point.y) }
  }

  (width, height) = (high.x - low.x + 1, high.y - low.y + 1)
  size = min(max(max(width, height) + 2 * margin, smallest_frame), grid_size)

  Frame {
    left: (low.x - (size - width) / 2).clamp(0, grid_size - size),
    top: (low.y - (size - height) / 2).clamp(0, grid_size - size),
    size,
  }
}
