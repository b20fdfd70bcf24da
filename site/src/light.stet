// Works out how brightly each pixel of a shape is lit.
import ./grid { Grid }
import ./point { Point, neighbor_steps, side_steps }
import ./spread { spread }

// Where the light comes from.
pub table Light | title: Str     | x: Int | y: Int {
  top_left      | "top left"     | -1     | -1
  top           | "top"          | 0      | -1
  top_right     | "top right"    | 1      | -1
  left          | "left"         | -1     | 0
  right         | "right"        | 1      | 0
  bottom_left   | "bottom left"  | -1     | 1
  bottom        | "bottom"       | 0      | 1
  bottom_right  | "bottom right" | 1      | 1
}

pub table Form | title: Str {
  round        | "Round"
  flat         | "Flat"
}

// A number for each pixel of an enclosed shape, which is higher where there's more light.
pub fn brightnesses(shape: [Point], size: Grid, form: Form, light: Light) -> List<F64> {
  toward_light = Point { x: light.x, y: light.y }
  if form == :flat { return shape.map(point => F64(point.dot(toward_light))) }

  heights = inflated(silhouette(shape, size), size)
  shape.map(point => {
    (x, y) = (point.x, point.y)
    slope_x = (heights[y][x + 1] - heights[y][x - 1]) / 2.0
    slope_y = (heights[y + 1][x] - heights[y - 1][x]) / 2.0

    // This is Lambert's law, for a light that's high enough to leave a crescent of shadow.
    tilt = -(slope_x * F64(light.x) + slope_y * F64(light.y)) / toward_light.length()
    (0.6 * tilt + 1.0) / slope_x.hypot(slope_y).hypot(1.0)
  })
}

// The shape with its holes filled, so that an eye or a spot on it doesn't look like a dent.
fn silhouette(shape: [Point], size: Grid) -> List<Point> {
  inside = Set.of(shape)
  outside = Set.of(
    spread(
      Point { x: 0, y: 0 },
      neighbor_steps,
      point => point.is_on_grid(size) and not inside.has(point),
    )
  )
  spread(shape[0], side_steps, point => not outside.has(point))
}

// The height of each pixel if the shape were blown up like a balloon, which makes a ball of a
// circle. It solves Poisson's equation by over-relaxation, and takes the square root.
fn inflated(body: [Point], size: Grid) -> List<List<F64>> {
  var rows = List.filled(size.height, List.filled(size.width, 0.0))
  for _ in 0..150 {
    for point in body {
      (x, y) = (point.x, point.y)
      settled = (rows[y][x - 1] + rows[y][x + 1] + rows[y - 1][x] + rows[y + 1][x]) / 4.0 + 1.0
      rows[y][x] += 1.85 * (settled - rows[y][x])
    }
  }

  rows.map(row => row.map(value => max(value, 0.0).sqrt()))
}
