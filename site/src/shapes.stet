// Finds the shape or the line that a pixel belongs to. Only lines divide one shape from another, so
// a shape that's been shaded in several colors is still one shape.
import ./grid { Grid }
import ./palette { Ink, clear }
import ./point { Point, are_near, neighbor_steps, share_a_side, side_steps }
import ./spread { grows_from, spread, stays_on_one_side }
import ./sprite { Pixel, Sprite, line_pixel }

// A pixel of the sprite that isn't a wall.
pub spec fn is_open(sprite: Sprite, point: Point) -> Bool {
  sprite.contains(point) and not sprite.is_line(point)
}

// There's no way into or out of `area` through the side of a pixel, without crossing a line.
pub spec fn is_walled_off(sprite: Sprite, area: [Point]) -> Bool {
  every a: Point {
    every b: Point {
      if share_a_side(a, b) and is_open(sprite, a) and is_open(sprite, b) {
        area.has(a) == area.has(b)
      }
    }
  }
}

// What "shape" means in every claim. Two pixels are in the same one if no lines wall them apart.
pub spec fn in_same_shape(sprite: Sprite, a: Point, b: Point) -> Bool {
  is_open(sprite, a) and is_open(sprite, b) and every area: List<Point> {
    if is_walled_off(sprite, area) { area.has(a) == area.has(b) }
  }
}

// The pixel is in a closed shape, which is one that doesn't reach the sprite's edge.
pub spec fn is_shut_in(sprite: Sprite, start: Point) -> Bool {
  is_open(sprite, start) and every point: Point {
    if in_same_shape(sprite, start, point) {
      0 < point.x < sprite.size.width - 1 and 0 < point.y < sprite.size.height - 1
    }
  }
}

// It spreads only through sides, so it can't slip between the corners of a diagonal line.
pub fn shape_at(sprite: Sprite, start: Point) -> List<Point> {
  claim every point: Point { result.has(point) == in_same_shape(sprite, start, point) }

  shape = spread(start, side_steps, point => sprite.contains(point) and not sprite.is_line(point))
  prove every area: List<Point> {
    if is_walled_off(sprite, area) {
      every point in shape { area.has(point) == area.has(start) }
    }
  } by {
    stays_on_one_side(start, shape, side_steps, area)
  }

  shape
}

// The pixels of one color that join up with the line at `start`, whichever inks they have.
pub fn line_at(sprite: Sprite, start: Point) -> List<Point> {
  claim every point in result {
    sprite.is_line(point) and sprite.color_at(point) == sprite.color_at(start)
  }

  claim grows_from(start, result, neighbor_steps)

  // It's the whole line.
  claim result.has(start) == sprite.is_line(start)
  claim every point in result {
    every next: Point {
      if are_near(point, next)
          and sprite.is_line(next)
          and sprite.color_at(next) == sprite.color_at(start) {
        result.has(next)
      }
    }
  }

  color = sprite.color_at(start)
  spread(start, neighbor_steps, point => sprite.is_line(point) and sprite.color_at(point) == color)
}

// A pixel of a line, at `point` or next to it, since a line that's one pixel wide is easy to miss.
pub fn line_near(sprite: Sprite, point: Point) -> Point? {
  if sprite.is_line(point) { return point }
  neighbor_steps.map(step => point.plus(step)).first_where(near => sprite.is_line(near))
}

// Whether lines shut the shape off from the sprite's edge.
pub fn is_enclosed(shape: [Point], size: Grid) -> Bool {
  shape.all(point => 0 < point.x < size.width - 1 and 0 < point.y < size.height - 1)
}

// Paints the shape at `start`, or recolors the line there.
pub fn fill(edit sprite: Sprite, start: Point, ink: Ink) {
  claim sprite.size == old sprite.size and sprite.palette == old sprite.palette

  // All of that shape or line takes the ink, and no other pixel changes.
  claim every point: Point {
    if in_same_shape(old sprite, start, point) {
      sprite.at(point) == Pixel { ink }
    } else if old sprite.is_line(start) and line_at(old sprite, start).has(point) {
      sprite.at(point).ink == ink and sprite.is_line(point) == (ink != clear)
    } else if sprite.contains(point) {
      sprite.at(point) == (old sprite).at(point)
    }
  }

  if sprite.is_line(start) {
    sprite.stamp(line_at(sprite, start), line_pixel(ink))
  } else {
    sprite.stamp(shape_at(sprite, start), Pixel { ink })
  }
}
