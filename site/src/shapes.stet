// Finds the shape or the line that a pixel belongs to. Only lines divide one shape from another, so
// a shape that's been shaded in several colors is still one shape.
import ./palette { Ink }
import ./pen { line_pixel }
import ./point { Point, neighbor_steps, side_steps }
import ./sprite { Pixel, Sprite }

// The places that `steps` can reach from `start`, by way of allowed places alone.
pub fn spread(start: Point, steps: [Point], is_allowed: pure fn(Point) -> Bool) -> List<Point> {
  claim every point in result { is_allowed(point) }

  var found = List<Point>(), seen = Set<Point>(), waiting: List<Point> = [start]
  while waiting.pop() is some(point) {
    if seen.has(point) or not is_allowed(point) { continue }
    seen.add(point)
    found.push(point)
    for step in steps { waiting.push(point.plus(step)) }
  }

  found
}

// It spreads only through sides, so it can't slip between the corners of a diagonal line.
pub fn shape_at(sprite: Sprite, start: Point) -> List<Point> {
  claim every point in result { sprite.contains(point) and not sprite.is_line(point) }

  spread(start, side_steps, point => sprite.contains(point) and not sprite.is_line(point))
}

// The pixels of one color that join up with the line at `start`.
pub fn line_at(sprite: Sprite, start: Point) -> List<Point> {
  ink = sprite.at(start).ink
  spread(start, neighbor_steps, point => sprite.is_line(point) and sprite.at(point).ink == ink)
}

// A pixel of a line, at `point` or next to it, since a line that's one pixel wide is easy to miss.
pub fn line_near(sprite: Sprite, point: Point) -> Point? {
  if sprite.is_line(point) { return point }
  neighbor_steps.map(step => point.plus(step)).first_where(near => sprite.is_line(near))
}

// Whether lines shut the shape off from the sprite's edge.
pub fn is_enclosed(shape: [Point], size: Int) -> Bool {
  shape.all(point => 0 < point.x < size - 1 and 0 < point.y < size - 1)
}

// Paints the shape at `start`, or recolors the line there.
pub fn fill(edit sprite: Sprite, start: Point, ink: Ink) {
  claim if not old sprite.is_line(start) { has_lines_of(sprite, old sprite) }

  if sprite.is_line(start) {
    sprite.stamp(line_at(sprite, start), line_pixel(ink))
  } else {
    sprite.stamp(shape_at(sprite, start), Pixel { ink })
  }
}

// Every pixel of every line in `earlier` is still just as it was.
pub spec fn has_lines_of(sprite: Sprite, earlier: Sprite) -> Bool {
  sprite.size == earlier.size and every point: Point {
    if earlier.is_line(point) { sprite.at(point) == earlier.at(point) }
  }
}
