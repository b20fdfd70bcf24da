// Puts strokes on a sprite. The claims here carry the pen's promises through to the pixels.
import ./cleaned { Cleaned }
import ./palette { Ink, clear }
import ./point { Point, are_near, neighbor_steps }
import ./sprite { Pixel, Sprite, blank }
import ./stroke { Stroke }
import ./tidy { tidy }

// A line in the clear ink rubs out what it crosses, and isn't a wall.
pub fn line_pixel(ink: Ink) -> Pixel {
  claim result.ink == ink

  if ink == clear { blank } else { Pixel { ink, role: :line } }
}

pub fn draw_plain(edit sprite: Sprite, stroke: Stroke, ink: Ink) {
  claim sprite.size == old sprite.size

  sprite.stamp(stroke.points, line_pixel(ink))
}

pub fn draw_tidy(edit sprite: Sprite, stroke: Stroke, ink: Ink) -> Cleaned {
  claim result.rough == stroke.points and sprite.size == old sprite.size
  claim every pin in stroke.pins { result.points.has(stroke.points[pin]) }

  // The whole cleaned line lands on the sprite, and nothing else does.
  claim every point in result.points { sprite.contains(point) and sprite.at(point).ink == ink }
  claim every point: Point {
    if sprite.contains(point) and not result.points.has(point) {
      sprite.at(point) == (old sprite).at(point)
    }
  }

  // What's been drawn before is safe, if the hand kept more than a pixel away from it.
  claim every point: Point {
    if sprite.contains(point) and (every drawn in stroke.points { not are_near(point, drawn) }) {
      sprite.at(point) == (old sprite).at(point)
    }
  }

  cleaned = tidy(stroke, loose_ends(sprite), sprite.size)
  sprite.stamp(cleaned.points, line_pixel(ink))
  cleaned
}

// A line ends at a pixel whose neighbors on it are all bunched to one side.
fn loose_ends(sprite: Sprite) -> List<Point> {
  sprite.points().filter(point => {
    if not sprite.is_line(point) { return false }
    onward = neighbor_steps.filter(step => sprite.is_line(point.plus(step)))
    onward.all(step => onward.all(other => step.dot(other) > 0))
  })
}
