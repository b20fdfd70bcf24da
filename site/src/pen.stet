// Puts strokes on a sprite. The claims here carry the pen's promises through to the pixels.
import ./cleaned { Cleaned }
import ./corners { corner_positions, find_corners }
import ./inside { keeps_inside }
import ./leaks { check_shapes_closed, drawn_keeps_its_shapes, keeps_shapes_closed }
import ./mirror { Mirror, twin_of, twins_stay_near }
import ./outline { find_outline }
import ./palette { Ink, clear }
import ./point { Point, are_near, neighbor_steps }
import ./sketch { Sketch }
import ./sprite { Pixel, Sprite, line_pixel }
import ./square_corners { square_corners }
import ./steady { is_clean }
import ./stroke { Stroke }
import ./tidy { tidy }

// `sprite` is `earlier` with all of the line on it, as a wall unless it's clear, and nothing else.
pub spec fn adds_line(sprite: Sprite, earlier: Sprite, line: [Point], ink: Ink) -> Bool {
  sprite.size == earlier.size
    and sprite.palette == earlier.palette
    and (every point in line {
      sprite.contains(point)
        and sprite.at(point) == Pixel { ink, role: if ink == clear { :paint } else { :line } }
    })
    and every point: Point {
      if sprite.contains(point) and not line.has(point) { sprite.at(point) == earlier.at(point) }
    }
}

// The sprite with this line on it, and its twin too if `mirror` is on.
pub fn with_line(sprite: Sprite, line: [Point], ink: Ink, mirror: Mirror = :off) -> Sprite {
  claim adds_line(result, sprite, mirror.applied_to(line, sprite.size), ink)

  var result = copy sprite
  result.stamp(mirror.applied_to(line, sprite.size), line_pixel(ink))
  result
}

pub fn draw_tidy(edit sprite: Sprite, stroke: Stroke, ink: Ink, mirror: Mirror = :off) -> Cleaned {
  spec rough = mirror.applied_to(stroke.points, old sprite.size)
  spec as_drawn = Sketch(stroke.points)
  claim result.rough == stroke.points and sprite.size == old sprite.size
  claim every pin in stroke.pins { result.points.has(stroke.points[pin]) }
  claim every at in find_corners(as_drawn) { result.points.has(stroke.points[at]) }
  claim every at in square_corners(as_drawn) { result.points.has(stroke.points[at]) }
  claim if find_outline(stroke.points) is not none { keeps_inside(result.points, stroke.points) }
  claim if is_clean(as_drawn, corner_positions(as_drawn, stroke.pins).sorted()) {
    result.points == stroke.points
  }

  // The whole cleaned line lands on the sprite, with any twin, and nothing else does.
  claim adds_line(sprite, old sprite, mirror.applied_to(result.points, sprite.size), ink)

  // What's been drawn before is safe, if the hand kept more than a pixel away from it.
  claim every point: Point {
    if sprite.contains(point) and (every drawn in rough { not are_near(point, drawn) }) {
      sprite.at(point) == (old sprite).at(point)
    }
  }

  // A shape that the hand closed stays closed, even if it took the twin to close it.
  claim keeps_shapes_closed(sprite, with_line(old sprite, rough, ink), rough)

  cleaned = tidy_without_leaks(sprite, stroke, ink, mirror)
  proof twins_stay_near(mirror, cleaned.points, stroke.points, sprite.size)
  sprite = with_line(sprite, cleaned.points, ink, mirror: mirror)
  cleaned
}

fn tidy_without_leaks(sprite: Sprite, stroke: Stroke, ink: Ink, mirror: Mirror) -> Cleaned {
  rough = mirror.applied_to(stroke.points, sprite.size)
  drawn = with_line(sprite, stroke.points, ink, mirror: mirror)

  // At first the only joints are the ends of earlier lines.
  free = tidy(stroke, loose_ends(sprite), sprite.size)
  with_free = with_line(sprite, free.points, ink, mirror: mirror)
  if check_shapes_closed(with_free, drawn, rough) { return free }

  // The line moved off something that it only grazed, so this time it keeps to all that it touched.
  held = tidy_holding_on(sprite, stroke, mirror: mirror)
  with_held = with_line(sprite, held.points, ink, mirror: mirror)
  if check_shapes_closed(with_held, drawn, rough) { return held }

  proof drawn_keeps_its_shapes(drawn, rough)
  held.as_drawn()
}

// Here every pixel of every line is a joint. A twin touches one just where the line touches its
// reflection. And the twin's own pixels are joints, since the line may have closed a shape with it.
fn tidy_holding_on(sprite: Sprite, stroke: Stroke, mirror: Mirror = :off) -> Cleaned {
  line_pixels = sprite.points().filter(point => sprite.is_line(point))
  var joints = mirror.applied_to(line_pixels, sprite.size)
  if mirror == :on {
    joints.append(stroke.points.map(point => twin_of(point, sprite.size)))
  }

  tidy(stroke, joints, sprite.size, holds_contacts: true)
}

// A line ends at a pixel whose neighbors on it are all bunched to one side.
fn loose_ends(sprite: Sprite) -> List<Point> {
  sprite.points().filter(point => {
    if not sprite.is_line(point) { return false }
    onward = neighbor_steps.filter(step => sprite.is_line(point.plus(step)))
    onward.all(step => onward.all(other => step.dot(other) > 0))
  })
}
