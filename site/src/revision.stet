// One state of the work: the sprite, and what to compare it with. Undo goes back one revision.
import ./cleaned { Cleaned }
import ./leaks { keeps_shapes_closed }
import ./mirror { Mirror, twin_of }
import ./palette { Ink, Palette, clear }
import ./pen { adds_line }
import ./picture { Picture }
import ./point { Point }
import ./shade { Shading, shade }
import ./shapes
import ./soften { Scene, soften }
import ./sprite { Sprite, has_layout_of }
import ./stroke { Stroke }

// A sprite has `arrived` whole after New, a reload or another tab's step, with nothing to compare.
pub type Step =
  | arrived
  | opened_png(Picture)
  | tidied(Cleaned, Mirror)
  | untidied
  | drew
  | erased
  | filled
  | shaded
  | softened
  | recolored

// After a tidied line, `before` has that line as it was drawn. A sprite that has just arrived or
// come from a PNG is its own `before`, and after any other step that's the earlier sprite.
pub type Revision {
  pub readonly before: Sprite,
  pub readonly sprite: Sprite,
  pub readonly step: Step,
}
  claim @before.size == @sprite.size
  claim if @step is :opened_png(picture) { picture.has_size(@sprite.size) }

pub fn Revision.new(sprite: Sprite) -> Revision {
  claim result.sprite == sprite and result.before == sprite

  Revision { before: sprite, sprite, step: :arrived }
}

// The sprite was made from a file, which has this picture.
pub fn Revision.from_file(picture: Picture, sprite: Sprite) -> Revision {
  require picture.has_size(sprite.size)
  claim result.sprite == sprite and result.step == :opened_png(picture)

  Revision { before: sprite, sprite, step: :opened_png(picture) }
}

// What the sprite is compared with.
pub fn Revision.picture_before(self) -> Picture {
  if @step is :opened_png(picture) { picture } else { @before.picture() }
}

// No pixel has changed without its twin being left just like it.
spec fn changes_both_sides(sprite: Sprite, earlier: Sprite) -> Bool {
  sprite.size == earlier.size and every point: Point {
    if sprite.contains(point) and sprite.at(point) != earlier.at(point) {
      sprite.at(twin_of(point, sprite.size)) == sprite.at(point)
    }
  }
}

pub fn Revision.with_tidy_line(self, stroke: Stroke, ink: Ink, mirror: Mirror = :off) -> Revision {
  // The picture "As drawn" is the earlier sprite with just the stroke and any twin on it.
  spec rough = mirror.applied_to(stroke.points, @sprite.size)
  claim adds_line(result.before, @sprite, rough, ink)
  claim result.step is :tidied(cleaned, mirrored)
    and mirrored == mirror
    and cleaned.rough == stroke.points
    and adds_line(result.sprite, @sprite, mirror.applied_to(cleaned.points, @sprite.size), ink)
  claim keeps_shapes_closed(result.sprite, result.before, rough)
  claim if mirror == :on {
    changes_both_sides(result.sprite, @sprite) and changes_both_sides(result.before, @sprite)
  }

  var sprite = copy @sprite
  cleaned = pen.draw_tidy(edit sprite, stroke, ink, mirror: mirror)
  before = pen.with_line(@sprite, stroke.points, ink, mirror: mirror)
  Revision { before, sprite, step: :tidied(cleaned, mirror) }
}

pub fn Revision.with_plain_line(self, stroke: Stroke, ink: Ink, mirror: Mirror = :off) -> Revision {
  claim result.before == @sprite
    and adds_line(result.sprite, @sprite, mirror.applied_to(stroke.points, @sprite.size), ink)
  claim if mirror == :on { changes_both_sides(result.sprite, @sprite) }

  sprite = pen.with_line(@sprite, stroke.points, ink, mirror: mirror)
  Revision { before: copy @sprite, sprite, step: if ink == clear { :erased } else { :drew } }
}

// Swaps the line that was just tidied for the one that the hand drew. It's none after any other
// step.
pub fn Revision.untidied(self) -> Revision? {
  claim (result is not none) == (@step is :tidied(_, _))
  claim if result is some(next) { next.sprite == @before and next.before == @sprite }

  if @step is not :tidied(_, _) { return none }
  Revision { before: @sprite, sprite: @before, step: :untidied }
}

pub fn Revision.with_fill(self, start: Point, ink: Ink) -> Revision {
  claim result.before == @sprite

  var sprite = copy @sprite
  shapes.fill(edit sprite, start, ink)
  Revision { before: copy @sprite, sprite, step: :filled }
}

pub fn Revision.with_shading(self, start: Point, base: Ink, shading: Shading) -> Revision {
  claim if succeeds { result.before == @sprite }

  var sprite = copy @sprite
  shade(edit sprite, start, base, shading)
  Revision { before: copy @sprite, sprite, step: :shaded }
}

pub fn Revision.with_soft_line(self, start: Point, scene: Scene) -> Revision {
  claim result.before == @sprite

  var sprite = copy @sprite
  soften(edit sprite, start, scene)
  Revision { before: copy @sprite, sprite, step: :softened }
}

// One of the palette's colors was edited, or another was added.
pub fn Revision.with_colors(self, palette: Palette) -> Revision {
  claim result.before == @sprite and result.sprite.palette == palette
  claim has_layout_of(result.sprite, @sprite)

  Revision { before: copy @sprite, sprite: @sprite.with_colors(palette), step: :recolored }
}

pub fn Revision.converted_to(self, palette: Palette) -> Revision {
  claim result.before == @sprite and result.sprite.palette == palette
  claim has_layout_of(result.sprite, @sprite)

  Revision { before: copy @sprite, sprite: @sprite.converted_to(palette), step: :recolored }
}
