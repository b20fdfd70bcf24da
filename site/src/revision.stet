// One state of the work: the sprite, and what to compare it with. Undo goes back one revision.
import ./cleaned { Cleaned }
import ./palette { Ink, clear }
import ./pen
import ./point { Point }
import ./shade { Shading, shade }
import ./shapes
import ./soften { Scene, soften }
import ./sprite { Sprite }
import ./stroke { Stroke }

pub type Step =
  | opened
  | tidied(Cleaned)
  | untidied
  | drew
  | erased
  | filled
  | shaded
  | softened
  | recolored

// After a tidied line, `before` has that line as it was drawn. Otherwise it's the earlier sprite.
pub data Revision { before: Sprite, sprite: Sprite, step: Step } where before.size == sprite.size

pub fn Revision.new(sprite: Sprite) -> Revision {
  Revision { before: sprite, sprite, step: :opened }
}

pub fn Revision.with_tidy_line(self, stroke: Stroke, ink: Ink) -> Revision {
  var before = copy @sprite, sprite = copy @sprite
  pen.draw_plain(edit before, stroke, ink)
  cleaned = pen.draw_tidy(edit sprite, stroke, ink)
  Revision { before, sprite, step: :tidied(cleaned) }
}

pub fn Revision.with_plain_line(self, stroke: Stroke, ink: Ink) -> Revision {
  var sprite = copy @sprite
  pen.draw_plain(edit sprite, stroke, ink)
  Revision { before: copy @sprite, sprite, step: if ink == clear { :erased } else { :drew } }
}

pub fn Revision.with_fill(self, start: Point, ink: Ink) -> Revision {
  var sprite = copy @sprite
  shapes.fill(edit sprite, start, ink)
  Revision { before: copy @sprite, sprite, step: :filled }
}

pub fn Revision.with_shading(self, start: Point, base: Ink, shading: Shading) -> Revision {
  var sprite = copy @sprite
  shade(edit sprite, start, base, shading)
  Revision { before: copy @sprite, sprite, step: :shaded }
}

pub fn Revision.with_soft_line(self, start: Point, scene: Scene) -> Revision {
  var sprite = copy @sprite
  soften(edit sprite, start, scene)
  Revision { before: copy @sprite, sprite, step: :softened }
}
