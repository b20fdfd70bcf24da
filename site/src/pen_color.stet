// The rule for which color the pen has, while steps, Undo and Redo change the palette under it.
// Each of those goes `from` one palette `to` another, which is usually the same.
import ./color { Color }
import ./palette { Ink, Palette }

// It `is_chosen` if the person has chosen it since the latest step.
pub type PenColor { pub readonly ink: Ink, is_chosen: Bool = false }

// An ink that came with a step, such as an added color, and that Undo takes back with that step.
pub fn PenColor.new(ink: Ink) -> PenColor { PenColor { ink } }

// A click on the pen's own swatch isn't a new choice.
pub fn PenColor.after_choice(self, ink: Ink) -> PenColor {
  PenColor { ink, is_chosen: @is_chosen or ink != @ink }
}

// If the palette loses the pen's color, the pen takes the closest one.
pub fn PenColor.after_step(self, from: Palette, to: Palette) -> PenColor {
  lost = @lost_color(from, to) else return PenColor(@ink)
  PenColor(to.nearest(lost.tone()))
}

// The pen goes back to what it was `before` the step, unless its color has been chosen since, and
// the earlier palette has that in any swatch.
pub fn PenColor.after_undo(self, from: Palette, to: Palette, before: PenColor) -> PenColor {
  if not @is_chosen { return before }
  lost = @lost_color(from, to) else return self
  at = to.colors.find(lost) else return before
  PenColor { ink: at + 1, is_chosen: true }
}

// The pen keeps its color if its swatch does. Otherwise it's what it was when that step was
// `undone`.
pub fn PenColor.after_redo(self, from: Palette, to: Palette, undone: PenColor) -> PenColor {
  PenColor(if @lost_color(from, to) is none { @ink } else { undone.ink })
}

// The pen's color, if its swatch is gone or has another. Clear is never lost.
fn PenColor.lost_color(self, from: Palette, to: Palette) -> Color? {
  held = from.color(@ink)
  if to.has(@ink) and to.color(@ink) == held { none } else { held }
}
