// The work in progress, its history, and the line that's being drawn.
import storage
import extra/undo
import widgets/toasts
import ./color { Color }
import ./mirror { Mirror }
import ./palette { Ink, Palette, Preset, clear }
import ./pen_color { PenColor }
import ./point { Point }
import ./revision { Revision }
import ./sample
import ./shade { Refusal, Shading }
import ./shapes { line_near }
import ./soften { Scene }
import ./stroke { Stroke }
import ./tools { Tool }

pub const undo_steps = 200

// What Undo goes back to: a revision, and the pen's color as it was when that was left.
data Snapshot { revision: Revision, pen_color: PenColor }

live saved = storage.slot("sprite", sample.blank_sheet().sprite, on.outside_change: adopt_saved())

pub var current = @saved.found.map(sprite => Revision(sprite)) else sample.cherries
var history = undo.History<Snapshot>.new(max_steps: undo_steps)
pub var tool = Tool.pen
pub var mirror = Mirror.off
pub var shading = Shading {}
pub var scene = Scene.light
pub var stroke: Stroke? = none
var pen_color = PenColor(1)

pub live palette = @current.sprite.palette
pub live ink = @pen_color.ink
pub live can_undo = @history.can_undo()
pub live can_redo = @history.can_redo()
pub live is_first_visit = @saved.found is none
live stroke_ink: Ink = if @tool == :eraser { clear } else { @ink }

// The sprite, with the line that's being drawn on top of it.
pub live shown = match @stroke {
  some(stroke) => @current.with_plain_line(stroke, @stroke_ink, mirror: @mirror).sprite
  none => @current.sprite
}

pub fn choose_tool(tool: Tool) {
  cancel_stroke()
  @tool = tool
}

pub fn switch_mirror() {
  cancel_stroke()
  @mirror = if @mirror == :on { :off } else { :on }
}

pub fn choose_ink(ink: Ink) {
  @pen_color = @pen_color.after_choice(ink)
  put_down_eraser()
}

// Someone who has just taken a color wants to draw with it.
fn put_down_eraser() {
  if @tool == :eraser { choose_tool(:pen) }
}

pub fn set_shading(shading: Shading) { @shading = shading }

pub fn set_scene(scene: Scene) { @scene = scene }

// Uses the current tool at this pixel.
pub fn press(point: Point) {
  match @tool {
    :pen | :pencil | :eraser => @stroke = Stroke(point)
    :shade => shade_at(point)
    :soften => soften_at(point)
    :fill => commit(@current.with_fill(point, @ink))
    :eyedropper => {
      choose_ink(@current.sprite.at(point).ink)
      choose_tool(:pen)
    }
  }
}

fn shade_at(point: Point) {
  commit(@current.with_shading(point, @ink, @shading) catch refusal {
    toasts.show(explanation(refusal))
    return
  })
}

table explanation(refusal: Refusal) -> Str {
  :on_line      => "That's a line. Click inside a shape to shade it."
  :not_enclosed => "That area is open to the edge. Close any gap in its outline first."
  :no_color     => "Pick a color to shade with first."
}

fn soften_at(point: Point) {
  start = line_near(@current.sprite, point) else {
    toasts.show("There's no line there. Click on one to soften it.")
    return
  }

  next = @current.with_soft_line(start, @scene)
  if next.sprite == @current.sprite {
    toasts.show("That line has no hard steps left that this palette can soften.")
  }

  commit(next)
}

pub fn extend_stroke(point: Point) {
  if edit @stroke is some(stroke) { stroke.extend_to(point) }
}

pub fn pin_corner() {
  if @tool != :pen { return }
  if edit @stroke is some(stroke) { stroke.pin() }
}

pub fn finish_stroke() {
  drawn = @stroke.take() else return
  if @tool == :pen {
    commit(@current.with_tidy_line(drawn, @stroke_ink, mirror: @mirror))
  } else {
    commit(@current.with_plain_line(drawn, @stroke_ink, mirror: @mirror))
  }
}

pub fn cancel_stroke() { @stroke = none }

pub fn use_preset(preset: Preset) { commit(@current.converted_to(preset.palette())) }

// Changes the chosen color, in the palette and so in every pixel that has it.
pub fn edit_color(color: Color) {
  if @ink == clear { return }
  var colors = @palette.colors
  colors[@ink - 1] = color
  commit(@current.with_colors(Palette { colors }), gives_ink: @ink)
}

pub fn add_color(color: Color) {
  colors = @palette.colors + [color]
  commit(@current.with_colors(Palette { colors }), gives_ink: colors.size)
  put_down_eraser()
}

// New and Open PNG are steps that can be undone.
pub fn replace_sprite(revision: Revision) {
  commit(revision)
  choose_tool(:pen)
}

pub fn keep_as_drawn() {
  if @current.untidied() is some(next) { commit(next) }
}

// A step that changes nothing isn't worth an Undo. But a line that was tidied into no change is,
// since it still has to be compared, and may be kept as drawn. So is opening a file.
fn commit(take next: Revision, gives_ink: Ink? = none) {
  cancel_stroke()
  is_same = next.sprite == @current.sprite and next.before == @current.sprite
  if is_same and next.step is not :opened_png(_) { return }
  advance_to(next, gives_ink: gives_ink)
  @saved.set(@current.sprite)
}

// A step that edits or adds a color says which ink it gives the pen.
fn advance_to(take next: Revision, gives_ink: Ink? = none) {
  @history.record(present())
  @pen_color = match gives_ink {
    some(ink) => PenColor(ink)
    none => @pen_color.after_step(@palette, next.sprite.palette)
  }

  @current = next
}

fn present() -> Snapshot { Snapshot { revision: @current, pen_color: @pen_color } }

pub fn step_back() {
  cancel_stroke()
  var earlier = present()
  if not @history.undo(edit earlier) { return }
  @pen_color = @pen_color.after_undo(@palette, earlier.revision.sprite.palette, earlier.pen_color)
  restore(earlier.revision)
}

pub fn step_forward() {
  cancel_stroke()
  var later = present()
  if not @history.redo(edit later) { return }
  @pen_color = @pen_color.after_redo(@palette, later.revision.sprite.palette, later.pen_color)
  restore(later.revision)
}

fn restore(revision: Revision) {
  @current = revision
  @saved.set(@current.sprite)
}

// Another tab has drawn. That's a step here too, so Undo takes back just that, and loses nothing.
fn adopt_saved() {
  sprite = @saved.found else return
  cancel_stroke()
  if sprite != @current.sprite { advance_to(Revision(sprite)) }
}
