// The work in progress, its history, and the line that's being drawn.
import extra/undo
import ./palette { Ink, Preset, clear }
import ./point { Point }
import ./revision { Revision }
import ./sprite { Sprite }
import ./stroke { Stroke }
import ./tools { Tool }

pub var current = Revision(Sprite(48, Preset.orchard.palette()))
pub var history = undo.History<Revision>.new(max_steps: 200)
pub var tool = Tool.pen
pub var stroke: Stroke? = none
var chosen_ink: Ink = 1

// Undo can bring back a palette that lacks the chosen ink.
pub live ink: Ink = if @current.sprite.palette.has(@chosen_ink) { @chosen_ink } else { 1 }
live stroke_ink: Ink = if @tool == :eraser { clear } else { @ink }

// The sprite, with the line that's being drawn on top of it.
pub live shown = match @stroke {
  some(stroke) => @current.with_plain_line(stroke, @stroke_ink).sprite
  none => @current.sprite
}

pub fn choose_tool(tool: Tool) {
  cancel_stroke()
  @tool = tool
}

pub fn choose_ink(ink: Ink) {
  @chosen_ink = ink
  if @tool == :eraser { choose_tool(:pen) }
}

// Uses the current tool at this pixel.
pub fn press(point: Point) {
  match @tool {
    :pen | :pencil | :eraser => @stroke = Stroke(point)
    :fill => commit(@current.with_fill(point, @ink))
    :picker => {
      choose_ink(@current.sprite.at(point).ink)
      choose_tool(:pen)
    }
  }
}

pub fn extend_stroke(point: Point) {
  if edit @stroke is some(stroke) { stroke.extend_to(point) }
}

pub fn finish_stroke() {
  drawn = @stroke.take() else return
  if @tool == :pen {
    commit(@current.with_tidy_line(drawn, @stroke_ink))
  } else {
    commit(@current.with_plain_line(drawn, @stroke_ink))
  }
}

pub fn cancel_stroke() { @stroke = none }

// Swaps the line that was just tidied for the one that the hand drew.
pub fn keep_as_drawn() {
  if @current.step is :tidied(_) {
    commit(Revision { before: @current.sprite, sprite: @current.before, step: :untidied })
  }
}

// A step that changes nothing isn't worth an Undo.
fn commit(take next: Revision) {
  cancel_stroke()
  if next.sprite != @current.sprite { @history.record(replace(edit @current, next)) }
}

pub fn step_back() {
  cancel_stroke()
  @history.undo(edit @current)
}

pub fn step_forward() {
  cancel_stroke()
  @history.redo(edit @current)
}
