// The grid that's drawn on. It turns the pointer and the arrow keys into the studio's steps.
import ./frame { whole_grid }
import ./picker
import ./pixel_canvas { CornerRings, GridLines, PixelCanvas }
import ./point { Point }
import ./studio

// The pixel that the pointer is over, or that the arrow keys have reached.
var cursor: Point? = none

// The pointer that began the stroke. Others are ignored until it ends, as a resting palm should be.
var pointer: Int? = none

live size = studio.current.sprite.size

// A new sprite may be too small to have that pixel.
task forget_cursor {
  restart on @size

  @cursor = none
}

// A line that leaves the grid follows its edge, and so stays in one piece.
fn onto_grid(point: Point) -> Point {
  Point { x: point.x.clamp(0, @size.width - 1), y: point.y.clamp(0, @size.height - 1) }
}

fn pixel_under(event: PointerEvent) -> Point {
  Point {
    x: (event.x / event.width * F64(@size.width)).floor().to_int_clamped(0, @size.width - 1),
    y: (event.y / event.height * F64(@size.height)).floor().to_int_clamped(0, @size.height - 1),
  }
}

fn is_stray(event: PointerEvent) -> Bool { studio.stroke is not none and @pointer != event.id }

// The grid hears a press before the page does, so it finishes any pick itself. That can change the
// pen's color and the tool.
fn use_tool(point: Point) {
  picker.finish_pick()
  studio.press(point)
}

fn press(event: PointerEvent) {
  if event.button != 0 or is_stray(event) { return }
  @pointer = event.id
  @cursor = pixel_under(event)
  use_tool(pixel_under(event))
}

fn move_to(point: Point) {
  if @cursor == point { return }
  @cursor = point
  studio.extend_stroke(point)
}

fn release(event: PointerEvent) {
  if is_stray(event) { return }
  move_to(pixel_under(event))
  studio.finish_stroke()
}

fn press_key(event: KeyEvent) {
  if event.key == "Shift" and not event.repeat { studio.pin_corner() }
  is_pointer_drawing = studio.stroke is not none and @pointer is not none
  if is_pointer_drawing or event.ctrl or event.meta or event.alt { return }
  here = onto_grid(@cursor else Point { x: @size.width / 2, y: @size.height / 2 })
  match event.key {
    "ArrowLeft" => move_to(onto_grid(Point { ..here, x: here.x - 1 }))
    "ArrowRight" => move_to(onto_grid(Point { ..here, x: here.x + 1 }))
    "ArrowUp" => move_to(onto_grid(Point { ..here, y: here.y - 1 }))
    "ArrowDown" => move_to(onto_grid(Point { ..here, y: here.y + 1 }))
    " " | "Enter" => if not event.repeat { raise_or_lower(here) }
    else => return
  }

  event.prevent_default()
}

fn raise_or_lower(point: Point) {
  @pointer = none
  @cursor = point
  if studio.stroke is none { use_tool(point) } else { studio.finish_stroke() }
}

pub view Board() {
  <div class="easel">
    <div
      class="board paper"
      style.--across={@size.width}
      style.--down={@size.height}
      role="application"
      tabindex="0"
      aria-label="Drawing grid"
      aria-description="The arrow keys move, and Space lowers or lifts the pen."
      on.pointerdown={press(event)}
      on.pointermove={if not is_stray(event) { move_to(pixel_under(event)) }}
      on.pointerup={release(event)}
      on.pointercancel={if not is_stray(event) { studio.cancel_stroke() }}
      on.pointerleave={if studio.stroke is none { @cursor = none }}
      on.keydown={press_key(event)}
      on.blur={if @pointer is none { studio.finish_stroke() }}
    >
      <PixelCanvas picture={studio.shown.picture()} frame={whole_grid(@size)} label="Your sprite"/>
      <svg viewBox="0 0 {@size.width} {@size.height}" aria-hidden="true">
        <GridLines frame={whole_grid(@size)}/>
        if studio.mirror == :on {
          <line class="middle" x1="50%" y1="0" x2="50%" y2="100%"/>
        }
        if studio.stroke is some(stroke) {
          <CornerRings corners={stroke.pins.map(pin => stroke.points[pin])}/>
        }
        if @cursor is some(cursor) {
          <rect class="cursor" x={cursor.x} y={cursor.y} width="1" height="1"/>
        }
      </svg>
    </div>
  </div>
  <p class="hint">
    <span>
      {studio.tool.hint}
      if studio.is_first_visit {
        <span class="muted">" Draw right on the cherries, or press New for a blank sheet."</span>
      }
    </span>
    <span class="number muted">
      if @cursor is some(cursor) {
        "{cursor.x}, {cursor.y}"
      } else {
        "{@size.width} × {@size.height}"
      }
    </span>
  </p>
}
