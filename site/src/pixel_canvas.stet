import browser
import ./frame { Frame }
import ./picture { Picture, see_through }
import ./point { Point }

// Part of a picture, on a canvas that has one pixel for each of the picture's. CSS magnifies it.
pub view PixelCanvas(picture: Picture, frame: Frame, label: Str) {
  var canvas: HTMLCanvasElement? = none

  task repaint {
    restart on picture, frame, @canvas is none

    // A new size wipes the canvas, so this waits until it has been given that.
    await next_draw()
    if @canvas?.get_context("2d") is some(context) { paint(context, picture, frame) }
  }

  <canvas
    width={frame.width}
    height={frame.height}
    role="img"
    aria-label={label}
    on.mount={@canvas = element}
  ></canvas>
}

fn paint(context: CanvasRenderingContext2D, picture: Picture, frame: Frame) {
  var brush = see_through
  context.clear_rect(0, 0, frame.width, frame.height)
  for y in 0..frame.height {
    for x in 0..frame.width {
      pixel = picture.at(Point { x: frame.left + x, y: frame.top + y })
      if pixel == see_through { continue }
      if pixel != brush { context.fill_style = pixel.hex() }
      brush = pixel
      context.fill_rect(x, y, 1, 1)
    }
  }
}

// Lines between the pixels of a frame, for an <svg> whose units are pixels.
pub view GridLines(frame: Frame) {
  upright = List.filled_by(frame.width, i => "M{frame.left + i} {frame.top}v{frame.height}")
  level = List.filled_by(frame.height, i => "M{frame.left} {frame.top + i}h{frame.width}")

  <path class="grid-lines" d={(upright + level).join("")}/>
}

// A ring around each of these pixels, for the same kind of <svg>.
pub view CornerRings(corners: [Point]) {
  for i, corner in corners key i {
    <circle class="corner" cx={F64(corner.x) + 0.5} cy={F64(corner.y) + 0.5} r="1.3"/>
  }
}
