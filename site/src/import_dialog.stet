// The dialog that asks which colors another program's picture should have, and which are lines.
import widgets/dialog
import ./changes { changed_pixels }
import ./color { Color }
import ./conversion { as_paint, needs_own_colors, own_palette, solid_colors, with_lines }
import ./frame { Frame }
import ./palette { max_colors }
import ./picture { Picture, Rgba, full, rgba_of }
import ./pixel_canvas { PixelCanvas }
import ./revision { Revision }
import ./sprite { Sprite }
import ./studio
import ./swatches { Chip }

table Source | title: Str {
  in_use     | "My palette"
  own        | "Its own colors"
}

pub view ImportDialog(name: Str, picture: Picture, on.close) {
  var source = if needs_own_colors(picture, studio.palette) { Source.own } else { :in_use }

  // It's none until a box is changed, and just the darkest color is ticked until then.
  var ticked: List<Color>? = none

  live own = own_palette(picture)
  live paint =
    as_paint(picture, if @source == :own and @own is some(own) { own } else { studio.palette })
  live colors = solid_colors(@paint.picture())
  live lines: List<Color> = @ticked else @colors[..min(@colors.size, 1)]
  live sprite = with_lines(@paint, @lines)
  live differing = changed_pixels(picture, @sprite).size

  fn choose(choice: Source) {
    @source = choice
    @ticked = none
  }

  fn tick(color: Color, is_line: Bool) {
    others = @lines.filter(other => other != color)
    @ticked = if is_line { others + [color] } else { others }
  }

  fn open() {
    studio.replace_sprite(Revision.from_file(picture, @sprite))
    on.close()
  }

  <dialog.Dialog class="import" aria-label="Open {name}" on.close={on.close()}>
    <form on.submit={open()}>
      <div class="choices">
        <h2>"Open {name}"</h2>
        <div class="previews">
          <Preview title="Result, {picture.width} × {picture.height}" picture={@sprite.picture()}/>
          <Preview title="Its lines, in black" picture={lines_of(@sprite)}/>
        </div>
        <p role="status">
          if @differing == 0 { "No pixels" } else { {@differing.with_noun("pixel", "pixels")} }
          " will differ from the file in color or opacity."
        </p>
        <fieldset>
          <legend>"Colors"</legend>
          for choice in Source.all {
            if choice == :own and @own is none { continue }
            <label>
              <input
                type="radio"
                name="colors"
                checked={@source == choice}
                autofocus={@source == choice}
                on.change={choose(choice)}
              />
              {choice.title}
            </label>
          }
          if @own is none {
            <small class="muted">
              "A picture can keep its colors only if it has 1 to {max_colors}."
            </small>
          }
        </fieldset>
        <fieldset class="line-colors">
          <legend>"Lines"</legend>
          <small class="muted">
            if @colors.is_empty() {
              "The picture is all clear."
            } else {
              "Tick the colors of its outlines. Fill and Shade stop at those."
            }
          </small>
          for color in @colors key color.hex() {
            <label>
              <input type="checkbox" checked={@lines.has(color)} on.change={tick(color, checked)}/>
              <Chip color={color}/>
              {color.hex()}
            </label>
          }
        </fieldset>
      </div>
      <footer>
        <button type="button" on.click={on.close()}>"Cancel"</button>
        <button class="primary">"Open"</button>
      </footer>
    </form>
  </dialog.Dialog>
}

// The lines in black, over a ghost of the rest.
fn lines_of(sprite: Sprite) -> Picture {
  Picture(sprite.size.width, sprite.size.height, point => {
    if sprite.is_line(point) { return Rgba(0, 0, 0, full) }
    pixel = rgba_of(sprite.color_at(point))
    Rgba(pixel.red, pixel.green, pixel.blue, pixel.alpha / 5)
  })
}

view Preview(title: Str, picture: Picture) {
  <figure>
    <div class="magnified paper" style.--across={picture.width} style.--down={picture.height}>
      <PixelCanvas
        picture={picture}
        frame={Frame { left: 0, top: 0, width: picture.width, height: picture.height }}
        label={title}
      />
    </div>
    <figcaption>{title}</figcaption>
  </figure>
}
