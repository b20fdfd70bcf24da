// The palette's panel.
import ./color { Color }
import ./studio

pub view Swatches() {
  live palette = studio.current.sprite.palette

  <section aria-label="Palette">
    <h2>"Palette"</h2>
    <div class="swatches">
      for ink in 0..@palette.ink_count() {
        color = @palette.color(ink)
        <button
          class="plain"
          aria-label={color?.hex() else "Clear"}
          aria-pressed={studio.ink == ink}
          on.click={studio.choose_ink(ink)}
        >
          <Chip color={color}/>
        </button>
      }
    </div>
  </section>
}

// A square of one color, or of bare paper for clear.
pub view Chip(color: Color?) {
  if color is some(solid) {
    <span class="chip" style.background-color="rgb({solid.red} {solid.green} {solid.blue})"></span>
  } else {
    <span class="chip paper"></span>
  }
}
