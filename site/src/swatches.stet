// The palette's panel.
import icons { Icon }
import widgets/menus
import ./color { Color }
import ./palette { Preset, max_colors }
import ./studio

live inks = studio.current.sprite.palette

pub view Swatches() {
  <section aria-label="Palette">
    <header>
      <h2>"Palette"</h2>
      <PresetMenu/>
    </header>
    <div class="swatches">
      for ink in 0..@inks.ink_count() {
        swatch = @inks.color(ink)
        <button
          class="plain"
          aria-label={swatch?.hex() else "Clear"}
          aria-pressed={studio.ink == ink}
          on.click={studio.choose_ink(ink)}
        >
          <Chip color={swatch}/>
        </button>
      }
    </div>
    <ColorButtons/>
  </section>
}

view PresetMenu() {
  live in_use = Preset.all.first_where(preset => preset.palette() == @inks)

  <menus.Menu class="ghost small" id="presets">
    view label() {
      {@in_use?.title else "Your own"} <Icon name={icons.chevron_down}/>
    }
    for preset in Preset.all {
      <menus.RadioItem checked={@in_use == preset} on.click={studio.use_preset(preset)}>
        "{preset.title}, {preset.palette().colors.size} colors"
      </menus.RadioItem>
    }
  </menus.Menu>
}

// Each button is the label of a color field, so a press opens the browser's own picker.
view ColorButtons() {
  live chosen = @inks.color(studio.ink)
  live hex = @chosen?.hex() else "#000000"

  <div class="color-buttons">
    <label class="button small">
      <Icon name={icons.sliders_horizontal}/>
      "Edit color"
      <input
        type="color"
        value={@hex}
        disabled={@chosen is none}
        on.change={studio.edit_color(color.parse(value) else return)}
      />
    </label>
    <label class="button small">
      <Icon name={icons.plus}/>
      "Add color"
      <input
        type="color"
        value={@hex}
        disabled={@inks.colors.size == max_colors}
        on.change={studio.add_color(color.parse(value) else return)}
      />
    </label>
  </div>
}

// A square of one color, or of bare paper for clear.
pub view Chip(color: Color?) {
  if color is some(solid) {
    <span class="chip" style.background-color="rgb({solid.red} {solid.green} {solid.blue})"></span>
  } else {
    <span class="chip paper"></span>
  }
}
