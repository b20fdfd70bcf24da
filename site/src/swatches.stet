// The palette's panel.
import icons { Icon }
import widgets/menus
import ./color { Color }
import ./palette { Preset, clear, max_colors }
import ./picker { Purpose }
import ./studio

pub view Swatches() {
  <section aria-label="Palette">
    <header>
      <h2>"Palette"</h2>
      <PresetMenu/>
    </header>
    <div class="swatches">
      for ink in 0..studio.palette.ink_count() {
        swatch = studio.palette.color(ink)
        <button
          class="plain"
          aria-label={swatch?.hex() else "Clear"}
          aria-pressed={studio.ink == ink}
          on.click={studio.choose_ink(ink)}
        >
          <Chip color={swatch}/>
        </button>
      }
    </div>
    <ColorButtons/>
  </section>
}

view PresetMenu() {
  live in_use = Preset.all.first_where(preset => preset.palette() == studio.palette)

  <menus.Menu class="ghost small" id="presets">
    view label() {
      {@in_use?.title else "Your own"} <Icon name={icons.chevron_down}/>
    }
    for preset in Preset.all {
      <menus.RadioItem checked={@in_use == preset} on.click={studio.use_preset(preset)}>
        "{preset.title}, {preset.palette().colors.size} colors"
      </menus.RadioItem>
    }
  </menus.Menu>
}

// Each button is the label of a color field, so a press opens the browser's own picker.
view ColorButtons() {
  <div class="color-buttons">
    <label class="button small">
      <Icon name={icons.sliders_horizontal}/>
      "Edit color"
      <ColorField purpose={:editing} is_disabled={studio.ink == clear}/>
    </label>
    <label class="button small">
      <Icon name={icons.plus}/>
      "Add color"
      <ColorField purpose={:adding} is_disabled={studio.palette.colors.size == max_colors}/>
    </label>
  </div>
}

// If a click closes the picker, `change` comes after that click, when the field may already show
// another color. So the color is taken from `input`.
view ColorField(purpose: Purpose, is_disabled: Bool) {
  <input
    type="color"
    value={picker.shown_color.hex()}
    disabled={is_disabled}
    on.input={picker.move_to(purpose, color.parse(value) else return)}
    on.change={picker.finish_pick()}
  />
}

// A square of one color, or of bare paper for clear.
pub view Chip(color: Color?) {
  if color is some(solid) {
    <span class="chip" style.background-color="rgb({solid.red} {solid.green} {solid.blue})"></span>
  } else {
    <span class="chip paper"></span>
  }
}
