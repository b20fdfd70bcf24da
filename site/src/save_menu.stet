import icons { Icon }
import widgets/menus
import ./png { Scale }
import ./studio

const scales: List<Scale> = [1, 2, 4, 8]

pub fn download(scale: Scale) {
  name = if scale == 1 { "sprite.png" } else { "sprite-{scale}x.png" }
  Files.download(Files.from_bytes(name, "image/png", png.encode(studio.current.sprite, scale)))
}

pub view SaveMenu() {
  live grid = studio.current.sprite.size

  <menus.Menu class="primary" aria-label="Save PNG">
    view label() { <Icon name={icons.download}/> <span>"Save PNG"</span> }
    for scale in scales {
      size = "{@grid.width * scale} × {@grid.height * scale}"
      <menus.MenuItem on.click={download(scale)}>
        if scale == 1 { "Real size, {size}" } else { "{scale} times, {size}" }
      </menus.MenuItem>
    }
  </menus.Menu>
}
