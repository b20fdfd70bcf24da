import icons { Icon }
import widgets/menus
import ./png { Scale }
import ./studio

const scales: List<Scale> = [1, 2, 4, 8]

pub fn download(scale: Scale) {
  name = if scale == 1 { "sprite.png" } else { "sprite-{scale}x.png" }
  Files.download(Files.from_bytes(name, "image/png", png.encode(studio.current.sprite, scale)))
}

pub view SaveMenu() {
  <menus.Menu class="primary" aria-label="Save PNG">
    view label() { <Icon name={icons.download}/> <span>"Save PNG"</span> }
    for scale in scales {
      side = studio.current.sprite.size * scale
      <menus.MenuItem on.click={download(scale)}>
        if scale == 1 { "Real size, {side} × {side}" } else { "{scale} times, {side} × {side}" }
      </menus.MenuItem>
    }
  </menus.Menu>
}
