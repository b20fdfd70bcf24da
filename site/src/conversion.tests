import ./grid { Side }
import ./helpers { hexes, text_of }
import ./palette { Preset }
import ./picture { Rgba }
import ./png_helpers { box_pixel }

// Its pixels are given as 0xrrggbbaa.
fn picture_of(width: Int, height: Int, pixel_at: pure fn(Int, Int) -> Int) -> Picture {
  Picture(width, height, point => {
    pixel = pixel_at(point.x, point.y)
    channels = [24, 16, 8, 0].map(shift => u16(((pixel >> shift) & 0xff) * 257))
    Rgba(channels[0], channels[1], channels[2], channels[3])
  })
}

fn row_of(pixels: [Int]) -> Picture { picture_of(pixels.size, 1, (x, _) => pixels[x]) }

fn box(scale: Int) -> Picture {
  picture_of(16 * scale, 24 * scale, (x, y) => box_pixel(x / scale, y / scale))
}

test "an enlarged picture is reduced only if it's too large, and only if every block is whole" {
  expect fitted(box(4)) == box(1) and fitted(box(3)) == box(1) and fitted(box(2)) == box(2)
  (x, y) = each((0, 0), (63, 95))
  spoiled =
    picture_of(64, 96, (a, b) => if (a, b) == (x, y) { 0xff } else { box_pixel(a / 4, b / 4) })
  expect fitted(spoiled) is none
}

test "the largest block is used, and what it leaves has to fit" {
  expect fitted(picture_of(128, 64, (_, _) => 0xff)) == row_of([0xff, 0xff])
  expect fitted(picture_of(65, 65, (_, _) => 0xff)) == row_of([0xff])
  expect fitted(picture_of(65, 1, (_, _) => 0xff)) is none
  expect fitted(picture_of(128, 2, (x, _) => x / 2))?.width == 64
  expect fitted(picture_of(130, 2, (x, _) => x / 2)) is none
  expect fitted(picture_of(2, 130, (_, y) => y / 2)) is none
}

test "a block may hide any colors, but may not vary in opacity" {
  expect fitted(picture_of(66, 66, (x, _) => x << 8)) == row_of([0])
  expect fitted(picture_of(66, 66, (x, _) => x % 2)) is none
}

type Block = Int where 2 <= it <= 5

test "a picture that's enlarged beyond a grid comes back as it was" (
  width: Side,
  height: Side,
  block: Block,
) {
  set_time_limit(2m)
  small = picture_of(width, height, (x, y) => (x << 24) + (y << 16) + 0xff)
  large = picture_of(width * block, height * block, (x, y) => {
    ((x / block) << 24) + ((y / block) << 16) + 0xff
  })

  expect fitted(large) == if max(width, height) * block > 64 { small } else { large }
}

test "a pixel that's less than half opaque is clear, and any other is solid" {
  picture = row_of([0xf0f0f07f, 0xf0f0f080, 0x1c1a1eff, 0xff000000])
  expect hexes(as_paint(picture, Preset.newsprint.palette()))
    == ["Clear", "#f7f2e6", "#1c1a1e", "Clear"]

  own = own_palette(picture) else panic("it has two colors")
  expect own.colors.map(color => color.hex()) == ["#1c1a1e", "#f0f0f0"]
  expect hexes(as_paint(picture, own)) == ["Clear", "#f0f0f0", "#1c1a1e", "Clear"]
}

test "a channel of 16 bits takes the nearest value of 8" {
  expect Rgba(128, 129, 0xff7e, 0x8000).solid()?.hex() == "#0001fe"
  expect Rgba(0xffff, 0xffff, 0xffff, 0x7fff).solid() is none
}

test "its own colors are offered just if there are 1 to 35" {
  expect own_palette(picture_of(6, 6, (x, y) => (x << 24) + (y << 16) + 0xff)) is none
  fewer = picture_of(6, 6, (x, y) => if x + y == 0 { 0 } else { (x << 24) + (y << 16) + 0xff })
  expect own_palette(fewer)?.colors.size == 35
  expect own_palette(row_of([0, 0xffffff7f])) is none
}

test "its own colors go from dark to light, as they look" {
  colors = solid_colors(row_of([0xffff00ff, 0x0000ffff, 0x00ff00ff, 0xff0000ff, 0x0000ffff]))
  expect colors.map(color => color.hex()) == ["#0000ff", "#ff0000", "#00ff00", "#ffff00"]
}

test "its own colors are needed just if they're offered and the palette lacks one" {
  newsprint = Preset.newsprint.palette()
  expect needs_own_colors(row_of([0x1c1a1eff, 0xf7f2e7ff]), newsprint)
  expect not needs_own_colors(row_of([0x1c1a1eff, 0xf7f2e680, 0xff00007f]), newsprint)
  expect not needs_own_colors(picture_of(36, 1, (x, _) => (x << 8) + 0xff), newsprint)
}

test "just the pixels of the ticked colors are lines" {
  sprite = as_paint(row_of([0xff, 0, 0xffffffff, 0x202020ff]), Preset.newsprint.palette())
  expect text_of(with_lines(sprite, [])) == "1.21"
  expect text_of(with_lines(sprite, sprite.palette.colors[..1])) == "#.2#"
  expect text_of(with_lines(sprite, sprite.palette.colors)) == "#.##"
}
