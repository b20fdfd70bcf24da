// A saved PNG carries the sprite itself, in a chunk that other programs ignore. Its picture alone
// can't say which pixels are lines, or how far it was enlarged.
//
// The chunk has a byte each for the scale, the width, the height and the number of colors. Then it
// has three for each color, and one for each pixel, row by row.
import ./color { Color }
import ./grid { Grid, Side }
import ./palette { Palette, max_colors }
import ./picture { Picture, is_enlarged }
import ./png { Scale }
import ./point { Point }
import ./sprite { Pixel, Role, Sprite }

// By the case of its letters, it's optional, private and safe for other programs to copy. Another
// layout would need another name, since saved files last.
pub const name = "tiDy"

const colors_start = 4

spec fn holds(bytes: [u8], sprite: Sprite, scale: Scale) -> Bool {
  (size, colors) = (sprite.size, sprite.palette.colors)
  pixels_start = colors_start + 3 * colors.size
  bytes.size == pixels_start + size.width * size.height
    and bytes[0] == scale
    and bytes[1] == size.width
    and bytes[2] == size.height
    and bytes[3] == colors.size
    and (every i, color in colors { color_at(bytes, i) == color })
    and every i in 0..size.width * size.height {
      pixel_of(bytes[pixels_start + i]) == sprite.at(Point { x: i % size.width, y: i / size.width })
    }
}

pub fn pack(sprite: Sprite, scale: Scale) -> List<u8> {
  claim holds(result, sprite, scale)

  (size, colors) = (sprite.size, sprite.palette.colors)
  var bytes: List<u8> = [u8(scale), u8(size.width), u8(size.height), u8(colors.size)]
  for color in colors { bytes.extend([color.red, color.green, color.blue]) }

  bytes + List.filled_by(size.width * size.height, i => {
    byte_of(sprite.at(Point { x: i % size.width, y: i / size.width }))
  })
}

const roles = [Role.paint, :line, :soft]

fn byte_of(pixel: Pixel) -> u8 { u8(3 * pixel.ink + Int(pixel.role)) }

fn pixel_of(byte: u8) -> Pixel { Pixel { ink: byte / 3, role: roles[byte % 3] } }

fn color_at(bytes: [u8], index: Int) -> Color {
  at = colors_start + 3 * index
  Color { red: bytes[at], green: bytes[at + 1], blue: bytes[at + 2] }
}

fn unpack(bytes: [u8]) -> (Sprite, Scale)? {
  [scale, width, height, count, ..] = bytes else return none
  size = Grid { width: try Side.of(width), height: try Side.of(height) }
  pixels_start = colors_start + 3 * Int(count)
  if count == 0 or count > max_colors or bytes.size != pixels_start + size.width * size.height {
    return none
  }

  palette = Palette { colors: List.filled_by(count, i => color_at(bytes, i)) }
  pixels = bytes[pixels_start..].map(pixel_of)
  if not pixels.all(pixel => palette.has(pixel.ink)) { return none }
  sprite = Sprite.painted(size, palette, point => pixels[point.y * size.width + point.x])
  (sprite, try Scale.of(scale))
}

// The sprite in a file's chunk, unless the file's picture is no longer the one that it was saved
// as.
pub fn sprite_in(chunk: [u8], picture: Picture) -> Sprite? {
  claim if result is some(sprite) {
    any scale: Scale { is_enlarged(picture, sprite.picture(), scale) }
  }

  (sprite, scale) = try unpack(chunk)
  if picture.check_enlarged(sprite.picture(), scale) { sprite } else { none }
}

// Given a file whose picture and chunk are read as they were written, it's the very same sprite.
pub proof fn comes_back(sprite: Sprite, scale: Scale, picture: Picture) {
  require is_enlarged(picture, sprite.picture(), scale)
  claim sprite_in(pack(sprite, scale), picture) == sprite

  unpacks(pack(sprite, scale), sprite, scale)
}

proof fn unpacks(bytes: [u8], sprite: Sprite, scale: Scale) {
  require holds(bytes, sprite, scale)
  claim unpack(bytes) == (sprite, scale)
}
