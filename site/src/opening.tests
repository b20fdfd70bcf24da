import random
import ./color { Color }
import ./grid { Grid, square }
import ./helpers { sprite_of }
import ./palette { Palette }
import ./png { Scale, chunk, encode }
import ./png_helpers { channels_of, png_of }
import ./sprite { Pixel, Role }

fn scattered(size: Grid, palette: Palette, seed: Int) -> Sprite {
  var sprite = Sprite(size, palette), rng = random.new(seed)
  for point in sprite.points() {
    sprite.set(point, Pixel { ink: rng.below(palette.ink_count()), role: Role.all[rng.below(3)] })
  }

  sprite
}

test "a saved sprite opens as exactly that sprite" (
  size: Grid,
  palette: Palette,
  seed: u8,
  scale: Scale,
) {
  set_time_limit(2m)
  sprite = scattered(size, palette, seed)
  expect read(encode(sprite, scale)) == :saved_here(sprite)
}

test "so does the largest, with 35 colors that are all the same, and so does a blank one" {
  set_time_limit(2m)
  palette = Palette { colors: List.filled(35, Color { red: 0, green: 0, blue: 0 }) }
  sprite = each(scattered(square(64), palette, 1), Sprite(square(16), palette))
  expect read(encode(sprite, each(1, 2, 4, 8))) == :saved_here(sprite)
}

// Another program's file of these pixels, which has kept the chunk of a saved one.
fn rewritten(saved: [u8], pixels: [List<List<Int>>]) -> List<u8> {
  kept = png_reader.find_chunk(saved, "tiDy") else panic("a saved file has the chunk")
  png_of(pixels, extras: chunk("tiDy", kept))
}

fn pixels_of(file: [u8]) -> List<List<List<Int>>> {
  channels_of(png_reader.decode(file)).map(row => row.map(pixel => pixel.map(it => it / 257)))
}

test "a file that was only stored another way is still the sprite, until any pixel is changed" {
  sprite = sprite_of("#3\n.5")
  saved = encode(sprite, 2)
  var pixels = pixels_of(saved)
  expect read(rewritten(saved, pixels)) == :saved_here(sprite)

  pixels[each(0..4)][each(0..4)][3] ^= 1
  file = rewritten(saved, pixels)
  expect read(file) == :other(png_reader.decode(file))
}

test "a file that was enlarged or cropped since it was saved opens like any other" {
  sprite = sprite_of("#3\n.5")
  saved = encode(sprite, 1)
  expect read(rewritten(saved, pixels_of(encode(sprite, 2)))) is :other(_)
  expect read(rewritten(saved, pixels_of(saved)[..1])) is :other(_)
}

test "a chunk that makes no sense is ignored" (at: u8, byte: u8, is_cut: Bool) {
  sprite = sprite_of("#3\n.5")
  var body = sprite_chunk.pack(sprite, 1)
  if is_cut { body.truncate(at % body.size) } else { body[at % body.size] = byte }

  file = png_of(pixels_of(encode(sprite, 1)), extras: chunk("tiDy", body))
  match read(file) {
    :saved_here(found) => expect found.picture() == sprite.picture() and not is_cut
    :other(picture) => expect picture == sprite.picture()
  }
}
