import codec
import ./color { Color }
import ./grid { Grid }
import ./helpers { sprite_of }
import ./palette { Preset }
import ./sprite { Pixel }

fn chunk_named(file: [u8], name: Str) -> List<u8> {
  at = file.find_bytes(name) else panic("there's no such chunk")
  file[at + 4..at + 4 + Int(file.be32(at - 4) else 0)]
}

// Joins the stored blocks of the file's one zlib stream.
fn scanlines_of(file: [u8]) -> List<u8> {
  stream = chunk_named(file, "IDAT")
  var bytes = List<u8>(), at = 2
  loop {
    size = Int(stream.le16(at + 1) else panic("the last block wasn't marked"))
    bytes.extend(stream[at + 5..at + 5 + size])
    if stream[at] == 1 { return bytes }
    at += 5 + size
  }
}

// These bytes were made with Python's struct and zlib.
test "a small sprite is written byte for byte as another encoder writes it" {
  expect codec.hex(encode(sprite_of("#3\n.5"), 1))
    == "89504e470d0a1a0a0000000d49484452000000020000000208030000004568fd1600000012504c544500"
      + "0000000000303030707070b0b0b0ffffff13c117050000000174524e530040e6d8660000001149444154"
      + "7801010600f9ff000103000005001c000a7ba33604"
      + "000000177469447901020205000000303030707070b0b0b0ffffff0409000f468137c5"
      + "0000000049454e44ae426082"
}

test "an enlarged sprite repeats each pixel, and blends none" {
  expect scanlines_of(encode(sprite_of("#3\n.5"), 2))
    == [0, 1, 1, 3, 3, 0, 1, 1, 3, 3, 0, 0, 0, 5, 5, 0, 0, 0, 5, 5]
}

test "the largest file is split into blocks, and loses nothing" {
  file = encode(sprite_of(("4".repeat(64) + "\n").repeat(64)), 8)
  expect chunk_named(file, "IHDR").be32(0) == 512
  scanlines = scanlines_of(file)
  expect scanlines.size == 512 * 513 and scanlines.count(byte => byte == 4) == 512 * 512
}

// This reads the file as a viewer would, through its own table of colors.
test "each pixel of the file has the sprite's color there, or is see-through" (
  size: Grid,
  scale: Scale,
  preset: Preset,
  inks: List<u8>,
) {
  var sprite = Sprite(size, preset.palette())
  for at, point in sprite.points() {
    ink = inks.get(at % (inks.size + 1)) else 0
    sprite.set(point, Pixel { ink: ink % sprite.palette.ink_count() })
  }

  file = encode(sprite, scale)
  (width, height) = (size.width * scale, size.height * scale)
  (colors, opacities) = (chunk_named(file, "PLTE"), chunk_named(file, "tRNS"))
  expect chunk_named(file, "IHDR").be32(0) == width and chunk_named(file, "IHDR").be32(4) == height
  scanlines = scanlines_of(file)
  expect scanlines.size == height * (width + 1)
  for y in 0..height {
    expect scanlines[y * (width + 1)] == 0
    for x in 0..width {
      index = Int(scanlines[y * (width + 1) + 1 + x])
      color = Color {
        red: colors[3 * index],
        green: colors[3 * index + 1],
        blue: colors[3 * index + 2],
      }

      expected = sprite.color_at(Point { x: x / scale, y: y / scale })
      opacity = opacities.get(index) else 255
      expect if expected is none { opacity == 0 } else { opacity == 255 and expected == color }
    }
  }
}

// Python's zlib gives this checksum for these rows. It's the only one here whose sums wrap round.
test "the largest file's blocks and checksum are ones that a viewer accepts" {
  stream = chunk_named(encode(sprite_of(("4".repeat(64) + "\n").repeat(64)), 8), "IDAT")
  expect stream.be32(stream.size - 4) == 0xe6b00f1
  expect stream[2..7] == [0, 0xff, 0xff, 0, 0]
}
