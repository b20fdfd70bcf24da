// Writes a sprite as an indexed PNG. Such a file holds the palette, and for each pixel the number
// of one of its entries, so no other color can get into it.
import crc
import ./palette { Palette }
import ./point { Point }
import ./sprite { Sprite }
import ./sprite_chunk

// How many of the file's pixels there are across each of the sprite's.
pub type Scale = Int where 1 <= it <= 8

pub const signature: [u8] = [0x89, 'P', 'N', 'G', '\r', '\n', 0x1a, '\n']

// Eight bits to a pixel, indexed color, and the usual compression, filters and order.
const pixel_format: [u8] = [8, 3, 0, 0, 0]

pub fn encode(sprite: Sprite, scale: Scale) -> List<u8> {
  var header = List<u8>()
  header.put_be32(u32(sprite.size.width * scale))
  header.put_be32(u32(sprite.size.height * scale))
  header.extend(pixel_format)

  // Each row begins with a 0, which says that it isn't filtered.
  var scanlines = List<u8>()
  for row in index_rows(sprite, scale) {
    scanlines.push(0)
    scanlines.extend(row)
  }

  concat([
    signature,
    chunk("IHDR", header),
    chunk("PLTE", color_table(sprite.palette)),
    chunk("tRNS", [0]),  // The first entry, which is clear, has an opacity of 0.
    chunk("IDAT", zlib_stream(scanlines)),
    chunk(sprite_chunk.name, sprite_chunk.pack(sprite, scale)),
    chunk("IEND", []),
  ])
}

fn index_rows(sprite: Sprite, scale: Scale) -> List<List<u8>> {
  spec width = sprite.size.width * scale
  spec height = sprite.size.height * scale
  claim result.size == height and every row in result { row.size == width }
  claim every y in 0..height {
    every x in 0..width {
      result[y][x] == sprite.at(Point { x: x / scale, y: y / scale }).ink
    }
  }

  claim every row in result {
    every index in row { index < sprite.palette.ink_count() }
  }

  List.filled_by(sprite.size.height * scale, y => {
    List.filled_by(
      sprite.size.width * scale,
      x => u8(sprite.at(Point { x: x / scale, y: y / scale }).ink),
    )
  })
}

// Three bytes for each ink.
fn color_table(palette: Palette) -> List<u8> {
  claim result.size == 3 * palette.ink_count()
  claim every at, color in palette.colors {
    result[3 * at + 3] == color.red
      and result[3 * at + 4] == color.green
      and result[3 * at + 5] == color.blue
  }

  var bytes: List<u8> = [0, 0, 0]
  for color in palette.colors { bytes.extend([color.red, color.green, color.blue]) }

  bytes
}

pub fn chunk(name: Str, body: [u8]) -> List<u8> {
  var bytes = List<u8>()
  bytes.put_be32(u32(body.size))
  bytes.extend(name)
  bytes.extend(body)
  bytes.put_be32(crc.crc32(0, bytes[4..]))
  bytes
}

const largest_block = 0xffff

// Sprites are small, so the blocks are stored without compression.
fn zlib_stream(bytes: [u8]) -> List<u8> {
  var stream: List<u8> = [0x78, 0x01]
  for start in 0..bytes.size by largest_block {
    end = min(start + largest_block, bytes.size)
    stream.push(if end == bytes.size { 1 } else { 0 })
    stream.put_le16(u16(end - start))
    stream.put_le16(~u16(end - start))
    stream.extend(bytes[start..end])
  }

  stream.put_be32(adler32(bytes))
  stream
}

fn adler32(bytes: [u8]) -> u32 {
  var low: u32 = 1, high: u32 = 0
  for byte in bytes {
    low = (low + byte) % 65521
    high = (high + low) % 65521
  }

  (high << 16) | low
}
