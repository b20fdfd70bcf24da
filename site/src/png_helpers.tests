// Ways to write a PNG as another program would, and to read a picture back.
import gzip
import ./picture { Picture }
import ./png { chunk, signature }
import ./point { Point }

// `code` is the standard's color type. The rows take each of the five filters in turn.
pub data Format { code: u8 = 6, depth: u8 = 8, is_interlaced: Bool = false, first_filter: u8 = 0 }

// Which pass each pixel of an 8 by 8 tile is in, as the standard draws it.
const tile = [
  "16462646", "77777777", "56565656", "77777777", "36463646", "77777777", "56565656", "77777777",
]

// `samples` has the numbers of each pixel of each row. `extras` are chunks to go before them.
pub fn png_of(
  samples: [List<List<Int>>],
  format: Format = Format {},
  extras: [u8] = [],
) -> List<u8> {
  stride = max(samples[0][0].size * format.depth / 8, 1)
  var bytes = List<u8>(), filter = Int(format.first_filter)
  for pass in "1234567".bytes {
    var above = List<u8>()
    for y, pixels in samples {
      var numbers = List<Int>()
      for x, pixel in pixels {
        if pass == (if format.is_interlaced { tile[y % 8][x % 8] } else { '1' }) {
          numbers.extend(pixel)
        }
      }

      if numbers.is_empty() { continue }
      row = packed(numbers, format.depth)
      bytes.append(filtered(filter % 5, row, above, stride))
      (above, filter) = (row, filter + 1)
    }
  }

  file_of(header_of(samples[0].size, samples.size, format), bytes, extras: extras)
}

pub fn header_of(width: Int, height: Int, format: Format = Format {}) -> List<u8> {
  var header = List<u8>()
  header.put_be32(u32(width))
  header.put_be32(u32(height))
  header + [format.depth, format.code, 0, 0, if format.is_interlaced { 1 } else { 0 }]
}

// The rows are compressed, and split between two chunks.
pub fn file_of(header: [u8], rows: [u8], extras: [u8] = []) -> List<u8> {
  stream = gzip.compress(rows, format: :zlib)
  concat([
    signature,
    chunk("IHDR", header),
    extras,
    chunk("IDAT", stream[..stream.size / 2]),
    chunk("IDAT", stream[stream.size / 2..]),
    chunk("IEND", []),
  ])
}

fn packed(numbers: [Int], depth: Int) -> List<u8> {
  var bytes = List.filled((numbers.size * depth + 7) / 8, u8(0)), at = 0
  for number in numbers {
    for bit in reverse 0..depth {
      bytes[at / 8] |= u8(((number >> bit) & 1) << (7 - at % 8))
      at += 1
    }
  }

  bytes
}

fn filtered(filter: Int, row: [u8], above: [u8], stride: Int) -> List<u8> {
  [u8(filter)] + List.filled_by(row.size, at => {
    a = Int(row.get(at - stride) else 0)
    (b, c) = (Int(above.get(at) else 0), Int(above.get(at - stride) else 0))
    (pa, pb, pc) = ((b - c).abs(), (a - c).abs(), (a + b - 2 * c).abs())
    paeth = if pa <= pb and pa <= pc { a } else if pb <= pc { b } else { c }
    u8.wrap(Int(row[at]) - [0, a, b, (a + b) / 2, paeth][filter])
  })
}

// A file in full color, whose pixels are given as 0xrrggbbaa.
pub fn rgba_png(width: Int, height: Int, pixel_at: fn(Int, Int) -> Int) -> List<u8> {
  png_of(List.filled_by(height, y => List.filled_by(width, x => {
    pixel = pixel_at(x, y)
    [24, 16, 8, 0].map(shift => (pixel >> shift) & 0xff)
  })))
}

// A picture of 16 by 24 that has a box: an outline from (2, 2) to (13, 21), filled with blue.
pub fn box_pixel(x: Int, y: Int) -> Int {
  if 2 < x < 13 and 2 < y < 21 {
    0x3050c0ff
  } else if 2 <= x <= 13 and 2 <= y <= 21 {
    0x101010ff
  } else {
    0
  }
}

pub fn box_png(scale: Int = 1) -> List<u8> {
  rgba_png(16 * scale, 24 * scale, (x, y) => box_pixel(x / scale, y / scale))
}

// The red, green, blue and alpha of each pixel of each row.
pub fn channels_of(picture: Picture) -> List<List<List<Int>>> {
  List.filled_by(picture.height, y => List.filled_by(picture.width, x => {
    pixel = picture.at(Point { x, y })
    [pixel.red, pixel.green, pixel.blue, pixel.alpha].map(channel => Int(channel))
  }))
}
