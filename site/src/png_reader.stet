// Reads any PNG. The browser's own decoder won't do, since it rounds the colors of pixels that are
// partly see-through, drops the low half of 16-bit ones, and shows what it can of a damaged file.
import crc
import gzip
import ./picture { Extent, Picture, Rgba, full, see_through, widen }
import ./png { signature }

pub type Refusal = not_png | damaged | too_large(width: Int, height: Int)

table Kind   | code: u8 | channels: Int | depths: List<u8> {
  gray       | 0        | 1             | [1, 2, 4, 8, 16]
  rgb        | 2        | 3             | [8, 16]
  indexed    | 3        | 1             | [1, 2, 4, 8]
  gray_alpha | 4        | 2             | [8, 16]
  rgb_alpha  | 6        | 4             | [8, 16]
}

// `depth` is how many bits each channel of a pixel has.
pub type Header { width: Extent, height: Extent, depth: Int, kind: Kind, is_interlaced: Bool }

data Chunk { name: [u8], body: [u8] }

// A chunk's size, name and checksum take four bytes each.
const chunk_overhead = 12

pub fn decode(file: [u8]) -> Picture {
  header = read_header(file)
  chunks = read_chunks(file)
  legend = read_legend(header, chunks)
  stream = chunks.filter(chunk => chunk.name == "IDAT").flat_map(chunk => chunk.body)
  pixels = read_pixels(header, legend, stream)
  Picture(header.width, header.height, point => pixels[point.y * header.width + point.x])
}

// The body of the first chunk that has this name.
pub fn find_chunk(file: [u8], name: Str) -> [u8]? { body_of(read_chunks(file), name) }

pub fn read_header(file: [u8]) -> Header {
  // The rest of the signature is there to show that a file's line endings have been changed.
  if not file.starts_with(signature[..4]) { fail Refusal.not_png }
  if not file.starts_with(signature) { fail Refusal.damaged }
  chunk = chunk_at(file, signature.size)
  if chunk.name != "IHDR" or chunk.body.size != 13 { fail Refusal.damaged }

  (width, height) = (number_at(chunk.body, 0), number_at(chunk.body, 4))
  [depth, code, 0, 0, interlace] = chunk.body[8..] else fail Refusal.damaged
  kind = Kind.all.first_where(kind => kind.code == code) else fail Refusal.damaged
  if width == 0 or height == 0 or not kind.depths.has(depth) or interlace > 1 {
    fail Refusal.damaged
  }

  Header {
    width: Extent.of(width) else fail Refusal.too_large(width, height),
    height: Extent.of(height) else fail Refusal.too_large(width, height),
    depth,
    kind,
    is_interlaced: interlace == 1,
  }
}

fn number_at(bytes: [u8], at: Int) -> Int { Int(bytes.be32(at) else fail Refusal.damaged) }

fn chunk_at(file: [u8], at: Int) -> Chunk {
  end = at + 8 + number_at(file, at)
  if number_at(file, end) != crc.crc32(0, file[at + 4..end]) { fail Refusal.damaged }
  Chunk { name: file[at + 4..at + 8], body: file[at + 8..end] }
}

// Those between the header and the end.
fn read_chunks(file: [u8]) -> List<Chunk> {
  var chunks = List<Chunk>(), at = header_size
  loop {
    chunk = chunk_at(file, at)
    if chunk.name == "IEND" { return chunks }

    // A capital letter says that the picture can't be read without this chunk.
    is_needed = chunk.name[0] is 'A'..='Z'
    if is_needed and chunk.name != "PLTE" and chunk.name != "IDAT" { fail Refusal.damaged }
    chunks.push(chunk)
    at += chunk_overhead + chunk.body.size
  }
}

// How much of a file `read_header` needs.
pub const header_size = signature.size + chunk_overhead + 13

fn body_of(chunks: [Chunk], name: Str) -> [u8]? {
  chunks.first_where(chunk => chunk.name == name)?.body
}

// What a pixel's numbers stand for. An indexed picture has `entries`, and one that's gray or full
// color may have one color that's `hidden`, which means see-through.
data Legend { entries: List<Rgba> = [], hidden: List<u16> = [] }

fn read_legend(header: Header, chunks: [Chunk]) -> Legend {
  opacities = body_of(chunks, "tRNS") else []
  match header.kind {
    :indexed => {
      colors = body_of(chunks, "PLTE") else fail Refusal.damaged
      if colors.size % 3 != 0 { fail Refusal.damaged }
      Legend {
        entries: List.filled_by(colors.size / 3, at => {
          (red, green, blue) = (colors[3 * at], colors[3 * at + 1], colors[3 * at + 2])
          Rgba(widen(red), widen(green), widen(blue), widen(opacities.get(at) else 255))
        }),
      }
    }
    :gray | :rgb if not opacities.is_empty() => {
      if opacities.size != 2 * header.kind.channels { fail Refusal.damaged }
      Legend {
        hidden: List.filled_by(header.kind.channels, at => {
          header.stretched(sample_at(opacities, at, 16) % (1 << header.depth))
        }),
      }
    }
    else => Legend {}
  }
}

// An interlaced picture comes in seven passes. Each has every so many pixels across and down.
data Pass { left: Int = 0, top: Int = 0, across: Int, down: Int }

const interlaced_passes: List<Pass> = [
  Pass { across: 8, down: 8 },
  Pass { left: 4, across: 8, down: 8 },
  Pass { top: 4, across: 4, down: 8 },
  Pass { left: 2, across: 4, down: 4 },
  Pass { top: 2, across: 2, down: 4 },
  Pass { left: 1, across: 2, down: 2 },
  Pass { top: 1, across: 1, down: 2 },
]

// A pass that would start outside a small picture is left out of the file.
fn Header.passes(self) -> List<Pass> {
  if not @is_interlaced { return [Pass { across: 1, down: 1 }] }
  interlaced_passes.filter(pass => pass.left < @width and pass.top < @height)
}

fn Header.columns(self, pass: Pass) -> Int { (@width - pass.left).ceil_div(pass.across) }

fn Header.rows(self, pass: Pass) -> Int { (@height - pass.top).ceil_div(pass.down) }

fn Header.bytes_for(self, pixels: Int) -> Int { (pixels * @kind.channels * @depth).ceil_div(8) }

// All of the pixels, row by row.
fn read_pixels(header: Header, legend: Legend, stream: [u8]) -> List<Rgba> {
  // Each row has a byte that names its filter, and then its pixels.
  passes = header.passes()
  size = passes.sum(pass => header.rows(pass) * (1 + header.bytes_for(header.columns(pass))))
  bytes = gzip.decompress(
    stream,
    max_output: size,
    format: :zlib,
    allow_trailing_data: true,
  ) catch _ {
    fail Refusal.damaged
  }

  if bytes.size != size { fail Refusal.damaged }

  var pixels = List.filled(header.width * header.height, see_through), at = 0
  for pass in passes {
    var row = List.filled(header.bytes_for(header.columns(pass)), u8(0))
    for down in 0..header.rows(pass) {
      row = unfiltered(bytes[at], bytes[at + 1..][..row.size], row, header.bytes_for(1))
      at += 1 + row.size
      first = (pass.top + down * pass.down) * header.width + pass.left
      for x in 0..header.columns(pass) {
        pixels[first + x * pass.across] = pixel_at(header, legend, row, x)
      }
    }
  }

  pixels
}

// A filter stores each byte as its difference from a guess, which is made from the same byte of the
// pixels to the left and above. `stride` is how many bytes back the pixel to the left is.
fn unfiltered(filter: u8, stored: [u8], row_above: [u8], stride: Int) -> List<u8> {
  var row = List<u8>()
  for at, difference in stored {
    above = Int(row_above[at])
    left = if at < stride { 0 } else { Int(row[at - stride]) }
    guess = match filter {
      0 => 0
      1 => left
      2 => above
      3 => (left + above) / 2
      4 => paeth_guess(left, above, if at < stride { 0 } else { Int(row_above[at - stride]) })
      else => fail Refusal.damaged
    }

    row.push(u8.wrap(guess + difference))
  }

  row
}

// Whichever neighbor is closest to what an even slope through all three would give.
fn paeth_guess(left: Int, above: Int, corner: Int) -> Int {
  ideal = left + above - corner
  closer = if (ideal - left).abs() <= (ideal - above).abs() { left } else { above }
  if (ideal - closer).abs() <= (ideal - corner).abs() { closer } else { corner }
}

fn pixel_at(header: Header, legend: Legend, row: [u8], x: Int) -> Rgba {
  if header.kind == :indexed {
    return legend.entries.get(sample_at(row, x, header.depth)) else fail Refusal.damaged
  }

  count = header.kind.channels
  samples =
    List.filled_by(count, i => header.stretched(sample_at(row, x * count + i, header.depth)))
  if samples == legend.hidden { return see_through }
  match samples {
    [gray] => Rgba(gray, gray, gray, full)
    [gray, alpha] => Rgba(gray, gray, gray, alpha)
    [red, green, blue] => Rgba(red, green, blue, full)
    [red, green, blue, alpha] => Rgba(red, green, blue, alpha)
    else => panic("a pixel has one to four channels")
  }
}

// Samples that are narrower than a byte are packed from its high end.
fn sample_at(row: [u8], at: Int, depth: Int) -> Int {
  if depth == 16 { return Int(row[2 * at]) * 256 + row[2 * at + 1] }
  bit = at * depth
  (Int(row[bit / 8]) >> (8 - depth - bit % 8)) % (1 << depth)
}

// The highest sample of each depth divides `full`, so this is exact.
fn Header.stretched(self, sample: Int) -> u16 { u16(sample * (full / ((1 << @depth) - 1))) }
