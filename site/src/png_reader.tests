import random
import ./png { chunk }
import ./png_helpers { Format, box_png, channels_of, file_of, header_of, png_of, rgba_png }

type Small = Int where 1 <= it <= 19

// Each color type that isn't indexed, with its number of channels and a depth.
const formats: List<(u8, Int, u8)> = [
  (0, 1, 1), (0, 1, 2), (0, 1, 4), (0, 1, 8), (0, 1, 16),
  (2, 3, 8), (2, 3, 16), (4, 2, 8), (4, 2, 16), (6, 4, 8), (6, 4, 16),
]

fn noise(seed: Int, width: Int, height: Int, channels: Int, limit: Int) -> List<List<List<Int>>> {
  var rng = random.new(seed)
  List.filled_by(height, _ => {
    List.filled_by(width, _ => List.filled_by(channels, _ => rng.below(limit)))
  })
}

test "a gray or full-color picture is read as its numbers, at any depth, filter and interlacing" (
  seed: u8,
  width: Small,
  height: Small,
  is_interlaced: Bool,
) {
  for (code, channels, depth) in formats {
    highest = 2.pow(depth) - 1
    samples = noise(seed, width, height, channels, highest + 1)
    expected = samples.map(row => row.map(pixel => {
      alpha = if channels % 2 == 0 { pixel[channels - 1] } else { highest }
      color = if channels < 3 { List.filled(3, pixel[0]) } else { pixel[..3].map(it => it) }
      (color + [alpha]).map(number => if alpha == 0 { 0 } else { number * 65535 / highest })
    }))

    format = Format { code, depth, is_interlaced, first_filter: seed }
    expect channels_of(decode(png_of(samples, format: format))) == expected
  }
}

test "an indexed picture is read through its table, whose later entries are solid" (
  seed: u8,
  width: Small,
  height: Small,
  is_interlaced: Bool,
) {
  for depth in [u8(1), 2, 4, 8] {
    count = 2.pow(depth)
    colors = noise(seed, count, 1, 3, 256)[0]
    opacities = List.filled_by(count / 2, at => 255 - 2 * at)
    extras = chunk("PLTE", colors.flat_map(color => color.map(it => u8(it))))
      + chunk("tRNS", opacities.map(it => u8(it)))
    samples = noise(seed, width, height, 1, count)
    expected = samples.map(row => row.map(pixel => {
      (colors[pixel[0]] + [opacities.get(pixel[0]) else 255]).map(number => number * 257)
    }))

    format = Format { code: 3, depth, is_interlaced, first_filter: seed }
    expect channels_of(decode(png_of(samples, format: format, extras: extras))) == expected
  }
}

test "just the one color that a file calls see-through is" {
  gray = png_of([[[2], [3]]], format: Format { code: 0, depth: 2 }, extras: chunk("tRNS", [0, 2]))
  expect channels_of(decode(gray)) == [[[0, 0, 0, 0], [full, full, full, full]]]

  extras = chunk("tRNS", [1, 0, 0, 2, 0, 3])
  deep = png_of([[[256, 2, 3], [257, 2, 3]]], format: Format { code: 2, depth: 16 }, extras: extras)
  expect channels_of(decode(deep)) == [[[0, 0, 0, 0], [257, 2, 3, full]]]
}

test "a profile, a gamma, a suggested palette and bytes after the end change nothing" {
  extras = chunk("gAMA", [0, 0, 0x27, 0x10]) + chunk("iCCP", "any") + chunk("PLTE", [1, 2, 3])
  file = png_of([[[1, 2, 3, 4]]], extras: extras) + [9, 9]
  expect channels_of(decode(file)) == [[[257, 514, 771, 1028]]]
}

test "other files aren't PNGs" {
  expect decode(each("", "meow", "GIF89a", "PNG").bytes) fails :not_png
}

test "a file that's cut short anywhere, or has any byte changed, is damaged" {
  file = box_png()
  for at in 4..file.size {
    expect decode(file[..at]) fails :damaged
    var changed = copy file
    changed[at] ^= 0x10
    expect decode(changed) fails :damaged
  }
}

test "a file whose checksums are right is damaged if what it holds makes no sense" {
  (gray, indexed) = (header_of(2, 1, format: Format { code: 0 }), Format { code: 3 })
  expect decode(file_of(gray, [0, 1, 2])) succeeds
  for file in [
    file_of(gray, [0, 1]),
    file_of(gray, [0, 1, 2, 3]),
    file_of(gray, List.filled(1_000_000, u8(0))),
    file_of(gray, [5, 1, 2]),
    file_of(gray, [0, 1, 2], extras: chunk("tRNS", [1])),
    file_of(gray, [0, 1, 2], extras: chunk("WHAT", [])),
    file_of(gray, [0, 1, 2], extras: chunk("IDAT", [1, 2, 3])),
    file_of(gray, [0, 1, 2], extras: chunk("IEND", [])),
    file_of(header_of(0, 1), [0]),
    file_of(header_of(1, 1, format: Format { code: 2, depth: 4 }), [0, 1, 2]),
    png_of([[[0]]], format: indexed),
    png_of([[[1]]], format: indexed, extras: chunk("PLTE", [1, 2, 3])),
    png_of([[[0]]], format: indexed, extras: chunk("PLTE", [1, 2, 3, 4])),
  ] {
    expect decode(file) fails :damaged
  }
}

test "no table or row makes it panic" (row: [u8; 8], colors: List<u8>, opacities: List<u8>) {
  extras = chunk("PLTE", colors) + chunk("tRNS", opacities)
  for (code, channels, depth) in formats + [(3, 1, 2), (3, 1, 8)] {
    header = header_of(1, 1, format: Format { code, depth })
    stored = [row[0] % 6] + row[..(channels * depth).ceil_div(8)]
    picture = decode(file_of(header, stored, extras: extras)) catch refusal {
      expect refusal == :damaged
      continue
    }

    expect picture.width == 1
  }
}

test "a picture over 1024 either way is too large, and its rows aren't looked at" {
  expect decode(rgba_png(1024, 1, (x, _) => x)).width == 1024
  expect decode(file_of(header_of(1025, 1), [])) fails :too_large(1025, 1)
  expect decode(file_of(header_of(2, 0x7fff_ffff), [])) fails :too_large(2, 0x7fff_ffff)
}
