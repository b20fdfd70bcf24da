import ./conversion { as_paint }
import ./helpers { points }
import ./palette { Preset }
import ./picture { Picture, Rgba }

test "after opening, just the pixels that differ from the file are marked, however slightly" {
  (red, green, blue) = (u16(0x1c1c), u16(0x1a1a), u16(0x1e1e))  // This is Newsprint's black.
  pixels = [
    Rgba(red, green, blue, 0xffff),
    Rgba(red, green, blue + 1, 0xffff),
    Rgba(red, green, blue, 0xfffe),
    Rgba(0, 0, 0, 1),
    Rgba(red, green, blue, 0),
  ]

  picture = Picture(5, 1, point => pixels[point.x])
  marks = compare(Revision.from_file(picture, as_paint(picture, Preset.newsprint.palette())))
  expect marks.added == points([(1, 0), (2, 0), (3, 0)]) and marks.removed == []
}
