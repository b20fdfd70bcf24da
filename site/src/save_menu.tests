import test_tabs
import ./page_helpers { draw, open_blank_sprite }

with test_tabs

test "the saved file has the tidied pixels, as entries of the palette" {
  tab = open_blank_sprite()
  tab.click("#d1343f")
  draw(tab, [(0, 0), (1, 0), (1, 1)])
  tab.click("Save PNG")
  tab.click("Real size, 48 × 48")
  tab.click("Save PNG")
  tab.click("4 times, 192 × 192")
  [small, large] = tab.downloads() else panic("there should be two files")
  expect small.name == "sprite.png" and small.body.be32(16) == 48
  expect large.name == "sprite-4x.png" and large.body.be32(16) == 192

  // That red is the palette's entry 8. The rows follow 7 bytes of zlib's, and each has a leading 0.
  colors = small.body[(small.body.find_bytes("PLTE") else 0) + 4..]
  rows = small.body[(small.body.find_bytes("IDAT") else 0) + 4 + 7..]
  expect colors[24..27] == [0xd1, 0x34, 0x3f]
  expect rows[1..4] == [8, 0, 0] and rows[50..53] == [0, 8, 0]
  expect rows[..48 * 49].count(index => index != 0) == 2
}
