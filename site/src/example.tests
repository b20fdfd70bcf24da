// Follows "Make your first sprite" in README.md, and holds the page to what that shows.
import test_tabs { BrowserTab }
import ./opening
import ./page_helpers { begin_line, board_text, draw, heading, open_blank_sprite, saved_sprite }
import ./point { Point }

with test_tabs

const readme: [u8] = embed "../../README.md"

const gumdrop = [(1, 8), (1, 3), (3, 3), (3, 1), (10, 1), (10, 3), (12, 3), (12, 8), (1, 8)]

// One of the four pictures that stand side by side there.
fn printed_picture(column: Int) -> Text {
  rows = readme.utf8_lossy().lines().filter(row => row.starts_with("    ."))
  rows.map(row => Text(row.words().list()[column])).join("\n")
}

// The board as README.md draws it, with an "o" for each soft pixel.
fn shown_picture(tab: BrowserTab) -> Text {
  (sprite, rows) = (saved_sprite(tab), board_text(tab, 14, 9))
  var marks = ""
  for y, row in rows.lines() {
    if y > 0 { marks.add("\n") }
    for x, mark in row.bytes {
      marks.push(if sprite.at(Point { x, y }).role == :soft { 'o' } else { mark })
    }
  }

  marks
}

test "the gumdrop is drawn, shaded, softened and saved as shown" {
  set_time_limit(2m)
  tab = open_blank_sprite(size: 16)
  begin_line(tab, gumdrop)
  expect shown_picture(tab) == printed_picture(0)
  tab.pointer_up()
  expect shown_picture(tab) == printed_picture(1) and heading(tab) == ["The pen changed 10 pixels."]

  tab.click("#d1343f")
  tab.click("Shade")
  draw(tab, [(6, 5)])
  expect shown_picture(tab) == printed_picture(2) and heading(tab) == ["Shading changed 52 pixels."]

  tab.click("Soften")
  draw(tab, [(6, 1)])
  expect shown_picture(tab) == printed_picture(3)
  expect heading(tab) == ["Softening changed 8 pixels."]

  tab.click("Save PNG")
  tab.click("Real size, 16 × 16")
  [file] = tab.downloads() else panic("there should be one file")
  expect file.name == "sprite.png" and opening.read(file.body) == :saved_here(saved_sprite(tab))
}

test "a click and the keys draw the same gumdrop" {
  tab = open_blank_sprite(size: 16)
  draw(tab, [(1, 8)])
  tab.press("space")
  sides = [
    ("up", 5), ("right", 2), ("up", 2), ("right", 7), ("down", 2), ("right", 2), ("down", 5),
    ("left", 11),
  ]
  for (key, count) in sides {
    for _ in 0..count { tab.press(key) }
  }

  tab.press("space")
  expect shown_picture(tab) == printed_picture(1) and heading(tab) == ["The pen changed 10 pixels."]
}
