import test_tabs { css, open_tab, role }
import ./page_helpers { board, board_text, draw, open_blank_sprite }

with test_tabs

test "a first visit shows the cherries, and what the pen did to their stems" {
  tab = open_tab("/")
  expect tab.is_visible(role(:img, "As drawn, magnified")) and tab.is_visible("1 corner kept")
  expect tab.is_disabled("Undo") and tab.has_text(css(".hint"), "press New")
  draw(tab, [(0, 0)])
  expect not tab.has_text(css(".hint"), "press New")
}

test "a new sprite has the chosen size, and Undo brings back the old one" {
  tab = open_blank_sprite(size: 16)
  expect tab.bounding_box(role(:img, "Now, at real size")).width == 16.0
  draw(tab, [(1, 0), (1, 15)])
  expect board_text(tab, 3, 1) == ".#."
  tab.click("Undo")
  tab.click("Undo")
  expect tab.attribute(css(".board canvas"), "width") == "48" and tab.is_visible("1 corner kept")
}

test "canceling changes nothing" {
  tab = open_tab("/")
  tab.click("New")
  tab.click("Cancel")
  expect tab.count(role(:dialog)) == 0 and tab.is_disabled("Undo")
}

test "the cursor isn't left outside a smaller sprite" {
  tab = open_blank_sprite(size: 16)
  tab.click("Undo")
  tab.press_in(board, "right")
  expect tab.texts(css(".hint .number")) == ["25, 24"]
  tab.press("ctrl+shift+z")
  expect tab.texts(css(".hint .number")) == ["16 × 16"]
}
