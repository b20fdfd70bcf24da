import test_tabs { BrowserTab, TestColor, css }
import ./page_helpers { board_text, chosen_color, draw, open_blank_sprite, place_of, type_color }

with test_tabs

fn first_pixel(tab: BrowserTab) -> TestColor {
  (x, y) = place_of(tab, 0, 0)
  tab.color_at(css(".board canvas"), x, y)
}

test "another palette recolors the sprite and the pen, until it's undone" {
  tab = open_blank_sprite()
  tab.click("#d1343f")
  draw(tab, [(0, 0), (2, 0)])
  tab.click("Orchard")
  tab.click("Arcade, 16 colors")
  expect first_pixel(tab) == TestColor { r: 0xff, g: 0x00, b: 0x4d, a: 255 }
  expect chosen_color(tab) == "#ff004d" and tab.count(css(".swatches button")) == 17
  expect tab.is_visible("The new colors changed 3 pixels.")
  tab.click("Undo")
  expect board_text(tab, 4, 1) == "222."
}

test "editing a color changes the pixels that have it" {
  tab = open_blank_sprite()
  draw(tab, [(0, 0)])
  type_color(tab, "Edit color", "#102030")
  expect first_pixel(tab) == TestColor { r: 0x10, g: 0x20, b: 0x30, a: 255 }
  expect tab.is_visible("Your own")
  tab.click("Clear")
  expect tab.is_disabled("Edit color")
}

test "a full palette takes no more colors" {
  tab = open_blank_sprite()
  for i in 0..6 { type_color(tab, "Add color", "#10203{i}") }
  expect tab.count(css(".swatches button")) == 36 and tab.is_disabled("Add color")
}

test "editing a color leaves the others alone, and its lines are still walls" {
  tab = open_blank_sprite()
  draw(tab, [(4, 0)])
  tab.click("#f2705c")
  draw(tab, [(1, 0), (2, 1), (1, 2), (0, 1)])
  type_color(tab, "Edit color", "#102030")
  tab.click("Fill")
  tab.click("#d1343f")
  draw(tab, [(1, 1)])
  expect board_text(tab, 5, 3) == ".?..#\n?2?..\n.?..."
}

test "Fill follows a line through two swatches of one color, and each is still edited alone" {
  tab = open_blank_sprite()
  tab.click("Pencil")
  draw(tab, [(1, 1), (7, 1)])
  tab.click("#4d4560")
  draw(tab, [(8, 1), (14, 1)])
  type_color(tab, "Edit color", "#231a2e")
  tab.click("Fill")
  tab.click("#d1343f")
  draw(tab, [(2, 1)])
  expect board_text(tab, 16, 2).lines()[1] == ".22222222222222."

  tab.click("Undo")
  tab.click(css(".swatches button:nth-child(3)"))
  expect chosen_color(tab) == "#231a2e"
  type_color(tab, "Edit color", "#4d4560")
  expect board_text(tab, 16, 2).lines()[1] == ".#######???????."
}
