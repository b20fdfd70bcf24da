import test_tabs { BrowserTab, css }
import ./page_helpers { board_text, draw, open_blank_sprite, saved_sprite }

with test_tabs

// The inside of this box is ten pixels by two.
const box = [(0, 0), (11, 0), (11, 3), (0, 3), (0, 0)]

fn ready_to_shade(outline: [(Int, Int)]) -> BrowserTab {
  tab = open_blank_sprite()
  tab.click("Pencil")
  draw(tab, outline)
  tab.click("Shade")
  tab.click("#d1343f")
  tab
}

test "a shape is shaded by the chosen light, form and pattern, and can be shaded again" {
  tab = ready_to_shade(box)
  tab.click("Flat")
  tab.click("Light from the left")
  draw(tab, [(5, 1)])
  expect board_text(tab, 12, 3) == "############\n#3232222111#\n#3322221211#"
  expect tab.is_visible("Shading changed 20 pixels.")

  tab.click("Light from the right")
  tab.click("Bands")
  draw(tab, [(5, 1)])
  expect board_text(tab, 12, 3) == "############\n#1112222233#\n#1112222233#"
}

test "the ramp shows the three colors that shading will use" {
  tab = ready_to_shade(box)
  for at, color in ["143, 31, 64", "209, 52, 63", "242, 112, 92"] {
    style = tab.attribute(css(".ramp .chip:nth-child({at + 1})"), "style") else ""
    expect style.contains("rgb({color})")
  }
}

test "a shape with a gap isn't shaded, and the page says why" {
  tab = ready_to_shade([(0, 0), (11, 0), (11, 3), (0, 3), (0, 2)])
  draw(tab, [(5, 1)])
  expect tab.has_text(css(".toast"), "open to the edge")
  expect board_text(tab, 4, 3) == "####\n....\n#..."
}

test "Shade refuses a line or Clear, says why, and makes no step of either" {
  tab = open_blank_sprite(size: 16)
  blank_sheet = saved_sprite(tab)
  draw(tab, [(2, 2), (8, 2), (8, 8), (2, 8), (2, 2)])
  tab.click("Shade")
  draw(tab, [(5, 2)])
  expect tab.is_visible("That's a line. Click inside a shape to shade it.")
  tab.click("Clear")
  draw(tab, [(5, 5)])
  expect tab.is_visible("Pick a color to shade with first.")
  tab.click("Undo")
  expect saved_sprite(tab) == blank_sheet
}

test "a click beside a line softens it, and a second click says there's no more to do" {
  tab = open_blank_sprite()
  draw(tab, [(0, 0), (3, 1)])
  tab.click("Soften")
  draw(tab, [(4, 2)])
  expect board_text(tab, 4, 2) == "##+.\n.+##"
  expect tab.is_visible("Softening changed 2 pixels.")
  draw(tab, [(0, 0)])
  expect tab.has_text(css(".toast"), "no hard steps left")
  tab.click("Undo")
  expect board_text(tab, 4, 2) == "##..\n..##"
}

test "for any scene, a line on clear pixels stays crisp" {
  tab = open_blank_sprite()
  draw(tab, [(0, 0), (3, 1)])
  tab.click("Soften")
  tab.click("Any")
  draw(tab, [(0, 0)])
  expect board_text(tab, 4, 2) == "##..\n..##"
  draw(tab, [(20, 20)])
  expect tab.has_text(css(".toast"), "no line there")
}
