import test_tabs { becomes_true, css, open_tab, role, wait }
import ./page_helpers { board_text, draw, open_blank_sprite }

with test_tabs

test "the lesson plays to its end, and leaves the sprite alone" {
  tab = open_blank_sprite()
  tab.set_frame_rate(4)
  draw(tab, [(0, 0), (2, 0)])
  tab.click("How it works")
  expect tab.is_visible("The hand draws a lumpy line…")
  expect becomes_true(30s, () => tab.is_visible("Now it's your turn."))
  tab.click("Got it")
  expect tab.count(role(:dialog)) == 0 and board_text(tab, 4, 1) == "###."
}

test "the lesson tells of Mirror, and lists its key" {
  tab = open_tab("/")
  tab.click("How it works")
  tab.click("Keys")
  expect tab.has_text(css(".lesson"), "Mirror") and tab.has_text(css("dialog dl"), "Mirror")
}
