import test_tabs { open_blank_tab, open_tab }
import ./page_helpers { begin_line, board_text, draw, open_blank_sprite }

with test_tabs

test "a reload keeps the sprite as Undo left it, and its lines are still walls" {
  tab = open_blank_sprite()
  draw(tab, [(1, 0), (2, 1), (1, 2), (0, 1)])
  draw(tab, [(3, 0), (3, 2)])
  tab.click("Undo")
  tab.reload()
  tab.click("Fill")
  tab.click("#d1343f")
  draw(tab, [(1, 1)])
  expect board_text(tab, 4, 3) == ".#..\n#2#.\n.#.."
}

test "a reload keeps what Redo brought back" {
  tab = open_blank_sprite()
  draw(tab, [(0, 0), (2, 0)])
  tab.click("Undo")
  tab.click("Redo")
  tab.reload()
  expect board_text(tab, 4, 1) == "###."
}

test "a second tab's work shows in the first, and interrupts a line that no longer fits" {
  first = open_blank_sprite()
  begin_line(first, [(30, 30), (40, 40)])
  second = open_tab("/")
  second.click("New")
  second.click("16 × 16")
  draw(second, [(0, 0), (2, 0)])
  first.pointer_up()
  expect board_text(first, 4, 1) == "###." and first.is_disabled("Undo")
}

test "a damaged save is set aside, and the page opens on the cherries" {
  tab = open_blank_tab()
  tab.store(:local, "sprite", `{"size":1,"palette":{"colors":[]},"rows":[[{"ink":9}]]}`)
  tab.visit("/")
  expect tab.is_visible("1 corner kept")
}

test "drawing goes on when the browser's storage is full" {
  tab = open_blank_sprite()
  tab.set_storage_full(true)
  draw(tab, [(0, 0), (2, 0)])
  expect board_text(tab, 4, 1) == "###."
}
