import test_tabs { css, open_tab }
import ./helpers { points, staircase }
import ./page_helpers {
  begin_line, board, board_text, draw, heading, open_blank_sprite, place_of, point_at, saved_lines,
}

with test_tabs

test "a line shows as it's drawn, and is tidied when the button is let go" {
  tab = open_blank_sprite()
  begin_line(tab, staircase)
  expect board_text(tab, 6, 3) == "###...\n..###.\n....##"
  tab.pointer_up()
  expect board_text(tab, 6, 3) == "##....\n..##..\n....##"
}

test "the pencil keeps every pixel, and the eraser clears them" {
  tab = open_blank_sprite()
  tab.click("Pencil")
  tab.click("#d1343f")
  draw(tab, staircase)
  expect board_text(tab, 6, 3) == "222...\n..222.\n....22"
  tab.press("e")
  draw(tab, [(2, 0), (2, 2)])
  expect board_text(tab, 6, 3) == "22....\n...22.\n....22"
}

test "Pick color takes a pixel's color, and goes back to the pen" {
  tab = open_blank_sprite()
  tab.click("#d1343f")
  draw(tab, [(0, 0)])
  tab.click("#231a2e")
  tab.click("Pick color")
  draw(tab, [(0, 0)])
  draw(tab, [(2, 0)])
  expect board_text(tab, 3, 1) == "2.2"
}

test "each line is one step to undo, and one that changes nothing is none" {
  tab = open_blank_sprite()
  draw(tab, [(0, 0), (2, 0)])
  draw(tab, [(0, 1), (2, 1)])
  draw(tab, [(0, 1), (2, 1)])
  tab.press("ctrl+z")
  expect board_text(tab, 3, 2) == "###\n..."
  tab.click("Redo")
  expect board_text(tab, 3, 2) == "###\n###" and tab.is_disabled("Redo")
}

test "a key that interrupts a line drops it, and only it" {
  set_time_limit(2m)
  key = each("escape", "ctrl+z", "e")
  tab = open_blank_sprite()
  draw(tab, [(0, 0), (2, 0)])
  begin_line(tab, [(0, 1), (1, 1)])
  tab.press(key)
  point_at(tab, 2, 0)
  tab.pointer_up()
  expect board_text(tab, 3, 2) == "###\n..."
}

test "a line that leaves the grid follows its edge" {
  tab = open_blank_sprite()
  draw(tab, [(1, 3), (1, -2), (5, -2), (5, 3)])
  expect board_text(tab, 6, 4) == ".#####\n.#...#\n.#...#\n.#...#"
}

test "the pointer and the arrow keys stop at the right and bottom edges too" {
  tab = open_blank_sprite()
  tab.click("Pencil")
  draw(tab, [(45, 45), (49, 45), (49, 49), (45, 49), (45, 45)])
  expect tab.is_visible("You drew 8 pixels.")
  point_at(tab, 47, 47)
  tab.focus(board)
  for key in ["right", "down", "left", "up"] { tab.press(key) }

  expect tab.is_visible("46, 46")
}

test "a second finger doesn't disturb a line, and an interrupted touch draws nothing" {
  tab = open_blank_sprite()
  (left, top) = place_of(tab, 0, 0)
  (right, bottom) = place_of(tab, 3, 2)
  tab.finger_down(board, left, top)
  tab.finger_down(board, left, bottom, finger: 2)
  tab.finger_move(board, right, bottom, finger: 2)
  tab.finger_up(finger: 2)
  tab.finger_move(board, right, top)
  tab.finger_up()
  tab.finger_down(board, left, bottom)
  tab.finger_move(board, right, bottom)
  tab.cancel_touch()
  expect board_text(tab, 4, 3) == "####\n....\n...."
}

test "the arrow keys and Space draw a line" {
  tab = open_blank_sprite()
  point_at(tab, 0, 0)
  tab.focus(board)
  for key in ["left", "space", "right", "down", "right", "down", "space", "right"] {
    tab.press(key)
  }

  expect board_text(tab, 4, 3) == "#...\n.#..\n..#."
}

const box = [(0, 0), (4, 0), (4, 4), (0, 4), (0, 0)]

test "Fill paints just the shape that's clicked" {
  tab = open_blank_sprite()
  draw(tab, box)
  tab.click("Fill")
  tab.click("#d1343f")
  draw(tab, [(2, 2)])
  expect board_text(tab, 6, 5) == "#####.\n#222#.\n#222#.\n#222#.\n#####."
  expect tab.is_visible("The fill changed 9 pixels.")
}

test "Shift pins a corner that the pen would have cut" {
  tab = open_blank_sprite()
  begin_line(tab, [(0, 0), (1, 0)])
  tab.press("shift")
  expect tab.attribute(css(".board circle"), "cx") == "1.5"
  point_at(tab, 1, 1)
  tab.pointer_up()
  expect board_text(tab, 2, 2) == "##\n.#"
  expect tab.is_visible("1 corner kept")
}

const roof = [(1, 8), (8, 4), (15, 8)]

test "a roof is too gentle to have a corner, so its tip is lowered" {
  tab = open_blank_sprite(size: 16)
  draw(tab, roof)
  expect tab.count(css(".legend .corner")) == 0
  expect saved_lines(tab).filter(point => point.x == 8) == points([(8, 5)])
}

test "a roof whose tip is pinned stays as drawn" {
  tab = open_blank_sprite(size: 16)
  begin_line(tab, roof[..2])
  tab.press("shift")
  point_at(tab, 15, 8)
  tab.pointer_up()
  expect heading(tab) == ["The pen changed no pixels."] and tab.is_visible("1 corner kept")
}

test "the page fits a phone and a tablet" {
  tab = open_blank_sprite()
  tab.resize(each(360, 800), 800)
  tab.click("Shade")
  expect not tab.overflows_horizontally(css("html"))
  expect tab.bounding_box(board).width >= 336.0
}

test "the top bar's title and buttons fit side by side at any width" {
  tab = open_tab("/")
  for width in [340, 721, 881] {
    tab.resize(width, 800)
    expect not tab.overflows_horizontally(css(".top-bar"))
    expect not tab.overflows_horizontally(css(".top-bar h1"))
  }
}

test "random clicks and keys never break the page" {
  set_time_limit(2m)
  open_tab("/").run_random_steps(60)
}
