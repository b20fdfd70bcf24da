import test_tabs { BrowserTab, css, role }
import ./grid { Grid }
import ./helpers { grays, points }
import ./page_helpers {
  board, board_text, draw, open_blank_sprite, open_kept, point_at, saved_lines, saved_sprite,
}
import ./sprite { Sprite }

with test_tabs

const wide = Grid { width: 40, height: 6 }
const tall = Grid { width: 6, height: 40 }

test "the pixels of a grid that isn't square are square, on the board and in the comparison" {
  set_time_limit(2m)
  grid = each(wide, tall)
  tab = open_kept(Sprite(grid, grays))
  for window in [1280, 360] {
    tab.resize(window, 800)
    expect not tab.overflows_horizontally(css("html"))
    for picture in [css(".board canvas"), role(:img, "Now, magnified")] {
      box = tab.bounding_box(picture)
      expect (box.width / F64(grid.width) - box.height / F64(grid.height)).abs() < 0.01
      expect 200.0 < max(box.width, box.height) < 800.0
    }
  }
}

test "the pointer and the keys stop at each edge of such a grid, and Save PNG gives its size" {
  grid = each(wide, tall)
  (right, bottom) = (grid.width - 1, grid.height - 1)
  tab = open_kept(Sprite(grid, grays))
  expect tab.texts(css(".hint .number")) == ["{grid.width} × {grid.height}"]
  tab.click("Pencil")
  draw(tab, [(right, bottom - 1), (right + 1, bottom + 1)])
  expect tab.is_visible("You drew 2 pixels.")
  expect saved_sprite(tab).is_line(Point { x: right, y: bottom })

  point_at(tab, right - 1, bottom - 1)
  for key in ["right", "down", "right", "down"] { tab.press_in(board, key) }

  expect tab.texts(css(".hint .number")) == ["{right}, {bottom}"]
  tab.click("Save PNG")
  expect tab.is_visible("2 times, {2 * grid.width} × {2 * grid.height}")
}

test "a thin guide runs down the middle just while Mirror is on" {
  tab = open_kept(Sprite(each(tall, Grid { width: 5, height: 3 }), grays))
  guide = css(".board .middle")
  expect tab.count(guide) == 0
  tab.press("m")
  (line, grid) = (tab.bounding_box(guide), tab.bounding_box(board))
  expect (line.x + line.width / 2.0 - grid.x - grid.width / 2.0).abs() < 0.5 and line.width <= 2.0
  expect (line.height - grid.height).abs() <= 2.0 and tab.count(guide) == 1
  tab.press("m")
  expect tab.count(guide) == 0
}

fn begin_line_by_keys() -> BrowserTab {
  tab = open_blank_sprite(size: 16)
  tab.hover(css(".top-bar h1"))
  tab.focus(board)
  for key in ["enter", "right", "right", "right"] { tab.press(key) }

  tab
}

test "a click on the Mirror switch or a tool ends a line that the keys are drawing, as it was begun" {
  tab = begin_line_by_keys()
  tab.click(each(role(:switch, "Mirror"), role(:button, "Eraser")))
  expect saved_lines(tab) == points([(8, 8), (9, 8), (10, 8), (11, 8)])
}

test "a tool's key drops a line that the keys are drawing" {
  tab = begin_line_by_keys()
  tab.press("e")
  expect saved_lines(tab) == [] and board_text(tab, 16, 9).lines()[8] == "................"
}
