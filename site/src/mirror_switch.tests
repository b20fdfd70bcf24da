// Mirror on the page: its switch, its key, and the tools that it reaches.
import test_tabs { BrowserTab, css, open_tab, role }
import ./helpers { points, sprite_of, text_of }
import ./page_helpers {
  begin_line, board_text, draw, draw_by_keys, drop, heading, open_blank_sprite, open_kept, point_at,
  saved_lines, saved_sprite, start_sprite,
}
import ./png_helpers { rgba_png }

with test_tabs

const mirror = role(:switch, "Mirror")

// A blank 16 by 16 grid, with Mirror on.
fn open_mirrored(tool: Str) -> BrowserTab {
  tab = open_blank_sprite(size: 16)
  tab.click(mirror)
  tab.click(tool)
  tab
}

fn saved_row(tab: BrowserTab, y: Int) -> Text { text_of(saved_sprite(tab)).lines()[y] }

test "a twin shows as the line is drawn, and the two are one step" {
  set_time_limit(2m)
  tab = open_mirrored("Pencil")
  begin_line(tab, [(2, 3), (5, 3)])
  expect board_text(tab, 16, 4).lines()[3] == "..####....####.."
  tab.pointer_up()
  expect board_text(tab, 16, 4).lines()[3] == "..####....####.."
  expect heading(tab) == ["You drew 8 pixels."]
  tab.click("Undo")
  expect saved_lines(tab) == []
  tab.click("Redo")
  expect saved_row(tab, 3) == "..####....####.." and saved_lines(tab).size == 8
}

test "the twin is the tidied line's reflection, and both can be kept as drawn" {
  tab = open_mirrored("Tidy pen")
  draw(tab, [(1, 1), (2, 1), (2, 2), (3, 2), (3, 3), (4, 3), (4, 4)])

  // The step remembers its twin, whatever the switch says by now.
  if each(false, true) { tab.click(mirror) }
  expect saved_lines(tab)
    == points([(1, 1), (14, 1), (2, 2), (13, 2), (3, 3), (12, 3), (4, 4), (11, 4)])
  expect tab.texts(css(".legend li")) == ["6 removed", "0 added"]
  tab.click("Keep it as drawn")
  expect saved_lines(tab).size == 14 and saved_row(tab, 1) == ".##..........##."
}

test "the run lengths and the corners are those of my own line" {
  tab = open_mirrored("Tidy pen")
  draw(tab, [(1, 1), (6, 1), (6, 5)])
  expect tab.texts(css(".legend li")) == ["0 removed", "0 added", "1 corner kept"]
  expect tab.count(css("circle.corner")) == 1 and tab.count(role(:img, "Runs of 6 4")) == 2
}

test "a line may cross the middle, and each pixel is counted once" {
  tab = open_mirrored("Pencil")
  draw(tab, [(5, 8), (9, 8)])
  expect saved_row(tab, 8) == ".....######....." and heading(tab) == ["You drew 6 pixels."]
}

test "Mirror stays on through New" {
  tab = open_mirrored("Pencil")
  start_sprite(tab, 24)
  draw_by_keys(tab, [])
  expect saved_lines(tab) == points([(11, 12), (12, 12)]) and tab.is_checked(mirror)
}

test "Mirror stays on through Open PNG, and an odd width's middle column is its own twin" {
  tab = open_mirrored("Pencil")
  drop(tab, "clear.png", rgba_png(5, 3, (_, _) => 0))
  tab.click("Open")
  expect tab.is_checked(mirror)
  tab.click("Pencil")
  draw(tab, [(2, 1)])
  expect saved_lines(tab) == points([(2, 1)]) and heading(tab) == ["You drew 1 pixel."]
  draw(tab, [(0, 0)])
  expect saved_lines(tab) == points([(0, 0), (4, 0), (2, 1)])
}

test "the eraser has a twin, and switching Mirror isn't a step of Undo" {
  tab = open_blank_sprite(size: 16)
  tab.click("Pencil")
  draw(tab, [(0, 2), (15, 2)])
  tab.press("m")
  tab.click("Eraser")
  draw(tab, [(3, 2)])
  expect saved_row(tab, 2) == "###.########.###" and heading(tab) == ["You erased 2 pixels."]
  for _ in 0..2 { tab.click("Undo") }

  expect saved_lines(tab) == [] and tab.is_checked(mirror)
  tab.press("m")
  tab.click("Redo")
  expect saved_lines(tab).size == 16 and not tab.is_checked(mirror)
}

test "a fill has no twin, and neither a saved PNG nor a reload knows of Mirror" {
  tab = open_mirrored("Pencil")
  draw(tab, [(1, 1), (5, 1), (5, 5), (1, 5), (1, 1)])
  for y in [1, 5] { expect saved_row(tab, y) == ".#####....#####." }

  tab.click("Fill")
  draw(tab, [(3, 3)])
  expect saved_row(tab, 3) == ".#111#....#...#." and heading(tab) == ["The fill changed 9 pixels."]

  sprite = saved_sprite(tab)
  for _ in 0..2 {
    tab.click("Save PNG")
    tab.click("Real size, 16 × 16")
    tab.click(mirror)
  }

  [first, second] = tab.downloads() else panic("there should be two files")
  expect first.body == second.body and tab.is_checked(mirror)
  tab.reload()
  expect saved_sprite(tab) == sprite and not tab.is_checked(mirror)
}

test "Shade and Soften give the same with Mirror on as off" {
  (tool, x, y) = each(("Shade", 2, 2), ("Soften", 1, 0))
  earlier = sprite_of("####......####\n#555##..##555#\n#5555#..#5555#\n######..######")
  tab = open_kept(earlier)
  tab.click(tool)
  draw(tab, [(x, y)])
  unmirrored = saved_sprite(tab)
  tab.click("Undo")
  tab.click(mirror)
  draw(tab, [(x, y)])
  expect saved_sprite(tab) == unmirrored and unmirrored != earlier
}

test "M drops the line that's being drawn" {
  tab = open_mirrored("Tidy pen")
  begin_line(tab, [(0, 0), (2, 0)])
  tab.press("m")
  point_at(tab, 3, 0)
  tab.pointer_up()
  expect saved_lines(tab) == [] and board_text(tab, 16, 1) == "................"
  expect not tab.is_checked(mirror)
}

test "holding M down switches once, even while the switch has the focus" {
  tab = open_tab("/")
  tab.focus(mirror)
  tab.key_down("m")
  tab.key_repeat("m")
  tab.key_up("m")
  expect tab.is_checked(mirror)
}

test "each tab has its own Mirror, and takes back the other's line and twin at once" {
  first = open_mirrored("Pencil")
  second = open_tab("/")
  draw_by_keys(second, [:up])
  draw_by_keys(first, [:right])
  expect saved_lines(second) == points([(8, 7), (6, 8), (7, 8), (8, 8), (9, 8)])
  second.click("Undo")
  expect saved_lines(first) == points([(8, 7), (8, 8)]) and first.is_checked(mirror)
}

test "the switch fits a phone" {
  tab = open_tab("/")
  tab.resize(340, 800)
  box = tab.bounding_box(css(".tools label"))
  expect box.x >= 0.0 and box.x + box.width <= 340.0 and box.y + box.height <= 800.0
  expect not tab.bounding_boxes(css(".tools button")).any(button => button.overlaps(box))
  expect not tab.overflows_horizontally(css("html"))
  tab.tap(mirror)
  expect tab.is_checked(mirror)
}
