import random
import test_tabs { open_blank_tab, open_tab }
import ./grid { square }
import ./helpers { points, text_of }
import ./page_helpers {
  Arrow, begin_line, board, board_text, draw, draw_by_keys, open_blank_sprite, saved_lines,
  saved_sprite, start_sprite,
}
import ./pen { with_line }
import ./sprite { Sprite }

with test_tabs

test "a reload keeps the sprite as Undo left it, and its lines are still walls" {
  tab = open_blank_sprite()
  draw(tab, [(1, 0), (2, 1), (1, 2), (0, 1)])
  draw(tab, [(3, 0), (3, 2)])
  tab.click("Undo")
  tab.reload()
  tab.click("Fill")
  tab.click("#d1343f")
  draw(tab, [(1, 1)])
  expect board_text(tab, 4, 3) == ".#..\n#2#.\n.#.."
}

test "a reload keeps what Redo brought back" {
  tab = open_blank_sprite()
  draw(tab, [(0, 0), (2, 0)])
  tab.click("Undo")
  tab.click("Redo")
  tab.reload()
  expect board_text(tab, 4, 1) == "###."
}

test "a second tab's work shows in the first, and interrupts a line that no longer fits" {
  first = open_blank_sprite()
  begin_line(first, [(30, 30), (40, 40)])
  second = open_blank_sprite(size: 16)
  draw(second, [(0, 0), (2, 0)])
  first.pointer_up()
  expect board_text(first, 4, 1) == "###."
  first.click("Undo")
  expect board_text(first, 4, 1) == "...." and saved_sprite(first).size == square(16)
}

test "Undo brings back the sprite from before New, even after a dot in another tab" {
  first = open_blank_sprite(size: 16)
  draw_by_keys(first, [:right, :right])
  drawing = saved_sprite(first)
  second = open_tab("/")
  start_sprite(first, 24)
  draw_by_keys(second, [])
  for _ in 0..2 { first.press("ctrl+z") }
  expect text_of(saved_sprite(first)) == text_of(drawing)
}

test "Undo goes back 200 steps, and no further" {
  set_time_limit(2m)
  tab = open_blank_sprite(size: 16)
  tab.click("Pencil")
  tab.focus(board)
  for _ in 0..8 {
    for key in ["left", "up"] { tab.press(key) }
  }

  // The dots go to and fro, a row at a time, from the top left corner.
  for dot in 0..205 {
    for _ in 0..2 { tab.press("space") }
    tab.press(if dot % 16 == 15 { "down" } else if dot / 16 % 2 == 0 { "right" } else { "left" })
  }

  expect saved_lines(tab).size == 205
  for _ in 0..200 {
    expect tab.is_enabled("Undo")
    tab.click("Undo")
  }

  expect tab.is_disabled("Undo")
  expect saved_lines(tab) == points([(0, 0), (1, 0), (2, 0), (3, 0), (4, 0)])
}

test "a damaged save is set aside, and the page opens on the cherries" {
  tab = open_blank_tab()
  tab.store(:local, "sprite", `{"size":1,"palette":{"colors":[]},"rows":[[{"ink":9}]]}`)
  tab.visit("/")
  expect tab.is_visible("1 corner kept")
}

test "drawing goes on when the browser's storage is full" {
  tab = open_blank_sprite()
  tab.set_storage_full(true)
  draw(tab, [(0, 0), (2, 0)])
  expect board_text(tab, 4, 1) == "###."
}

test "the latest line can be kept as drawn, whatever it was drawn over" {
  set_time_limit(2m)
  var rng = random.new(each(0..4))
  tab = open_blank_sprite(size: 16)

  // There are few paths, so most lines go over earlier ones. None is long enough to reach the edge.
  paths = List.filled_by(3, _ => List.filled_by(7, _ => Arrow.all[rng.below(4)]))
  for _ in 0..8 {
    path = paths[rng.below(3)]
    var line = Stroke(Point { x: 8, y: 8 })
    for arrow in path {
      line.extend_to(line.end().plus(Point { x: arrow.x, y: arrow.y }))
    }

    as_drawn = with_line(saved_sprite(tab), line.points, 1)

    draw_by_keys(tab, path)
    if saved_sprite(tab) == as_drawn { continue }
    tab.click("Keep it as drawn")
    expect saved_sprite(tab) == as_drawn
    tab.click("Undo")
  }
}

test "each tab can go back through every sprite and forward again, whichever tab made them" {
  set_time_limit(2m)
  var rng = random.new(each(0..4))
  tabs = [open_tab("/"), open_tab("/")]
  start_sprite(tabs[0], 16)
  var sprites: List<Sprite> = [saved_sprite(tabs[0])]
  for _ in 0..6 {
    tab = tabs[rng.below(2)]
    if rng.below(3) == 0 {
      start_sprite(tab, [16, 24][rng.below(2)])
    } else {
      draw_by_keys(tab, List.filled(1 + rng.below(5), Arrow.all[rng.below(4)]))
    }

    if saved_sprite(tab) != sprites.last() { sprites.push(saved_sprite(tab)) }
  }

  tab = tabs[each(0, 1)]
  for earlier in sprites.reversed()[1..] {
    tab.click("Undo")
    expect saved_sprite(tab) == earlier
  }

  for later in sprites[1..] {
    tab.click("Redo")
    expect saved_sprite(tab) == later
  }
}

test "a sprite that was kept while every grid was square still opens, and is kept again" {
  tab = open_blank_tab()
  one_color = `{"colors":[{"red":35,"green":26,"blue":46}]}`
  rows = `[[{"ink":1,"role":"line"},{"ink":0}],[{"ink":0},{"ink":1,"role":"soft"}]]`
  tab.store(:local, "sprite", "\{\"size\":2,\"palette\":{one_color},\"rows\":{rows}}")
  tab.visit("/")
  expect board_text(tab, 2, 2) == "#.\n.#"
  draw(tab, [(1, 0)])
  tab.reload()
  expect board_text(tab, 2, 2) == "##\n.#"
  expect text_of(saved_sprite(tab)) == "##\n.1"
}
