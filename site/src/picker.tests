// These work the browser's own color picker. It sends its `change` only after the press that closed
// it has reached the page, which a color that's typed into the field can't show.
import test_tabs { BrowserTab, becomes_true, css }
import ./helpers { sprite_of }
import ./page_helpers {
  begin_line, board, chosen_color, draw, open_blank_sprite, open_kept, saved_palette, saved_sprite,
  type_color,
}
import ./sprite { Sprite }
import ./tools { Tool }

with test_tabs

// Asking for layout moves the test to Chromium, since the simulated browser has no picker.
fn in_chromium(tab: BrowserTab) -> BrowserTab {
  _ = tab.bounding_box(board)
  tab
}

// Holds the Up key in the open picker, which lightens its color, until it has reached this one.
fn lighten_to(tab: BrowserTab, field: Str, hex: Str) {
  for _ in 0..500 {
    if tab.value(field) == hex { return }
    tab.press("up")
  }

  panic("the picker never reached {hex}")
}

// After Enter, `change` comes in a real frame, which one wait on the page's clock may not reach.
fn comes_true(condition: fn() -> Bool) -> Bool {
  for _ in 0..500 {
    if becomes_true(20ms, condition) { return true }
  }

  false
}

fn click_top_bar(tab: BrowserTab) { tab.click(css(".top-bar h1")) }

test "a second pick that's closed by a click elsewhere takes effect, as the first did" {
  set_time_limit(2m)
  tab = in_chromium(open_blank_sprite(size: 16))
  field = each("Edit color", "Add color")
  for (from, to) in [("#21634a", "#48d59f"), ("#8f1f40", "#ff3874")] {
    tab.click(from)
    tab.press_in(field, "enter")
    lighten_to(tab, field, to)
    click_top_bar(tab)
  }

  colors = saved_palette(tab)
  if field == "Edit color" {
    expect colors.size == 29 and colors[18] == "#48d59f" and colors[6] == "#ff3874"
  } else {
    expect colors.size == 31 and colors[29..] == ["#48d59f", "#ff3874"]
  }

  expect chosen_color(tab) == "#ff3874"
}

type Opening = click | enter | space
type Closing = enter | top_bar | tool | swatch | own_button | escape

fn open_picker(tab: BrowserTab, field: Str, opening: Opening) {
  if opening == :click { tab.click(field) } else { tab.press_in(field, opening.name) }
}

// Moves the open picker a little, and returns the color that it has reached.
fn nudge(tab: BrowserTab, field: Str) -> Text {
  start = tab.value(field)
  for _ in 0..500 {
    tab.press("up")
    if tab.value(field) != start { return tab.value(field) }
  }

  panic("the picker never moved")
}

fn close_picker(tab: BrowserTab, field: Str, closing: Closing) {
  match closing {
    :enter => tab.press("enter")
    :top_bar => click_top_bar(tab)
    :tool => tab.click("Pencil")
    :swatch => tab.click("#3f7ad1")
    :own_button => tab.click(field)

    // The first Escape takes the color back, and the second closes the picker.
    :escape => for _ in 0..2 { tab.press("escape") }
  }
}

test "a pick is exactly one step, however it's opened and closed, unless Escape cancels it" {
  set_time_limit(2m)
  tab = in_chromium(open_blank_sprite(size: 16))
  field = each("Edit color", "Add color")
  opening = each(Opening.all)
  var colors = saved_palette(tab), earlier = List<List<Text>>()
  for at, closing in Closing.all {
    tab.click(colors[at + 17])
    var pen = chosen_color(tab)
    open_picker(tab, field, opening)
    picked = nudge(tab, field)
    close_picker(tab, field, closing)
    if closing != :escape {
      earlier.push(colors)
      if field == "Add color" { colors.push(picked) } else { colors[at + 17] = picked }
      pen = if closing == :swatch { "#3f7ad1" } else { picked }
    }

    expect comes_true(() => saved_palette(tab) == colors) and chosen_color(tab) == pen
  }

  for before in earlier.reversed() {
    tab.click("Undo")
    expect saved_palette(tab) == before
  }
}

test "a picker whose color isn't moved changes nothing, even after another pick" {
  set_time_limit(2m)
  tab = in_chromium(open_blank_sprite(size: 16))
  field = each("Edit color", "Add color")
  orchard = saved_palette(tab)
  open_picker(tab, field, :click)
  _ = nudge(tab, field)
  click_top_bar(tab)
  tab.click("#8f1f40")
  for closing in Closing.all {
    open_picker(tab, field, :click)
    close_picker(tab, field, closing)
  }

  tab.click("Undo")
  expect saved_palette(tab) == orchard
}

// The color of each pixel that isn't clear.
fn pixel_colors(tab: BrowserTab) -> List<Text> {
  sprite = saved_sprite(tab)
  sprite.points().filter_map(point => sprite.color_at(point)?.hex())
}

// Chooses #8f1f40, picks #ff3874, and leaves the picker open.
fn pick_pink(tab: BrowserTab, field: Str) {
  tab.click("#8f1f40")
  tab.click(field)
  lighten_to(tab, field, "#ff3874")
}

test "a line that's begun while the picker is open has the new color, and is a step of its own" {
  set_time_limit(2m)
  tab = in_chromium(open_blank_sprite(size: 16))
  (field, count) = each(("Add color", 30), ("Edit color", 29))
  orchard = saved_palette(tab)
  pick_pink(tab, field)
  draw(tab, [(2, 8), (13, 8)])
  expect pixel_colors(tab) == List.filled(12, Text("#ff3874"))
  colors = saved_palette(tab)
  expect colors.size == count and colors.has("#8f1f40") == (field == "Add color")
  tab.click("Undo")
  expect pixel_colors(tab) == [] and saved_palette(tab) == colors
  tab.click("Undo")
  expect saved_palette(tab) == orchard
}

test "a fill while the picker is open has the new color, or the old one after Escape" {
  set_time_limit(2m)
  tab = in_chromium(open_blank_sprite(size: 16))
  (is_canceled, hex, count) = each((false, "#ff3874", 30), (true, "#8f1f40", 29))
  tab.click("Fill")
  pick_pink(tab, "Add color")
  if is_canceled { close_picker(tab, "Add color", :escape) }
  draw(tab, [(3, 3)])
  expect pixel_colors(tab) == List.filled(256, Text(hex)) and saved_palette(tab).size == count
}

// `sprites` has the latest sprite, and then each one that Undo goes back to.
data Outcome { pen: Text, tool: List<Text>, sprites: List<Sprite> }

// Picks a color, and then drags from inside a closed shape, beside a step that can be softened.
fn pick_and_drag(tool: Tool, field: Str, presses_enter: Bool) -> Outcome {
  tab = in_chromium(open_kept(sprite_of("####....\n#555####\n#555555#\n#555555#\n########")))
  tab.click("#707070")
  tab.click(tool.title)
  tab.click(field)
  lighten_to(tab, field, "#828282")
  if presses_enter {
    tab.press("enter")
    expect comes_true(() => chosen_color(tab) == "#828282")
  }

  draw(tab, [(2, 1), (5, 3)])
  var outcome = Outcome {
    pen: chosen_color(tab),
    tool: tab.texts(css(".tools [aria-pressed=true]")),
    sprites: [saved_sprite(tab)],
  }

  while tab.is_enabled("Undo") {
    tab.click("Undo")
    outcome.sprites.push(saved_sprite(tab))
  }

  tab.close()
  outcome
}

test "with every tool, a press on the grid works as if Enter had closed the picker first" {
  set_time_limit(2m)
  (tool, field) = (each(Tool.all), each("Edit color", "Add color"))
  outcome = pick_and_drag(tool, field, false)
  expect outcome.sprites.size == (if tool == :eyedropper { 2 } else { 3 })
  expect outcome == pick_and_drag(tool, field, true)
}

test "a pick that's made while the pointer is still drawing keeps the line so far" {
  tab = in_chromium(open_blank_sprite(size: 16))
  begin_line(tab, [(2, 8), (5, 8)])
  tab.type("Add color", "#ff3874")
  tab.pointer_up()
  expect pixel_colors(tab) == List.filled(4, Text("#231a2e")) and chosen_color(tab) == "#ff3874"
}

test "with Clear chosen, Add color starts on black, and Undo of another color gives Clear back" {
  set_time_limit(2m)
  tab = in_chromium(open_blank_sprite(size: 16))
  tab.click("Clear")
  open_picker(tab, "Add color", :click)
  expect tab.value("Add color") == "#000000"
  close_picker(tab, "Add color", :top_bar)
  expect saved_palette(tab).size == 29
  type_color(tab, "Add color", "#010101")
  expect saved_palette(tab).size == 30
  tab.click("Undo")
  expect saved_palette(tab).size == 29 and chosen_color(tab) == "Clear"
}
