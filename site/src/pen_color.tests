// Which color the pen has after a step, an Undo or a Redo.
import test_tabs { BrowserTab, css, open_tab }
import ./page_helpers {
  board_text, choose_preset, chosen_color, draw, draw_by_keys, open_blank_sprite, saved_palette,
  saved_sprite, type_color,
}
import ./palette { Preset }

with test_tabs

test "however another palette arrives, the pen takes its closest color" {
  tab = open_blank_sprite()
  choose_preset(tab, :arcade)
  tab.click("#008751")
  source = if each(true, false) { tab } else { open_tab("/") }
  if each(true, false) {
    source.click("New")
    source.click("Open the cherries")
  } else {
    source.click("Arcade")
    source.click("Orchard, 29 colors")
  }

  expect chosen_color(tab) == "#3c944c"
}

test "undoing another palette gives the pen its color back" {
  tab = open_blank_sprite()
  tab.click("#3f7ad1")
  choose_preset(tab, :arcade)
  tab.click("Undo")
  expect chosen_color(tab) == "#3f7ad1"
}

test "an added color is chosen, and the pen still works once Undo has taken that color away" {
  tab = open_blank_sprite()
  type_color(tab, "Add color", "#102030")
  expect chosen_color(tab) == "#102030"
  tab.click("Undo")
  draw(tab, [(0, 0)])
  expect chosen_color(tab) == "#231a2e" and board_text(tab, 2, 1) == "#."
}

test "after Undo or Redo of a change of colors, the pen keeps its color or gets back the one it had" {
  tab = open_blank_sprite()
  held = each("Clear", "#fffaf0", "#3f7ad1")
  tab.click(held)
  match each("preset", "edit", "add") {
    "preset" => choose_preset(tab, :arcade)
    "edit" if held != "Clear" => type_color(tab, "Edit color", "#102030")
    else => type_color(tab, "Add color", "#102030")
  }

  changed = chosen_color(tab)
  tab.click("Undo")
  expect chosen_color(tab) == held
  tab.click("Redo")
  is_still_there = tab.count(css(".swatches [aria-label='{held}']")) == 1
  expect chosen_color(tab) == (if is_still_there { Text(held) } else { changed })
}

test "undoing a line leaves the pen with the color that was picked since" {
  tab = open_blank_sprite()
  draw_by_keys(tab, [:right])
  tab.click("#3f7ad1")
  tab.click("Undo")
  expect chosen_color(tab) == "#3f7ad1"
}

test "Undo gives the pen back an added color, though the palette still has the one it took" {
  tab = open_blank_sprite()
  type_color(tab, "Add color", "#ff00ff")
  choose_preset(tab, :orchard)
  expect chosen_color(tab) == "#8d88a0"
  tab.click("Undo")
  expect chosen_color(tab) == "#ff00ff"
}

test "Undo gives the pen back an edited color, unless another has been chosen since" {
  tab = open_blank_sprite()
  tab.click("#d1343f")
  type_color(tab, "Edit color", "#2060ff")
  choose_preset(tab, :orchard)
  expect chosen_color(tab) == "#3f7ad1"
  tab.click("Undo")
  expect chosen_color(tab) == "#2060ff"
  tab.click("Redo")
  expect chosen_color(tab) == "#3f7ad1"
  tab.click("#21634a")
  tab.click("Undo")
  expect chosen_color(tab) == "#21634a"
}

test "a chosen color stays through Undo, even if the earlier palette has it in another swatch" {
  tab = open_blank_sprite()
  choose_preset(tab, :newsprint)
  type_color(tab, "Add color", "#d1343f")
  tab.click("#1c1a1e")
  choose_preset(tab, :orchard)
  tab.click("#d1343f")
  tab.click("Undo")
  expect chosen_color(tab) == "#d1343f" and tab.count(css(".swatches button")) == 4
}

test "a choice outlasts the Undo of a later line, but a click on the pen's own color is no choice" {
  tab = open_blank_sprite()
  (clicked, expected) = each(("#21634a", "#21634a"), ("#8d88a0", "#ff00ff"))
  type_color(tab, "Add color", "#ff00ff")
  choose_preset(tab, :orchard)
  tab.click(clicked)
  draw_by_keys(tab, [:right])
  for _ in 0..2 { tab.click("Undo") }

  expect chosen_color(tab) == expected
}

test "a chosen color that the earlier palette lacks is lost to Undo, and comes back with Redo" {
  tab = open_blank_sprite(size: 16)
  tab.click("#d1343f")
  choose_preset(tab, :arcade)
  expect chosen_color(tab) == "#ff004d"
  tab.click("#00e436")
  tab.click("Undo")
  expect chosen_color(tab) == "#d1343f"
  tab.click("Redo")
  expect chosen_color(tab) == "#00e436"
}

test "a color that Pick color took from a pixel is a choice, which Undo leaves alone" {
  tab = open_blank_sprite(size: 16)
  tab.click("#21634a")
  draw(tab, [(2, 2)])
  tab.click("#d1343f")
  type_color(tab, "Add color", "#ff00ff")
  tab.click("Pick color")
  draw(tab, [(2, 2)])
  tab.click("Undo")
  expect saved_palette(tab).size == 29 and chosen_color(tab) == "#21634a"
}

// Orchard has the red, so it can come to be in a palette twice, or at another place.
table Hue | hex: Str {
  magenta | "#ff00ff"
  blue    | "#2060ff"
  red     | "#d1343f"
}

type PageStep = add(Hue) | recolor(Hue) | switch(Preset) | line
type PageSteps = List<PageStep> where it.size <= 5

fn take_step(tab: BrowserTab, step: PageStep) {
  match step {
    :add(hue) => type_color(tab, "Add color", hue.hex)
    :recolor(hue) => type_color(tab, "Edit color", hue.hex)
    :switch(preset) => choose_preset(tab, preset)
    :line => draw_by_keys(tab, [:right])
  }
}

fn choose_solid(tab: BrowserTab, at: Int) {
  tab.click(css(".swatches button:nth-child({2 + at % (tab.count(css(".swatches button")) - 1)})"))
}

// Returns the pen's color before each step that changed something.
fn take_steps(tab: BrowserTab, steps: PageSteps) -> List<Text> {
  var held = List<Text>()
  for step in steps {
    (color, sprite) = (chosen_color(tab), saved_sprite(tab))
    take_step(tab, step)
    if saved_sprite(tab) != sprite { held.push(color) }
  }

  held
}

test "if no color is chosen, each Undo gives the pen the one it had before that step or its Redo" (
  first: u8,
  steps: PageSteps,
) {
  set_time_limit(2m)
  tab = open_blank_sprite(size: 16)
  choose_solid(tab, first)
  var held = take_steps(tab, steps)
  for _ in 0..2 {
    for color in held.reversed() {
      tab.click("Undo")
      expect chosen_color(tab) == color
    }

    for edit color in held {
      color = chosen_color(tab)
      tab.click("Redo")
    }
  }
}

test "Undo leaves the pen with a color that was chosen since, for as long as the palette has it" (
  steps: PageSteps,
  choice: u8,
) {
  set_time_limit(2m)
  tab = open_blank_sprite(size: 16)
  held = take_steps(tab, steps)

  // One of the two has to be a change.
  for at in [Int(choice) + 1, choice] { choose_solid(tab, at) }

  chosen = chosen_color(tab)
  for _ in held {
    tab.click("Undo")
    if tab.count(css(".swatches [aria-label='{chosen}']")) == 0 { break }
    expect chosen_color(tab) == chosen
  }
}
