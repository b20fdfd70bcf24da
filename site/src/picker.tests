// These work the browser's own color picker. It sends its `change` only after the press that closed
// it has reached the page, which a color that's typed into the field can't show.
import test_tabs { BrowserTab, css, open_tab }
import ./page_helpers { board, chosen_color, saved_sprite, start_sprite }

with test_tabs

fn open_grid(browser: Str = "tab") -> BrowserTab {
  tab = open_tab("/", browser: browser)

  // Asking for layout moves the test to Chromium, since the simulated browser has no picker.
  _ = tab.bounding_box(board)
  start_sprite(tab, 16)
  tab
}

fn solid_colors(tab: BrowserTab) -> List<Text> {
  saved_sprite(tab).palette.colors.map(color => color.hex())
}

// Holds the Up key in the open picker, which lightens its color, until it has reached this one.
fn lighten_to(tab: BrowserTab, field: Str, hex: Str) {
  for _ in 0..500 {
    if tab.value(field) == hex { return }
    tab.press("up")
  }

  panic("the picker never reached {hex}")
}

fn click_top_bar(tab: BrowserTab) { tab.click(css(".top-bar h1")) }

test "a second pick that's closed by a click elsewhere takes effect, as the first did" {
  set_time_limit(2m)
  tab = open_grid()
  field = each("Edit color", "Add color")
  for (from, to) in [("#21634a", "#48d59f"), ("#8f1f40", "#ff3874")] {
    tab.click(from)
    tab.press_in(field, "enter")
    lighten_to(tab, field, to)
    click_top_bar(tab)
  }

  colors = solid_colors(tab)
  if field == "Edit color" {
    expect colors.size == 29 and colors[18] == "#48d59f" and colors[6] == "#ff3874"
  } else {
    expect colors.size == 31 and colors[29..] == ["#48d59f", "#ff3874"]
  }

  expect chosen_color(tab) == "#ff3874"
}
