// Ways to draw on the page as a person would, and to read its canvases back.
import json
import test_tabs { BrowserTab, TestColor, css, open_blank_tab, open_tab }
import ./palette { Preset }
import ./point { Point }
import ./sprite { Sprite }

pub const board = "Drawing grid"

pub fn open_blank_sprite(size: Int = 48) -> BrowserTab {
  tab = open_tab("/")
  start_sprite(tab, size)
  tab
}

pub fn start_sprite(tab: BrowserTab, size: Int) {
  tab.click("New")
  tab.click("{size} × {size}")
}

// A tab whose browser has kept this sprite from an earlier visit.
pub fn open_kept(sprite: Sprite) -> BrowserTab {
  tab = open_blank_tab()
  tab.store(:local, "sprite", json.encode(sprite))
  tab.visit("/")
  tab
}

// The sprite that a reload would bring back.
pub fn saved_sprite(tab: BrowserTab) -> Sprite {
  json.try_decode<Sprite>(tab.stored(:local, "sprite") else "") else panic("no sprite is saved")
}

// Its pixels that are lines, row by row.
pub fn saved_lines(tab: BrowserTab) -> List<Point> {
  sprite = saved_sprite(tab)
  sprite.points().filter(point => sprite.is_line(point))
}

// Its solid colors.
pub fn saved_palette(tab: BrowserTab) -> List<Text> {
  saved_sprite(tab).palette.colors.map(color => color.hex())
}

pub table Arrow | x: Int | y: Int | opposite: Str {
  left          | -1     | 0      | "right"
  right         | 1      | 0      | "left"
  up            | 0      | -1     | "down"
  down          | 0      | 1      | "up"
}

// Draws from the cursor, and then moves it back there. Keys need no layout, so this is quick.
pub fn draw_by_keys(tab: BrowserTab, arrows: [Arrow]) {
  tab.press_in(board, "space")
  for arrow in arrows { tab.press(arrow.name) }
  tab.press("space")
  for arrow in arrows.reversed() { tab.press(arrow.opposite) }
}

fn pixels_across(tab: BrowserTab, canvas: Str) -> Int {
  (tab.attribute(canvas, "width") else "").to_int() else panic("the canvas has no width")
}

fn middle(pixel: Int, cell: F64) -> F64 { ((F64(pixel) + 0.5) * cell).floor() }

// Where the middle of a pixel is on the board.
pub fn place_of(tab: BrowserTab, x: Int, y: Int) -> (F64, F64) {
  cell = tab.bounding_box(board).width / F64(pixels_across(tab, css(".board canvas")))
  (middle(x, cell), middle(y, cell))
}

pub fn point_at(tab: BrowserTab, x: Int, y: Int) {
  (left, top) = place_of(tab, x, y)
  tab.point_at(board, left, top)
}

// Drags through these pixels, and doesn't let go.
pub fn begin_line(tab: BrowserTab, pixels: [(Int, Int)]) {
  point_at(tab, pixels[0].0, pixels[0].1)
  tab.pointer_down()
  for (x, y) in pixels[1..] { point_at(tab, x, y) }
}

pub fn draw(tab: BrowserTab, pixels: [(Int, Int)]) {
  begin_line(tab, pixels)
  tab.pointer_up()
}

// The marks for some of the Orchard palette's colors. The reds are numbered from dark to light.
fn mark_of(color: TestColor) -> Str {
  if color.a == 0 { return "." }
  match color.r * 0x10000 + color.g * 0x100 + color.b {
    0x231a2e => "#"
    0x8f1f40 => "1"
    0xd1343f => "2"
    0xf2705c => "3"
    0x8d88a0 => "+"
    else => "?"
  }
}

// The top left part of a canvas, as rows of marks.
pub fn canvas_text(tab: BrowserTab, canvas: Str, width: Int, height: Int) -> Text {
  cell = tab.bounding_box(canvas).width / F64(pixels_across(tab, canvas))
  rows = List.filled_by(height, y => {
    colors = List.filled_by(width, x => tab.color_at(canvas, middle(x, cell), middle(y, cell)))
    colors.map(color => Text(mark_of(color))).join("")
  })

  rows.join("\n")
}

pub fn board_text(tab: BrowserTab, width: Int, height: Int) -> Text {
  canvas_text(tab, css(".board canvas"), width, height)
}

pub fn marks(tab: BrowserTab, version: Str, kind: Str) -> Text {
  tab.attribute(css("[aria-label='{version}'] path.{kind}"), "d") else ""
}

pub fn chosen_color(tab: BrowserTab) -> Text { tab.name_of(css(".swatches [aria-pressed=true]")) }

pub fn heading(tab: BrowserTab) -> List<Text> { tab.texts(css(".comparison h2")) }

pub fn drop(tab: BrowserTab, name: Str, bytes: [u8]) {
  tab.add_file(name, "image/png", bytes)
  tab.drop_files(css(".studio"), [name])
}

// Puts a color straight into "Edit color" or "Add color", without opening the picker.
pub fn type_color(tab: BrowserTab, field: Str, hex: Str) {
  tab.type(field, hex)
  tab.press("tab")
}

pub fn choose_preset(tab: BrowserTab, preset: Preset) {
  tab.click(css("[aria-label=Palette] header > button"))
  tab.click("{preset.title}, {preset.palette().colors.size} colors")
}
