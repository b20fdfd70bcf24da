import test_tabs { BoundingBox, BrowserTab, css, open_tab, role, wait }
import ./grid { Grid }
import ./helpers { hexes, sprite_of }
import ./page_helpers {
  canvas_text, draw, draw_by_keys, drop, heading, marks, open_blank_sprite, open_kept, saved_sprite,
}
import ./palette { Preset }
import ./png
import ./png_helpers { box_png, file_of, rgba_png }
import ./png_reader { decode, find_chunk }
import ./point { Point }

with test_tabs

fn status(tab: BrowserTab) -> Text { tab.texts(css("dialog [role=status]")).join("") }

fn offered(tab: BrowserTab) -> List<Text> { tab.texts(css("dialog label:has([type=radio])")) }

fn listed(tab: BrowserTab) -> List<Text> { tab.texts(css(".line-colors label")) }

fn ticked(tab: BrowserTab) -> List<Text> {
  listed(tab).filter(hex => tab.is_checked(role(:checkbox, hex)))
}

fn use_tool(tab: BrowserTab, tool: Str, color: Str, x: Int, y: Int) {
  tab.click(color)
  tab.click(tool)
  draw(tab, [(x, y)])
}

test "the box opens in its own colors with its outline as a line, and can be worked on and saved" {
  tab = open_tab("/")
  drop(tab, "box.png", box_png())
  expect tab.is_checked("Its own colors") and ticked(tab) == ["#101010"]
  expect status(tab) == "No pixels will differ from the file in color or opacity."
  tab.click("Open")
  expect saved_sprite(tab).size == Grid { width: 16, height: 24 }
  expect tab.count(css(".swatches button")) == 3
  expect saved_sprite(tab).palette.colors.map(color => color.hex()) == ["#101010", "#3050c0"]

  for label in ["Real size, 16 × 24", "2 times, 32 × 48"] {
    tab.click("Save PNG")
    tab.click(label)
  }

  expect tab.downloads().map(file => decode(file.body)) == [decode(box_png()), decode(box_png(2))]

  use_tool(tab, "Fill", "Clear", 5, 5)
  expect heading(tab) == ["The fill changed 180 pixels."]
  use_tool(tab, "Shade", "#3050c0", 0, 0)
  expect tab.has_text(css(".toast"), "open to the edge")
  use_tool(tab, "Shade", "#3050c0", 5, 20)
  expect heading(tab) == ["Shading changed 180 pixels."]
}

test "with no color ticked nothing stops a fill, and two Undos bring back the earlier sprite" {
  earlier = sprite_of("#3\n.5")
  tab = open_kept(earlier)
  drop(tab, "box.png", box_png())
  tab.click(role(:checkbox, "#101010"))
  tab.click("Open")
  use_tool(tab, "Fill", "#101010", 5, 5)
  expect hexes(saved_sprite(tab)) == List.filled(384, "#101010")
  for _ in 0..2 { tab.click("Undo") }

  expect saved_sprite(tab) == earlier and tab.is_disabled("Undo")
}

test "an enlarged box is reduced if it has to be, and is then kept between visits and tabs" {
  set_time_limit(2m)
  (scale, size) = each((4, Grid { width: 16, height: 24 }), (2, Grid { width: 32, height: 48 }))
  (tab, other) = (open_tab("/"), open_tab("/"))
  drop(tab, "box.png", box_png(scale))
  tab.click("Open")
  expect heading(tab) == ["Opening changed no pixels."]
  tab.reload()
  for shown in [tab, other] {
    expect shown.texts(css(".hint .number")) == ["{size.width} × {size.height}"]
  }
}

fn ghostly_png() -> List<u8> {
  rgba_png(4, 1, (x, _) => [0xf0f0f07f, 0xf0f0f080, 0x1c1a1eff, 0xff000000][x])
}

test "pixels that are partly see-through are counted, shown as they were, and marked" {
  (choice, light) = each(("My palette", "#f7f2e6"), ("Its own colors", "#f0f0f0"))
  tab = open_kept(sprite_of("#").converted_to(Preset.newsprint.palette()))
  drop(tab, "ghost.png", ghostly_png())
  tab.click(choice)
  expect status(tab) == "2 pixels will differ from the file in color or opacity."
  tab.click("Open")
  expect hexes(saved_sprite(tab)) == ["Clear", light, "#1c1a1e", "Clear"]
  expect heading(tab) == ["Opening changed 2 pixels."]
  expect marks(tab, "Now", "added") == "M0.2 0.2h.6v.6h-.6zM1.2 0.2h.6v.6h-.6z"
  before = role(:img, "Before, at real size")
  expect [0.0, 1.0, 2.0, 3.0].map(x => tab.color_at(before, x, 0.0).a) == [127, 128, 255, 0]
}

test "a file that gives the sprite that's already there is still compared with it" {
  tab = open_tab("/")
  for file in [rgba_png(1, 1, (_, _) => 0x231a2eff), rgba_png(1, 1, (_, _) => 0x231a2ef0)] {
    drop(tab, "dot.png", file)
    expect tab.is_checked("My palette") and offered(tab) == ["My palette", "Its own colors"]
    tab.click("Open")
  }

  expect heading(tab) == ["Opening changed 1 pixel."]
}

test "36 colors are too many to keep, and 35 make a full palette" {
  tab = open_tab("/")
  drop(tab, "36.png", rgba_png(6, 6, (x, y) => (x << 29) + (y << 21) + 0xff))
  expect offered(tab) == ["My palette"] and tab.is_checked("My palette")

  // This takes the first one's place in the dialog.
  tab.add_file("35.png", "image/png", rgba_png(6, 6, (x, y) => {
    if x + y == 0 { 0 } else { (x << 29) + (y << 21) + 0xff }
  }))

  tab.drop_files(css("dialog h2"), ["35.png"])
  expect tab.is_checked("Its own colors") and listed(tab).size == 35
  tab.click("Open")
  expect saved_sprite(tab).palette.colors.size == 35 and tab.is_disabled("Add color")
}

test "a picture that's all clear opens in my palette, with nothing to tick" {
  tab = open_kept(sprite_of("#"))
  drop(tab, "clear.png", rgba_png(2, 1, (_, _) => 0))
  expect offered(tab) == ["My palette"] and listed(tab) == []
  tab.click("Open")
  expect hexes(saved_sprite(tab)) == ["Clear", "Clear"]
}

test "a saved file with one pixel changed opens by the dialog, and has that pixel" {
  tab = open_kept(sprite_of("#3\n.5"))
  saved = png.encode(saved_sprite(tab), 1)
  extras = ["PLTE", "tRNS", "tiDy"].flat_map(name => {
    png.chunk(name, find_chunk(saved, name) else panic("a saved file has this chunk"))
  })

  drop(tab, "changed.png", file_of(saved[16..29], [0, 1, 3, 0, 1, 5], extras: extras))
  tab.click("Open")
  expect hexes(saved_sprite(tab)) == ["#000000", "#707070", "#000000", "#ffffff"]
}

test "switching Colors ticks just the result's darkest again, and the preview shows the lines" {
  tab = open_tab("/")
  drop(tab, "reds.png", rgba_png(3, 1, (x, _) => [0xf2705cff, 0x8f1f41ff, 0xd1343fff][x]))
  tab.click(role(:checkbox, "#f2705c"))
  expect ticked(tab) == ["#8f1f41", "#f2705c"]
  tab.click("My palette")
  expect listed(tab) == ["#8f1f40", "#d1343f", "#f2705c"] and ticked(tab) == ["#8f1f40"]
  expect status(tab) == "1 pixel will differ from the file in color or opacity."
  expect canvas_text(tab, role(:img, "Result, 3 × 1"), 3, 1) == "312"

  tab.click(role(:checkbox, "#d1343f"))
  lines = role(:img, "Its lines, in black")
  cell = tab.bounding_box(lines).width / 3.0
  expect [0.5, 1.5, 2.5].map(x => tab.color_at(lines, (x * cell).floor(), 5.0).a == 255)
    == [false, true, true]
  tab.click("Open")
  expect saved_sprite(tab).points().map(point => saved_sprite(tab).is_line(point))
    == [false, true, true]
}

test "my palette is the one in use, even if another tab changes it meanwhile" {
  (tab, other) = (open_tab("/"), open_tab("/"))
  drop(tab, "box.png", box_png())
  tab.click("My palette")
  other.click("Orchard")
  other.click("Newsprint, 2 colors")
  expect ticked(tab) == ["#1c1a1e"]
  tab.click("Open")
  expect saved_sprite(tab).palette == Preset.newsprint.palette()
}

test "Cancel and Escape leave the sprite, Undo and Redo as they were" {
  tab = open_blank_sprite(size: 16)
  draw_by_keys(tab, [:right])
  one_line = saved_sprite(tab)
  draw_by_keys(tab, [:down])
  two_lines = saved_sprite(tab)
  tab.click("Undo")
  drop(tab, "box.png", box_png())
  if each(true, false) { tab.click("Cancel") } else { tab.press("escape") }

  expect tab.count(role(:dialog)) == 0 and saved_sprite(tab) == one_line
  tab.click("Redo")
  expect saved_sprite(tab) == two_lines
}

test "the dialog works by keyboard" {
  tab = open_tab("/")
  tab.focus("New")
  tab.press("tab")
  expect tab.is_focused("Open PNG")
  drop(tab, "box.png", box_png())
  for key in ["up", "tab", "tab", "space", "tab", "tab", "enter"] { tab.press(key) }

  sprite = saved_sprite(tab)
  expect sprite.palette == Preset.orchard.palette() and sprite.is_line(Point { x: 5, y: 5 })
  expect tab.count(role(:dialog)) == 0
}

test "the dialog fits a phone, with a long name and 35 colors" {
  tab = open_tab("/")
  tab.resize(360, 640)
  drop(tab, "{"long".repeat(30)}.png", rgba_png(35, 64, (x, _) => (x << 26) + 0xff))
  box = tab.bounding_box(role(:dialog))
  expect box.x >= 0.0 and box.x + box.width <= 360.0 and box.y + box.height <= 640.0
  expect not tab.overflows_horizontally(role(:dialog))
  expect not tab.overflows_horizontally(css("dialog .choices"))
  tab.click("Open")
  expect saved_sprite(tab).size == Grid { width: 35, height: 64 }
}

fn is_within(inner: BoundingBox, outer: BoundingBox) -> Bool {
  outer.x <= inner.x <= outer.x + outer.width - inner.width
    and outer.y <= inner.y <= outer.y + outer.height - inner.height
}

test "with 35 colors, Open and Cancel stay in view, and hide no tick box that's reached" {
  set_time_limit(2m)
  (width, height) = each((1280, 800), (390, 800), (800, 390))
  tab = open_tab("/")
  tab.resize(width, height)
  drop(tab, "many.png", rgba_png(35, 35, (x, _) => (x << 26) + 0xff))
  wait(1s)  // The dialog grows into place.
  (frame, footer) = (tab.bounding_box(role(:dialog)), tab.bounding_box(css("dialog footer")))
  expect is_within(frame, BoundingBox { x: 0.0, y: 0.0, width: F64(width), height: F64(height) })
  for button in ["Open", "Cancel"] { expect is_within(tab.bounding_box(button), frame) }

  expect listed(tab).size == 35
  for hex in listed(tab) {
    tab.press("tab")
    box = tab.bounding_box(role(:checkbox, hex))
    expect tab.is_focused(role(:checkbox, hex))
    expect is_within(box, frame) and not box.overlaps(footer)
  }

  tab.click(role(:checkbox, "#880000"))
  tab.click("Open")
  expect saved_sprite(tab).is_line(Point { x: 34, y: 0 })
}
