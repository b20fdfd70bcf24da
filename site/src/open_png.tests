import test_tabs { BrowserTab, css, open_tab, role }
import ./grid { square }
import ./helpers { sprite_of }
import ./page_helpers {
  draw, draw_by_keys, drop, heading, open_blank_sprite, open_kept, saved_sprite, start_sprite,
}
import ./png
import ./png_helpers { Format, box_pixel, box_png, file_of, header_of, rgba_png }
import ./point { Point }
import ./sprite { Pixel }

with test_tabs

fn notices(tab: BrowserTab) -> Text { tab.texts(css(".toast")).join("\n") }

fn fill_the_ring(tab: BrowserTab) {
  tab.click("Fill")
  tab.click("#3f7ad1")
  draw(tab, [(12, 12)])
}

test "a sprite that's saved at any scale opens at once as it was, and a fill does what it did" {
  set_time_limit(2m)
  tab = open_blank_sprite(size: 32)
  tab.type("Add color", "#123456")
  tab.click("#541a38")
  draw(tab, [
    (12, 4), (19, 4), (25, 7), (28, 15), (25, 24), (15, 27), (6, 24), (3, 15), (6, 7), (12, 4),
  ])
  for (tool, place) in [("Shade", (12, 12)), ("Pencil", (16, 16)), ("Soften", (12, 4))] {
    tab.click("#d1343f")
    tab.click(tool)
    draw(tab, [place])
  }

  sprite = saved_sprite(tab)
  expect sprite.palette.colors.size == 30
  expect sprite.points().any(point => sprite.at(point).role == :soft)
  for label in [
    "Real size, 32 × 32", "2 times, 64 × 64", "4 times, 128 × 128", "8 times, 256 × 256",
  ] {
    tab.click("Save PNG")
    tab.click(label)
  }

  files = tab.downloads()
  expect files.size == 4
  fill_the_ring(tab)
  filled = saved_sprite(tab)
  expect filled != sprite and filled.at(Point { x: 16, y: 16 }) == Pixel { ink: 8, role: :line }

  for file in files {
    start_sprite(tab, 16)
    tab.click("Your own")
    tab.click("Handheld, 4 colors")
    tab.reload()
    drop(tab, file.name, file.body)
    expect tab.count(role(:dialog)) == 0 and saved_sprite(tab) == sprite
    expect heading(tab) == ["Opening changed no pixels."]
    fill_the_ring(tab)
    expect saved_sprite(tab) == filled
  }
}

test "the button opens a file too, as one step of Undo, even if it's the sprite that's there" {
  (earlier, sprite) = (sprite_of("444"), sprite_of("#3\n.5"))
  tab = open_kept(earlier)
  tab.add_file("mine.png", "image/png", png.encode(sprite, 4))
  for _ in 0..2 { tab.type(css("input[type=file]"), "mine.png") }

  for expected in [sprite, sprite] {
    expect saved_sprite(tab) == expected
    tab.click("Undo")
  }

  expect saved_sprite(tab) == earlier and tab.is_disabled("Undo")
}

test "a refusal says why, and leaves the sprite, Undo and Redo as they were" {
  tab = open_blank_sprite(size: 16)
  draw_by_keys(tab, [:right])
  one_line = saved_sprite(tab)
  draw_by_keys(tab, [:down])
  two_lines = saved_sprite(tab)
  tab.click("Undo")

  drop(tab, "cat.png", "meow")
  expect notices(tab).contains("cat.png is not a PNG.")
  drop(tab, "half.png", box_png()[..box_png().size / 2])
  expect notices(tab).contains("half.png is damaged")
  drop(tab, "wide.png", file_of(header_of(2000, 30), []))
  expect notices(tab)
    .contains("wide.png is too large, at 2000 × 30. The limit is 64 × 64, or 1024 ×")
  drop(tab, "dot.png", rgba_png(64, 96, (x, y) => if x + y == 0 {
    0xff
  } else {
    box_pixel(x / 4, y / 4)
  }))

  expect notices(tab).contains("dot.png is too large, at 64 × 96. The limit is 64 × 64")

  expect saved_sprite(tab) == one_line
  tab.click("Redo")
  expect saved_sprite(tab) == two_lines
}

test "a file that's dropped on a dialog is opened, and closes it" {
  tab = open_tab("/")
  tab.click(each("New", "How it works"))
  tab.add_file("mine.png", "image/png", png.encode(sprite_of("#"), 1))
  tab.drop_files(role(:dialog), ["mine.png"])
  expect tab.count(role(:dialog)) == 0 and saved_sprite(tab).size == square(1)
}

test "of several files that are dropped at once, the first is opened" {
  tab = open_tab("/")
  tab.add_file("first.png", "image/png", png.encode(sprite_of("#"), 1))
  tab.add_file("second.png", "image/png", png.encode(sprite_of("##"), 1))
  tab.drop_files(css(".hint"), ["first.png", "second.png"])
  expect saved_sprite(tab).size == square(1)
}

test "the largest picture opens, at 16 bits to a channel and with a color for each block" {
  set_time_limit(2m)
  rows = List.filled_by(64, y => {
    row = List.filled_by(1024, x => [u8(x / 16 * 4), 1, u8(y * 4), 2, 3, 4, 0xff, 0xff])

    // The first row of a block is stored plainly, and the others as the same as the one above.
    [u8(0)]
      + row.flat_map(pixel => pixel[..])
      + List.filled(15, [u8(2)] + List.filled(8192, u8(0))).flat_map(same => same)
  })

  tab = open_tab("/")
  header = header_of(1024, 1024, format: Format { depth: 16 })
  drop(tab, "large.png", file_of(header, rows.flat_map(row => row)))
  tab.click("Open")
  expect saved_sprite(tab).size == square(64) and heading(tab) == ["Opening changed 4,096 pixels."]
}
