import ./grid { Grid }
import ./helpers { grays, sprite_of, text_of, through }
import ./palette { Preset }

test "a tidied line is compared with the line as drawn, and each lies on the earlier sprite" {
  revision =
    Revision(sprite_of("444.\n444.\n...5")).with_tidy_line(through([(0, 0), (1, 0), (1, 1)]), 1)
  expect text_of(revision.before) == "##4.\n4#4.\n...5"
  expect text_of(revision.sprite) == "#44.\n4#4.\n...5"

  kept = revision.untidied() else panic("the line was tidied")
  expect text_of(kept.sprite) == "##4.\n4#4.\n...5" and kept.untidied() is none
}

test "in another palette, an outline still holds a fill, and what's round it is still clear" (
  preset: Preset,
) {
  converted = Revision(sprite_of(".#.\n#5#\n.#.")).converted_to(preset.palette())
  expect text_of(converted.with_fill(Point { x: 1, y: 1 }, 2).sprite) == ".#.\n#2#\n.#."
}

test "on a grid of any shape, a scribble is tidied and softened, and a fill reaches every pixel" (
  size: Grid,
  start: (u8, u8),
  places: [(u8, u8); 3],
) {
  set_time_limit(2m)
  stroke = through(([start] + places[..]).map(((x, y)) => (x % size.width, y % size.height)))
  filled = Revision(Sprite(size, grays)).with_fill(stroke.start(), 5)
  expect filled.sprite.points().count(point => filled.sprite.at(point).ink == 5)
    == size.width * size.height

  sprite = filled.with_tidy_line(stroke, 1).with_soft_line(stroke.start(), :light).sprite
  expect sprite.size == size and sprite.is_line(stroke.start()) and sprite.is_line(stroke.end())
}

test "a line at the far end of a long grid is tidied, and its shape is shaded" {
  is_upright = each(false, true)
  size = if is_upright { Grid { width: 7, height: 40 } } else { Grid { width: 40, height: 7 } }
  box = [(30, 0), (33, 0), (34, 1), (35, 0), (39, 0), (39, 6), (30, 6), (30, 0)]
  stroke = through(box.map(((x, y)) => if is_upright { (y, x) } else { (x, y) }))
  lump = if is_upright { Point { x: 1, y: 34 } } else { Point { x: 34, y: 1 } }
  tidied = Revision(Sprite(size, grays)).with_tidy_line(stroke, 1)
  expect tidied.before.is_line(lump) and not tidied.sprite.is_line(lump)

  shaded = tidied.with_shading(lump, 3, Shading {}).sprite
  expect shaded.points().count(point => 2 <= shaded.at(point).ink <= 4) == 8 * 5
}

test "an area that reaches only the bottom or the right edge isn't shaded" {
  (size, cup) = each(
    (Grid { width: 9, height: 4 }, [(0, 3), (0, 0), (3, 0), (3, 3)]),
    (Grid { width: 4, height: 9 }, [(3, 0), (0, 0), (0, 3), (3, 3)]),
  )
  open = Revision(Sprite(size, grays)).with_plain_line(through(cup), 1)
  expect open.with_shading(Point { x: 1, y: 1 }, 3, Shading {}) fails :not_enclosed
}

type Row = Int where 0 <= it <= 3

// Ink 6 is a second swatch of the black that ink 1 has.
test "Fill and Soften give the same picture, whichever swatch of a color drew each pixel" (
  rows: [Row; 3],
  twins: List<u8>,
) {
  line = through([(0, rows[0]), (5, rows[1]), (11, rows[2])]).points
  palette = Palette { colors: grays.colors + [grays.colors[0]] }
  plain = pen.with_line(Sprite(Grid { width: 12, height: 4 }, palette), line, 1)
  mixed = pen.with_line(plain, twins.map(at => line[at % line.size]), 6)
  (expected, found) = (Revision(plain), Revision(mixed))
  expect found.with_fill(line[0], 3).sprite.picture()
    == expected.with_fill(line[0], 3).sprite.picture()
  expect found.with_soft_line(line[0], :light).sprite.picture()
    == expected.with_soft_line(line[0], :light).sprite.picture()
}
