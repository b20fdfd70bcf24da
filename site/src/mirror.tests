import ./comparison { compare }
import ./grid { square }
import ./helpers { bulge, grays, points, sprite_of, text_of, through }
import ./palette { clear }
import ./revision { Revision }
import ./sprite { Sprite }

expect twin_of(Point { x: 2, y: 3 }, square(16)) == Point { x: 13, y: 3 }
expect twin_of(Point { x: 2, y: 1 }, Grid { width: 5, height: 3 }) == Point { x: 2, y: 1 }

test "a plain line and its twin are drawn or erased alike, and what was there isn't reflected" {
  earlier = Revision(sprite_of("23.45\n2..#."))
  stroke = through([(0, 0), (1, 1), (2, 1)])
  expect text_of(earlier.with_plain_line(stroke, 1, mirror: :on).sprite) == "#3.4#\n2###."
  expect text_of(earlier.with_plain_line(stroke, clear, mirror: :on).sprite) == ".3.4.\n2...."
}

test "a pixel that's tidied away leaves what was under it, on each side" {
  earlier = Revision(sprite_of("22.44\n22.44"))
  revision = earlier.with_tidy_line(through([(0, 0), (1, 0), (1, 1)]), 1, mirror: :on)
  expect text_of(revision.before) == "##.##\n2#.#4"
  expect text_of(revision.sprite) == "#2.4#\n2#.#4"
}

fn blank_revision(size: Grid) -> Revision { Revision(Sprite(size, grays)) }

test "the comparison marks what the twin lost and gained, and magnifies both lines" {
  compared = compare(blank_revision(square(32)).with_tidy_line(through(bulge), 1, mirror: :on))
  expect compared.removed == points([(6, 2), (25, 2)])
  expect compared.added == points([(6, 3), (25, 3)])
  expect compared.frame.left == 0 and compared.frame.width == 32
}

test "a clear line stays as drawn if tidying its twin would cut a wall" {
  diamond = through([(25, 3), (29, 7), (25, 11), (21, 7), (25, 3)])
  earlier = blank_revision(square(32)).with_plain_line(diamond, 1)
  expect earlier.with_tidy_line(through(bulge), clear, mirror: :on).sprite == earlier.sprite
}

test "a sprite that's drawn wholly with Mirror on reads the same from the right" (
  size: Grid,
  scribbles: [[(u8, u8); 3]; 3],
) {
  set_time_limit(2m)
  strokes = scribbles.map(places => {
    through(places.map(((x, y)) => (x % size.width, y % size.height)))
  })

  revision = blank_revision(size)
    .with_plain_line(strokes[0], 1, mirror: :on)
    .with_plain_line(strokes[1], clear, mirror: :on)
    .with_tidy_line(strokes[2], 1, mirror: :on)
  for sprite in [revision.before, revision.sprite] {
    expect sprite.is_line(strokes[2].start()) and sprite.is_line(strokes[2].end())
    for row in text_of(sprite).lines() { expect row.bytes.reversed() == row.bytes }
  }
}
