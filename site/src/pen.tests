import ./helpers { grays, shaky_sides, sprite_of, text_of, through }
import ./shapes { is_enclosed, shape_at }

test "a pixel that's tidied away leaves what was under it" {
  var sprite = sprite_of("444.\n444.\n....")
  _ = draw_tidy(edit sprite, through([(0, 0), (1, 0), (1, 1)]), 1)
  expect text_of(sprite) == "#44.\n4#4."
}

test "the clear ink rubs out a line, and leaves no wall" {
  var sprite = sprite_of("###\n...")
  draw_plain(edit sprite, through([(1, 0), (1, 1)]), clear)
  expect text_of(sprite) == "#.#"
}

// This line bulges up by a pixel, which the pen would otherwise iron out.
const bulge = [(0, 3), (5, 3), (6, 2), (7, 3), (13, 3)]

test "a line still meets the loose end of an earlier one that it touched" {
  var sprite = sprite_of("......#.......\n......#.......")
  _ = draw_tidy(edit sprite, through(bulge), 1)
  expect sprite.is_line(Point { x: 5, y: 2 })
    or sprite.is_line(Point { x: 6, y: 2 })
    or sprite.is_line(Point { x: 7, y: 2 })
}

test "a loop that was closed against its own side stays closed" (seed: u8) {
  var rough = shaky_sides(seed, [(4, 22), (5, 3), (16, 3), (16, 12)])
  side = rough.points.first_where(point => point.y == 12) else panic("the stem passes this row")
  rough.extend_to(Point { x: side.x + 1, y: 12 })
  var sprite = Sprite(24, grays)
  _ = draw_tidy(edit sprite, rough, 1)
  expect is_enclosed(shape_at(sprite, Point { x: 10, y: 7 }), 24)
}
