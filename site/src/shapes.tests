import ./grid { square }
import ./helpers { sprite_of, text_of }

const diamond = """
  ...#...
  ..#.#..
  .#232#.
  ..#.#..
  ...#...
  """

test "a fill covers earlier paint, and doesn't leak through a diagonal line" {
  var sprite = sprite_of(diamond)
  fill(edit sprite, Point { x: 3, y: 1 }, 4)
  expect text_of(sprite) == """
    ...#...
    ..#4#..
    .#444#.
    ..#4#..
    ...#...
    """
}

test "a fill on a line recolors all of that line, which is still a wall" {
  var sprite = sprite_of("#..#\n.#.#")
  fill(edit sprite, Point { x: 0, y: 0 }, 3)
  expect sprite.at(Point { x: 1, y: 1 }) == Pixel { ink: 3, role: :line }
  expect sprite.at(Point { x: 3, y: 1 }).ink == 1
}

test "one missing pixel opens a shape" {
  middle = Point { x: 3, y: 2 }
  expect is_enclosed(shape_at(sprite_of(diamond), middle), square(7))
  expect not is_enclosed(shape_at(sprite_of(diamond.replace("2#", "2.")), middle), square(7))
}

test "a fill on a line stops where another color begins, and the clear ink takes the wall away" {
  var sprite = sprite_of("####\n....")
  sprite.set(Point { x: 2, y: 0 }, Pixel { ink: 3, role: :line })
  fill(edit sprite, Point { x: 0, y: 0 }, clear)
  expect text_of(sprite) == "..##"
}

test "a click on a line means that pixel, even if another line is beside it" {
  sprite = sprite_of("##.\n...\n...")
  expect line_near(sprite, Point { x: 0, y: 0 }) == Point { x: 0, y: 0 }
  expect line_near(sprite, Point { x: 2, y: 1 }) == Point { x: 1, y: 0 }
  expect line_near(sprite, Point { x: 2, y: 2 }) is none
}
