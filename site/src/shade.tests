import ./grid { square }
import ./helpers { grays, midpoint_circle, sprite_of, text_of }
import ./palette { Preset }

const box = """
  ############
  #..........#
  #..........#
  ############
  """

const ball = """
  ....#####....
  ..##.....##..
  .#.........#.
  .#.........#.
  #...........#
  #...........#
  #...........#
  #...........#
  #...........#
  .#.........#.
  .#.........#.
  ..##.....##..
  ....#####....
  """

fn shaded(text: Str, shading: Shading) -> Sprite {
  var sprite = sprite_of(text)
  shade(edit sprite, Point { x: 6, y: 2 }, 3, shading)
  sprite
}

// The box's ten columns rank 95, 85 and so on down to 5.
test "a flat shape goes from highlight to shadow, with a checker between each two colors" {
  expect text_of(shaded(box, Shading { light: :left, form: :flat })) == """
    ############
    #4343333222#
    #4433332322#
    ############
    """
}

test "bands have no checkers" {
  expect text_of(shaded(box, Shading { light: :right, form: :flat, pattern: :bands })).lines()[1..3]
    == ["#2223333344#", "#2223333344#"]
}

// The twenty columns rank 2, 7 and so on up to 97.
test "a graded pattern adds a quarter of the next color at each step" {
  wall = "#".repeat(22)
  strip = [wall, "#{".".repeat(20)}#", "#{".".repeat(20)}#", wall].join("\n")
  rows = text_of(shaded(strip, Shading { light: :right, form: :flat, pattern: :graded })).lines()
  expect rows[1..3] == ["#22223232333333334344#", "#22232323333334343444#"]
}

test "a ball is bright toward the light and dark at its far rim" (light: Light, pattern: Pattern) {
  sprite = shaded(ball, Shading { light, pattern })
  (near, far) = if light.x * light.y == 0 { (4, 5) } else { (3, 4) }
  expect sprite.at(Point { x: 6 + near * light.x, y: 6 + near * light.y }).ink == 4
  expect sprite.at(Point { x: 6 - far * light.x, y: 6 - far * light.y }).ink == 2
}

// On a true ball, the brightest point is about half of the way from the middle to the rim.
test "the largest ball's highlight is well in from its rim" {
  var sprite = Sprite(square(64), grays)
  sprite.stamp(midpoint_circle(30), Pixel { ink: 1, role: :line })
  shade(edit sprite, Point { x: 31, y: 31 }, 3, Shading { light: :left, pattern: :bands })
  lit = sprite.points().filter(point => point.y == 31 and sprite.at(point).ink == 4)
  expect 12 <= 31 - lit.sum(point => point.x) / lit.size <= 17
}

test "shading again replaces the old shading" (first: Shading, second: Shading) {
  expect shaded(text_of(shaded(ball, first)), second) == shaded(ball, second)
}

test "a spot on a ball doesn't dent it" {
  var spotted = sprite_of(ball)
  spotted.set(Point { x: 7, y: 7 }, Pixel { ink: 1, role: :line })
  expect changed_by_spot(shaded(text_of(spotted), Shading {})) <= 3
}

fn changed_by_spot(spotted: Sprite) -> Int {
  plain = shaded(ball, Shading {})
  plain.points().count(point => plain.at(point) != spotted.at(point))
}

test "a shape of one pixel gets the base color" (shading: Shading) {
  var sprite = sprite_of(".#.\n#.#\n.#.")
  shade(edit sprite, Point { x: 1, y: 1 }, 3, shading)
  expect text_of(sprite) == ".#.\n#3#\n.#."
}

test "a line, an open shape and the clear ink are refused" {
  var sprite = sprite_of(box)
  expect shade(edit sprite, Point { x: 0, y: 0 }, 3, Shading {}) fails Refusal.on_line
  expect shade(edit sprite, Point { x: 5, y: 8 }, 3, Shading {}) fails Refusal.not_enclosed
  expect shade(edit sprite, Point { x: 1, y: 1 }, 0, Shading {}) fails Refusal.no_color
}

test "a color's ramp is its neighbors in its own row of the palette" {
  base = each(7, 8, 9, 10, 13, 14, 15, 16, 19, 20, 21, 22, 25, 26, 27, 28)
  expect ramp_of(Preset.orchard.palette(), base)
    == Ramp { shadow: base - 1, base, highlight: base + 1 }
}

test "black has no shadow, and white has no highlight" {
  expect ramp_of(grays, 1) == Ramp { shadow: 1, base: 1, highlight: 2 }
  expect ramp_of(grays, 5) == Ramp { shadow: 4, base: 5, highlight: 5 }
}
