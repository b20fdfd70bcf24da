// Shades an enclosed shape in three of the palette's colors, with checkers where they meet.
import ./color { Tone }
import ./light { Form, Light, brightnesses }
import ./palette { Ink, Palette, clear }
import ./point { Point }
import ./shapes { in_same_shape, is_enclosed, is_shut_in, shape_at }
import ./sprite { Pixel, Sprite }

pub table Pattern | title: Str {
  checker         | "Checker"
  graded          | "Graded"
  bands           | "Bands"
}

pub data Shading { light: Light = :top_left, form: Form = :round, pattern: Pattern = :checker }

pub data Ramp { shadow: Ink, base: Ink, highlight: Ink }

pub type Refusal = on_line | not_enclosed | no_color

// The closest darker and lighter relatives of `base`. If there's none, it's `base` again.
pub fn ramp_of(palette: Palette, base: Ink) -> Ramp {
  claim result.base == base
  claim result.shadow == base or is_lighter(palette, base, result.shadow)
  claim result.highlight == base or is_lighter(palette, result.highlight, base)

  Ramp { shadow: relative(palette, base, -1.0), base, highlight: relative(palette, base, 1.0) }
}

// Both are solid colors.
spec fn is_lighter(palette: Palette, ink: Ink, other: Ink) -> Bool {
  palette.has(ink)
    and palette.has(other)
    and palette.color(ink) is some(light)
    and palette.color(other) is some(dark)
    and light.tone().lightness > dark.tone().lightness
}

fn relative(palette: Palette, base: Ink, direction: F64) -> Ink {
  tone = palette.color(base)?.tone() else return base
  ideal = Tone { ..tone, lightness: tone.lightness + 0.13 * direction }
  palette.nearest_where(ideal, other => (other.lightness - tone.lightness) * direction >= 0.04)
    else base
}

pub fn shade(edit sprite: Sprite, start: Point, base: Ink, shading: Shading) {
  require sprite.contains(start)
  claim succeeds == (base != clear and is_shut_in(old sprite, start))
  claim if fails { identical(sprite, old sprite) }
  claim sprite.size == old sprite.size and sprite.palette == old sprite.palette

  // All of the shape is painted in the color's ramp, and no other pixel changes.
  claim every point: Point {
    if succeeds and in_same_shape(old sprite, start, point) {
      is_paint_of(sprite.at(point), ramp_of(sprite.palette, base))
    } else if sprite.contains(point) {
      sprite.at(point) == (old sprite).at(point)
    }
  }

  if sprite.palette.color(base) is none { fail Refusal.no_color }
  if sprite.is_line(start) { fail Refusal.on_line }
  shape = shape_at(sprite, start)
  if not is_enclosed(shape, sprite.size) { fail Refusal.not_enclosed }

  ramp = ramp_of(sprite.palette, base)
  shares = ranks(brightnesses(shape, sprite.size, shading.form, shading.light))
  for at, point in shape {
    invariant every done in shape[..at] { is_paint_of(sprite.at(done), ramp) }

    sprite.set(point, Pixel { ink: ramp.ink_at(point, level(shading.pattern, shares[at])) })
  }
}

spec fn is_paint_of(pixel: Pixel, ramp: Ramp) -> Bool {
  pixel.role == :paint
    and pixel.ink != clear
    and (pixel.ink == ramp.shadow or pixel.ink == ramp.base or pixel.ink == ramp.highlight)
}

// What percentage of the values are below each one, counting half of its ties. Going by rank gives
// every shape the same share of shadow and highlight, however thin it is.
fn ranks(values: [F64]) -> List<Int> {
  // Rounding makes ties of pixels that mirror each other.
  rounded = values.map(value => (value * 10_000.0).round().to_int_clamped())
  sorted = rounded.sorted()
  rounded.map(value => {
    below = sorted.partition_point(other => other < value)
    up_to = sorted.partition_point(other => other <= value)
    50 * (below + up_to) / sorted.size
  })
}

// Level 0 is all shadow, 4 is all base and 8 is all highlight. Those between mix two, in quarters.
table level(pattern: Pattern, rank: Int) -> Int {
  :checker | 0..17  => 0
  :checker | 17..42 => 2
  :checker | 42..68 => 4
  :checker | 68..90 => 6
  :graded  | 0..12  => 0
  :graded  | 12..22 => 1
  :graded  | 22..34 => 2
  :graded  | 34..45 => 3
  :graded  | 45..62 => 4
  :graded  | 62..73 => 5
  :graded  | 73..84 => 6
  :graded  | 84..93 => 7
  :bands   | 0..30  => 0
  :bands   | 30..82 => 4
  _        | _      => 8
}

// The pattern is tied to the grid and not to the shape, so checkers line up across the sprite.
fn Ramp.ink_at(self, point: Point, level: Int) -> Ink {
  order = [[0, 2], [3, 1]]
  [@shadow, @base, @highlight][(level + 3 - order[point.y % 2][point.x % 2]) / 4]
}
