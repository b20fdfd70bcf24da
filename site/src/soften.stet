// Softens a line's steps as an artist would, by tucking in-between colors of the palette into the
// crook of each one. A longer run gets a longer taper.
import ./color { Tone }
import ./palette { Ink, Palette, clear }
import ./point { Point, share_a_side, side_steps }
import ./shapes { line_at }
import ./sprite { Pixel, Sprite }

// What a game will show through the clear pixels. If it's unknown, edges there stay crisp.
pub table Scene | title: Str | lightness: F64? {
  light         | "Light"    | 0.97
  dark          | "Dark"     | 0.15
  unknown       | "Any"      | none
}

const longest_taper = 4

// `share` is how much of the line's color this pixel should take on.
data Touch { point: Point, share: F64 }

// Softens the whole line that passes through `start`.
pub fn soften(edit sprite: Sprite, start: Point, scene: Scene) {
  claim sprite.size == old sprite.size and sprite.palette == old sprite.palette
  spec line = line_at(old sprite, start)

  // Only paint that shares a side with that line changes, and it takes an in-between color.
  claim every point: Point {
    if sprite.contains(point) and sprite.at(point) != (old sprite).at(point) {
      borders(point, line) and is_softened(sprite.at(point), old sprite, point, start, scene)
    }
  }

  // Each pixel of each taper is softened, if the palette has a color for it.
  claim every touch in touches(old sprite, line) {
    if can_soften(old sprite, start, touch, scene) { sprite.at(touch.point).role == :soft }
  }

  line_tone = sprite.color_at(start)?.tone() else return
  planned = touches(sprite, line_at(sprite, start))
  for at, touch in planned {
    invariant every point: Point {
      if sprite.contains(point) and sprite.at(point) != (old sprite).at(point) {
        borders(point, line) and is_softened(sprite.at(point), old sprite, point, start, scene)
      }
    }

    invariant every done in planned[..at] {
      if can_soften(old sprite, start, done, scene) { sprite.at(done.point).role == :soft }
    }

    if sprite.at(touch.point).role != :paint { continue }
    ground = tone_under(sprite, touch.point, scene) else continue
    ink = blend(sprite.palette, ground, line_tone, touch.share) else continue
    sprite.set(touch.point, Pixel { ink, role: :soft })
  }
}

spec fn borders(point: Point, line: [Point]) -> Bool {
  any pixel in line { share_a_side(point, pixel) }
}

// `pixel` is a soft version of the paint at `point`, on its way to the line's color at `start`.
spec fn is_softened(
  pixel: Pixel,
  sprite: Sprite,
  point: Point,
  start: Point,
  scene: Scene,
) -> Bool {
  sprite.contains(point)
    and sprite.contains(start)
    and sprite.at(point).role == :paint
    and (sprite.at(point).ink != clear or scene != :unknown)
    and pixel.role == :soft
    and sprite.palette.has(pixel.ink)
    and sprite.palette.color(pixel.ink) is some(color)
    and sprite.color_at(start) is some(line)
    and tone_under(sprite, point, scene) is some(ground)
    and is_between(color.tone(), ground, line.tone())
}

spec fn can_soften(sprite: Sprite, start: Point, touch: Touch, scene: Scene) -> Bool {
  sprite.contains(start)
    and sprite.contains(touch.point)
    and sprite.at(touch.point).role == :paint
    and sprite.color_at(start) is some(color)
    and tone_under(sprite, touch.point, scene) is some(ground)
    and blend(sprite.palette, ground, color.tone(), touch.share) is not none
}

fn tone_under(sprite: Sprite, point: Point, scene: Scene) -> Tone? {
  if sprite.color_at(point) is some(color) { return color.tone() }
  Tone { lightness: try scene.lightness, a: 0.0, b: 0.0 }
}

// The palette's best stand-in for a mix of two colors. It's none if the palette has nothing between
// them, or nothing that's closer to the mix than the ground already is.
fn blend(palette: Palette, ground: Tone, line: Tone, share: F64) -> Ink? {
  spec ideal = ground + (line - ground) * share
  claim (result is none) == not any color in palette.colors {
    is_between(color.tone(), ground, line) and color.tone().distance(ideal) < ground.distance(ideal)
  }

  claim if result is some(ink) {
    ink != clear and palette.has(ink) and is_between(palette.colors[ink - 1].tone(), ground, line)
  }

  mix = ground + (line - ground) * share
  palette.nearest_where(mix, tone => {
    is_between(tone, ground, line) and tone.distance(mix) < ground.distance(mix)
  })
}

// It's plainly lighter than one of them, and darker than the other.
fn is_between(tone: Tone, a: Tone, b: Tone) -> Bool {
  min(a.lightness, b.lightness) + 0.03 < tone.lightness < max(a.lightness, b.lightness) - 0.03
}

// Each pixel of the line is tried as the riser of a step, facing each way.
fn touches(sprite: Sprite, line: [Point]) -> List<Touch> {
  claim every touch in result { sprite.contains(touch.point) and borders(touch.point, line) }

  // A taper starts in the crook of every step whose run is three pixels long or more.
  claim every riser in line {
    every along in side_steps {
      every down in side_steps {
        if is_long_step(sprite, Set.of(line), riser, along, down) {
          any touch in result { touch.point == riser.plus(along) }
        }
      }
    }
  }

  pixels = Set.of(line)
  var found = List<Touch>()
  for riser in line {
    for along in side_steps {
      for down in side_steps {
        if along.dot(down) == 0 { found.append(taper(sprite, pixels, riser, along, down)) }
      }
    }
  }

  found.sorted_by(touch => -touch.share)
}

spec fn is_long_step(
  sprite: Sprite,
  line: Set<Point>,
  riser: Point,
  along: Point,
  down: Point,
) -> Bool {
  if not (sprite.contains(riser) and side_steps.has(along) and side_steps.has(down)) {
    return false
  }

  first = riser.plus(along)
  along.dot(down) == 0
    and not line.has(riser.minus(down))
    and every point in [first, first.plus(along), first.plus(along).plus(along)] {
      sprite.contains(point) and not line.has(point) and line.has(point.plus(down))
    }
}

// The soft pixels (o) that start beside a riser (R), and go along the run below it:
//
//     ##Roo...
//        #####
fn taper(sprite: Sprite, line: Set<Point>, riser: Point, along: Point, down: Point) -> List<Touch> {
  claim every touch in result {
    sprite.contains(touch.point) and line.has(touch.point.plus(down))
  }

  claim if is_long_step(sprite, line, riser, along, down) {
    result.size >= 1 and result[0].point == riser.plus(along)
  }

  var tread = List<Point>(), next = riser.plus(along)
  while sprite.contains(next) and not line.has(next) and line.has(next.plus(down)) {
    invariant tread.size == 0 or tread[0] == riser.plus(along)
    invariant if tread.size == 0 { next == riser.plus(along) }
    invariant if tread.size == 1 { next == riser.plus(along).plus(along) }
    invariant if tread.size == 2 { next == riser.plus(along).plus(along).plus(along) }

    tread.push(next)
    next = next.plus(along)
  }

  // A riser that's taller than one pixel is the wall of a corner, which should stay sharp.
  if tread.size < 2 or line.has(riser.minus(down)) { return [] }

  // If there's a riser at the far end too, the two tapers share the run.
  length = min(if line.has(next) { (tread.size + 1) / 4 } else { tread.size / 2 }, longest_taper)
  List.filled_by(length, i => Touch {
    point: tread[i],
    share: 0.6 * F64(length - i) / (F64(length) + 0.4),
  })
}
