// Softens a line's steps as an artist would, by tucking in-between colors of the palette into the
// crook of each one. A longer run gets a longer taper.
import ./color { Tone }
import ./palette { Ink, Palette }
import ./point { Point, side_steps }
import ./shapes { has_lines_of, line_at }
import ./sprite { Pixel, Sprite }

// What a game will show through the clear pixels. If it's unknown, edges there stay crisp.
pub table Scene | title: Str | lightness: F64? {
  light         | "Light"    | 0.97
  dark          | "Dark"     | 0.15
  unknown       | "Any"      | none
}

const longest_taper = 4

// `share` is how much of the line's color this pixel should take on.
data Touch { point: Point, share: F64 }

// Softens the whole line that passes through `start`.
pub fn soften(edit sprite: Sprite, start: Point, scene: Scene) {
  claim has_lines_of(sprite, old sprite) and sprite.palette == old sprite.palette

  line_tone = sprite.color_at(start)?.tone() else return
  for touch in touches(sprite, line_at(sprite, start)) {
    if sprite.at(touch.point).role != :paint { continue }
    ground = tone_under(sprite, touch.point, scene) else continue
    ink = blend(sprite.palette, ground, line_tone, touch.share) else continue
    sprite.set(touch.point, Pixel { ink, role: :soft })
  }
}

fn tone_under(sprite: Sprite, point: Point, scene: Scene) -> Tone? {
  if sprite.color_at(point) is some(color) { return color.tone() }
  Tone { lightness: try scene.lightness, a: 0.0, b: 0.0 }
}

// The palette's best stand-in for a mix of two colors. It's none if the palette has nothing between
// them, or nothing that's closer to the mix than the ground already is.
fn blend(palette: Palette, ground: Tone, line: Tone, share: F64) -> Ink? {
  mix = ground + (line - ground) * share
  (darker, lighter) = (min(ground.lightness, line.lightness), max(ground.lightness, line.lightness))
  palette.nearest_where(mix, tone => {
    darker + 0.03 < tone.lightness < lighter - 0.03 and tone.distance(mix) < ground.distance(mix)
  })
}

// Each pixel of the line is tried as the riser of a step, facing each way.
fn touches(sprite: Sprite, line: [Point]) -> List<Touch> {
  pixels = Set.of(line)
  var found = List<Touch>()
  for riser in line {
    for along in side_steps {
      for down in side_steps {
        if along.dot(down) == 0 { found.append(taper(sprite, pixels, riser, along, down)) }
      }
    }
  }

  found.sorted_by(touch => -touch.share)
}

// The soft pixels (o) that start beside a riser (R), and go along the run below it:
//
//     ##Roo...
//        #####
fn taper(sprite: Sprite, line: Set<Point>, riser: Point, along: Point, down: Point) -> List<Touch> {
  var tread = List<Point>(), next = riser.plus(along)
  while sprite.contains(next) and not line.has(next) and line.has(next.plus(down)) {
    tread.push(next)
    next = next.plus(along)
  }

  // A riser that's taller than one pixel is the wall of a corner, which should stay sharp.
  if tread.size < 2 or line.has(riser.minus(down)) { return [] }

  // If there's a riser at the far end too, the two tapers share the run.
  length = min(if line.has(next) { (tread.size + 1) / 4 } else { tread.size / 2 }, longest_taper)
  List.filled_by(length, i => Touch {
    point: tread[i],
    share: 0.6 * F64(length - i) / (F64(length) + 0.4),
  })
}
