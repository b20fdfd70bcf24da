// Ways to write lines in a test, and to read them back.
import math { tau }
import random
import ./color
import ./grid { square }
import ./palette { Palette }
import ./point { Point }
import ./rhythm { Rhythm }
import ./sprite { Pixel, Sprite }
import ./stroke { Stroke }
import ./tidy { tidy }

// This line bulges up by a pixel, which the pen irons out unless it has a reason not to.
pub const bulge = [(0, 3), (5, 3), (6, 2), (7, 3), (13, 3)]

// Tidying this drops (2, 0) and (4, 1), which double two corners.
pub const staircase = [(0, 0), (2, 0), (2, 1), (4, 1), (4, 2), (5, 2)]

pub fn points(pairs: [(Int, Int)]) -> List<Point> { pairs.map(((x, y)) => Point { x, y }) }

pub fn through(pairs: [(Int, Int)]) -> Stroke { Stroke.through(points(pairs)) }

// The pixels of a closed shape with straight sides between these places, each of them once.
pub fn ring_through(pairs: [(Int, Int)]) -> List<Point> {
  line = through(pairs + [pairs[0]]).points
  line[..line.size - 1]
}

// A stroke round the ring that ends `past` pixels past its start, or with -1, one short of it.
pub fn round_from(ring: [Point], start: Int, past: Int) -> Stroke {
  Stroke.through(List.filled_by(ring.size + 1 + past, i => ring[(start + i) % ring.size]))
}

// A circle by the midpoint method, in order round it, a pixel from the grid's top and left edges.
pub fn midpoint_circle(radius: Int) -> List<Point> {
  var eighth = List<Point>(), y = radius
  for x in 0..=radius {
    if x * x + y * y - y >= radius * radius { y -= 1 }
    if x > y { break }
    eighth.push(Point { x, y })
  }

  quarter = eighth + eighth.reversed().map(point => Point { x: point.y, y: point.x })
  half = quarter + quarter.reversed().map(point => Point { x: point.x, y: -point.y })
  whole = half + half.map(point => Point { x: -point.x, y: -point.y })
  var ring = List<Point>()
  for point in whole.map(point => point.plus(Point { x: radius + 1, y: radius + 1 })) {
    if not ring.has(point) { ring.push(point) }
  }

  ring
}

// The line as rows of text, from the origin to its furthest pixel.
pub fn drawing(line: [Point]) -> Text {
  width = 1 + (line.map(point => point.x).max() else 0)
  height = 1 + (line.map(point => point.y).max() else 0)
  rows = List.filled_by(height, y => {
    List.filled_by(width, x => if line.has(Point { x, y }) { "#" } else { "." }).join("")
  })

  rows.join("\n")
}

// A stroke along a path, by a hand that drifts and trembles in a way that `seed` decides.
pub fn shaky(seed: Int, samples: Int, path: fn(F64) -> (F64, F64)) -> Stroke {
  var rng = random.new(seed), places = List<Point>(), drift_x = 0.0, drift_y = 0.0
  for sample in 0..=samples {
    (x, y) = path(F64(sample) / F64(samples))
    drift_x = 0.8 * drift_x + 0.6 * (rng.float() - 0.5)
    drift_y = 0.8 * drift_y + 0.6 * (rng.float() - 0.5)
    places.push(Point {
      x: (x + drift_x).round().to_int_clamped(),
      y: (y + drift_y).round().to_int_clamped(),
    })
  }

  Stroke.through(places)
}

// Part of a circle that fits against the grid's top left corner, clockwise from its left side.
pub fn shaky_arc(seed: Int, radius: Int, turns: F64) -> Stroke {
  r = F64(radius)
  shaky(seed, (12.0 * r * turns).to_int_clamped(), t => {
    (r + 2.0 - r * (tau * turns * t).cos(), r + 2.0 - r * (tau * turns * t).sin())
  })
}

// Straight stretches from each of these places to the next.
pub fn shaky_sides(seed: Int, pairs: [(Int, Int)]) -> Stroke {
  sides = pairs.size - 1
  shaky(seed, 24 * sides, t => {
    side = (t * F64(sides)).to_int_clamped(0, sides - 1)
    (from, to, part) = (pairs[side], pairs[side + 1], t * F64(sides) - F64(side))
    (F64(from.0) + F64(to.0 - from.0) * part, F64(from.1) + F64(to.1 - from.1) * part)
  })
}

// A line that goes right and down from (1, 1), in level runs of these lengths.
pub fn stairs(lengths: [Int]) -> List<Point> {
  var line = List<Point>()
  for row, length in lengths {
    for _ in 0..length { line.push(Point { x: line.size + 1, y: row + 1 }) }
  }

  line
}

// Five even grays, from black as ink 1 to white as ink 5.
pub const grays = Palette {
  colors: [0x000000, 0x303030, 0x707070, 0xb0b0b0, 0xffffff].map(hex => color.from_hex(u32(hex))),
}

// A sprite in grays. A "#" is a black line, a digit is paint of that ink, and a "." is clear.
pub fn sprite_of(text: Str) -> Sprite {
  rows = text.lines()
  var sprite = Sprite(square(max(rows.size, rows[0].size)), grays)
  for y, row in rows {
    for x, mark in row.bytes {
      pixel = if mark == '#' {
        Pixel { ink: 1, role: :line }
      } else {
        Pixel { ink: mark.to_digit(10) else 0 }
      }

      sprite.set(Point { x, y }, pixel)
    }
  }

  sprite
}

// The reverse of `sprite_of`, without the empty rows at the bottom.
pub fn text_of(sprite: Sprite) -> Text {
  var rows: List<Text> = List.filled(sprite.size.height, "")
  for point in sprite.points() {
    ink = sprite.at(point).ink
    rows[point.y].add(if sprite.is_line(point) { "#" } else if ink == 0 { "." } else { "{ink}" })
  }

  while rows.last() == ".".repeat(sprite.size.width) { _ = rows.pop() }

  rows.join("\n")
}

// The color of each pixel, row by row.
pub fn hexes(sprite: Sprite) -> List<Text> {
  sprite.points().map(point => sprite.color_at(point)?.hex() else "Clear")
}

// How ugly a whole line is. It's 0 for even stair steps.
pub fn lumpiness(line: [Point]) -> F64 {
  var rhythm = Rhythm(line[0], line[line.size - 1]), cost = 0.0
  for i in 1..line.size { cost += rhythm.step(line[i].minus(line[i - 1])) }

  cost + rhythm.final_cost()
}

// The line that the pen makes of this stroke, with nothing else on the largest grid.
pub fn cleaned_points(stroke: Stroke) -> List<Point> { tidy(stroke, [], square(64)).points }
