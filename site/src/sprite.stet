// A picture whose pixels can only be inks of its own palette.
import json { Json }
import ./color { Color }
import ./grid { Grid, Side, square }
import ./palette { Ink, Palette, clear }
import ./picture { Picture, rgba_of }
import ./point { Point }

// What put a pixel there. Lines are the walls of shapes, and a soft pixel smooths a line's step.
pub type Role = paint | line | soft
pub Role is Json

pub data Pixel { ink: Ink, role: Role = :paint }
pub Pixel is Json

pub const blank = Pixel { ink: clear }

// A line in the clear ink rubs out what it crosses, and isn't a wall.
pub fn line_pixel(ink: Ink) -> Pixel {
  claim result.ink == ink

  if ink == clear { blank } else { Pixel { ink, role: :line } }
}

pub type Sprite { pub readonly size: Grid, pub readonly palette: Palette, rows: List<List<Pixel>> }
  claim @rows.size == @size.height and every row in @rows { row.size == @size.width }
  claim every row in @rows {
    every pixel in row { @palette.has(pixel.ink) }
  }

pub Sprite is Json {
  is_saved = true
  version = 2

  fn upgrade(take old: SquareSprite) -> Sprite {
    Sprite { size: square(old.size), palette: old.palette, rows: old.rows }
  }
}

// A sprite as browsers kept it while every grid was square.
type SquareSprite { size: Side, palette: Palette, rows: List<List<Pixel>> }
  claim @rows.size == @size and every row in @rows { row.size == @size }
  claim every row in @rows {
    every pixel in row { @palette.has(pixel.ink) }
  }

pub SquareSprite is Json

pub fn Sprite.new(size: Grid, palette: Palette) -> Sprite {
  Sprite { size, palette, rows: List.filled(size.height, List.filled(size.width, blank)) }
}

pub fn Sprite.painted(size: Grid, palette: Palette, pixel_at: pure fn(Point) -> Pixel) -> Sprite {
  proved require every y in 0..size.height {
    every x in 0..size.width { palette.has(pixel_at(Point { x, y }).ink) }
  }

  rows = List.filled_by(size.height, y => List.filled_by(size.width, x => pixel_at(Point { x, y })))
  Sprite { size, palette, rows }
}

pub fn Sprite.contains(self, point: Point) -> Bool { point.is_on_grid(@size) }

pub fn Sprite.at(self, point: Point) -> Pixel {
  require @contains(point)
  claim @palette.has(result.ink)

  @rows[point.y][point.x]
}

// It's none where the sprite is clear.
pub fn Sprite.color_at(self, point: Point) -> Color? { @palette.color(@at(point).ink) }

// How it looks.
pub fn Sprite.picture(self) -> Picture {
  Picture(@size.width, @size.height, point => rgba_of(@color_at(point)))
}

pub fn Sprite.is_line(self, point: Point) -> Bool { @contains(point) and @at(point).role == :line }

// Every place in it, row by row.
pub fn Sprite.points(self) -> List<Point> {
  claim every point: Point { result.has(point) == @contains(point) }

  var points = List<Point>()
  for y in 0..@size.height {
    for x in 0..@size.width {
      invariant every point: Point {
        points.has(point) == (@contains(point) and (point.y < y or (point.y == y and point.x < x)))
      }

      points.push(Point { x, y })
    }
  }

  points
}

pub fn Sprite.set(edit self, point: Point, pixel: Pixel) {
  require @contains(point) and @palette.has(pixel.ink)
  claim @size == old @size and @palette == old @palette
  claim every other: Point {
    if @contains(other) {
      @at(other) == (if other == point { pixel } else { (old self).at(other) })
    }
  }

  @rows[point.y][point.x] = pixel
}

// Sets all of these places, and no others.
pub fn Sprite.stamp(edit self, points: [Point], pixel: Pixel) {
  require points.all(point => @contains(point)) and @palette.has(pixel.ink)
  claim @size == old @size and @palette == old @palette
  claim every point: Point {
    if @contains(point) {
      @at(point) == (if points.has(point) { pixel } else { (old self).at(point) })
    }
  }

  for point in points { @set(point, pixel) }
}

// Keeps each pixel's ink, as when one of the palette's colors is edited or another is added.
pub fn Sprite.with_colors(self, palette: Palette) -> Sprite {
  require palette.colors.size >= @palette.colors.size
  claim result.size == @size and result.palette == palette
  claim every point: Point {
    if @contains(point) { result.at(point) == @at(point) }
  }

  Sprite { size: @size, palette, rows: @rows }
}

// Gives each pixel the closest color that another palette has.
pub fn Sprite.converted_to(self, palette: Palette) -> Sprite {
  claim result.palette == palette and has_layout_of(result, self)
  claim every point: Point {
    if @contains(point) and @color_at(point) is some(color) {
      result.at(point).ink == palette.nearest(color.tone())
    }
  }

  inks = [clear] + @palette.colors.map(color => palette.nearest(color.tone()))
  rows = @rows.map(row => row.map(pixel => Pixel { ..pixel, ink: inks[pixel.ink] }))
  Sprite { size: @size, palette, rows }
}

// The same pixels are clear in both, the same are lines, and the same have been softened.
pub spec fn has_layout_of(sprite: Sprite, other: Sprite) -> Bool {
  sprite.size == other.size and every point: Point {
    if other.contains(point) {
      sprite.at(point).role == other.at(point).role
        and (sprite.at(point).ink == clear) == (other.at(point).ink == clear)
    }
  }
}
