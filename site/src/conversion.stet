// Makes a sprite of another program's picture.
import ./color { Color }
import ./grid { Grid, max_side }
import ./palette { Ink, Palette, clear, max_colors }
import ./picture { Extent, Picture, is_enlarged }
import ./point { Point }
import ./sprite { Pixel, Sprite }

pub fn fits_a_grid(picture: Picture) -> Bool {
  picture.width <= max_side and picture.height <= max_side
}

// The picture at a size that a grid can have. It's none if there's no such size.
pub fn fitted(picture: Picture) -> Picture? {
  claim if fits_a_grid(picture) { result == picture }

  // Reducing loses nothing.
  claim if result is some(small) {
    fits_a_grid(small) and is_enlarged(picture, small, picture.width / small.width)
  }

  // No block that works is missed, and none is larger than the one that's used.
  claim every block in 2..=picture.width {
    if not fits_a_grid(picture) and reduces_by(picture, block) {
      result is some(small) and small.width * block <= picture.width
    }
  }

  if fits_a_grid(picture) { return picture }
  for block in reverse 2..=picture.width {
    if reduced(picture, block) is some(small) { return small }
  }

  none
}

// It's wholly made of blocks of one color each, and few enough of them to fit a grid.
spec fn reduces_by(picture: Picture, block: Extent) -> Bool {
  picture.width % block == 0
    and picture.height % block == 0
    and picture.width <= max_side * block
    and picture.height <= max_side * block
    and every point: Point {
      if picture.contains(point) {
        picture.at(point)
          == picture.at(Point { x: point.x / block * block, y: point.y / block * block })
      }
    }
}

// One pixel for each block.
fn reduced(picture: Picture, block: Extent) -> Picture? {
  claim (result is not none) == reduces_by(picture, block)
  claim if result is some(small) { fits_a_grid(small) and is_enlarged(picture, small, block) }

  if picture.width % block != 0 or picture.height % block != 0 { return none }
  (width, height) = (picture.width / block, picture.height / block)
  if width > max_side or height > max_side { return none }
  small = Picture(width, height, point => {
    picture.at(Point { x: point.x * block, y: point.y * block })
  })

  if picture.check_enlarged(small, block) { small } else { none }
}

// Each color that's at least half opaque somewhere, from dark to light.
pub fn solid_colors(picture: Picture) -> List<Color> {
  claim every point: Point {
    if picture.contains(point) and picture.at(point).solid() is some(color) { result.has(color) }
  }

  claim every color in result {
    any point: Point {
      picture.contains(point) and picture.at(point).solid() == color
    }
  }

  var colors = List<Color>(), seen = Set<Color>()
  for y in 0..picture.height {
    for x in 0..picture.width {
      color = picture.at(Point { x, y }).solid() else continue
      if seen.add(color) { colors.push(color) }
    }
  }

  colors.sorted_by(color => color.tone().lightness)
}

// It's none unless the picture has 1 to 35 solid colors.
pub fn own_palette(picture: Picture) -> Palette? {
  colors = solid_colors(picture)
  if 1 <= colors.size <= max_colors { Palette { colors } } else { none }
}

// Whether the dialog starts at "Its own colors".
pub fn needs_own_colors(picture: Picture, in_use: Palette) -> Bool {
  own_palette(picture) is some(own) and own.colors.any(color => not in_use.colors.has(color))
}

// The picture in this palette, with no lines.
pub fn as_paint(picture: Picture, palette: Palette) -> Sprite {
  require fits_a_grid(picture)
  claim picture.has_size(result.size) and result.palette == palette
  claim every point: Point {
    if picture.contains(point) {
      result.at(point).role == :paint and match picture.at(point).solid() {
        none => result.at(point).ink == clear
        some(color) if palette.colors.has(color) => result.color_at(point) == color
        some(color) => result.at(point).ink == palette.nearest(color.tone())
      }
    }
  }

  size = Grid { width: picture.width, height: picture.height }
  Sprite.painted(size, palette, point => Pixel { ink: ink_for(picture.at(point).solid(), palette) })
}

fn ink_for(color: Color?, palette: Palette) -> Ink {
  solid = color else return clear
  if palette.colors.find(solid) is some(at) { at + 1 } else { palette.nearest(solid.tone()) }
}

// The pixels of these colors are lines, and all others are paint.
pub fn with_lines(sprite: Sprite, colors: [Color]) -> Sprite {
  claim result.size == sprite.size and result.palette == sprite.palette
  claim every point: Point {
    if sprite.contains(point) {
      is_ticked = sprite.color_at(point) is some(color) and colors.has(color)
      result.at(point) == Pixel { ..sprite.at(point), role: if is_ticked { :line } else { :paint } }
    }
  }

  Sprite.painted(sprite.size, sprite.palette, point => {
    is_line = sprite.color_at(point) is some(color) and colors.has(color)
    Pixel { ..sprite.at(point), role: if is_line { :line } else { :paint } }
  })
}
