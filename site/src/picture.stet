// A picture as a file has it, whose pixels may be of any color and partly see-through.
import ./color { Color }
import ./grid { Grid }
import ./point { Point }

// The most that a PNG's channel can hold. A channel of 8 bits is stretched to fit, so that nothing
// in a file is rounded before it's compared.
pub const full = 0xffff

// Wholly see-through pixels are all alike, whatever color they hide.
pub type Rgba {
  pub readonly red: u16,
  pub readonly green: u16,
  pub readonly blue: u16,
  pub readonly alpha: u16,
}
  claim if @alpha == 0 { @red == 0 and @green == 0 and @blue == 0 }

pub const see_through = Rgba { red: 0, green: 0, blue: 0, alpha: 0 }

pub fn Rgba.new(red: u16, green: u16, blue: u16, alpha: u16) -> Rgba {
  if alpha == 0 { see_through } else { Rgba { red, green, blue, alpha } }
}

// How a sprite's pixel looks, where none is Clear.
pub fn rgba_of(color: Color?) -> Rgba {
  solid = color else return see_through
  Rgba { red: widen(solid.red), green: widen(solid.green), blue: widen(solid.blue), alpha: full }
}

pub fn widen(channel: u8) -> u16 { u16(channel) * 257 }

// The color that it gives a sprite. It's none, for Clear, if it's less than half opaque.
pub fn Rgba.solid(self) -> Color? {
  claim (result is none) == (@alpha < 0x8000)
  claim every color: Color? {
    if self == rgba_of(color) { result == color }
  }

  if 2 * Int(@alpha) < full { return none }
  Color { red: narrow(@red), green: narrow(@green), blue: narrow(@blue) }
}

// As CSS writes it, such as "#ff880080".
pub fn Rgba.hex(self) -> Text {
  "#" + [@red, @green, @blue, @alpha].map(channel => Int(narrow(channel)).hex(2)).join("")
}

fn narrow(channel: u16) -> u8 {
  claim (Int(widen(result)) - channel).abs() <= 128

  u8((Int(channel) + 128) / 257)
}

pub const max_extent = 1024

pub type Extent = Int where 1 <= it <= max_extent

pub type Picture { pub readonly width: Extent, pub readonly height: Extent, rows: List<List<Rgba>> }
  claim @rows.size == @height and every row in @rows { row.size == @width }

pub fn Picture.new(width: Extent, height: Extent, pixel_at: pure fn(Point) -> Rgba) -> Picture {
  claim result.width == width and result.height == height
  claim every point: Point {
    if result.contains(point) { result.at(point) == pixel_at(point) }
  }

  rows = List.filled_by(height, y => List.filled_by(width, x => pixel_at(Point { x, y })))
  Picture { width, height, rows }
}

pub fn Picture.has_size(self, size: Grid) -> Bool {
  @width == size.width and @height == size.height
}

pub fn Picture.contains(self, point: Point) -> Bool {
  0 <= point.x < @width and 0 <= point.y < @height
}

pub fn Picture.at(self, point: Point) -> Rgba {
  require @contains(point)

  @rows[point.y][point.x]
}

// `large` is `small` with each pixel made into a square block that's `block` pixels across.
pub spec fn is_enlarged(large: Picture, small: Picture, block: Int) -> Bool {
  block >= 1
    and large.width == small.width * block
    and large.height == small.height * block
    and every point: Point {
      if large.contains(point) {
        large.at(point) == small.at(Point { x: point.x / block, y: point.y / block })
      }
    }
}

pub fn Picture.check_enlarged(self, small: Picture, block: Extent) -> Bool {
  claim result == is_enlarged(self, small, block)

  if @width != small.width * block or @height != small.height * block { return false }
  for y in 0..@height {
    for x in 0..@width {
      if @at(Point { x, y }) != small.at(Point { x: x / block, y: y / block }) { return false }
    }
  }

  true
}
