// The colors that a sprite may use. A pixel doesn't hold a color, but an ink, which is the number
// of one of its palette's entries.
import json { Json }
import ./color { Color, Tone }

pub type Ink = Size

// As on old consoles, every palette's first entry is see-through.
pub const clear: Ink = 0
pub const max_colors = 35

pub data Palette { colors: List<Color> } where 1 <= colors.size <= max_colors
pub Palette is Json

pub fn Palette.ink_count(self) -> Int { @colors.size + 1 }

pub fn Palette.has(self, ink: Ink) -> Bool { ink <= @colors.size }

// It's none for clear.
pub fn Palette.color(self, ink: Ink) -> Color? {
  require @has(ink)

  if ink == clear { none } else { @colors[ink - 1] }
}

// The ink that looks most like `tone`. It's never clear.
pub fn Palette.nearest(self, tone: Tone) -> Ink {
  claim result != clear and @has(result)

  @nearest_where(tone, _ => true) else panic("a palette has at least one color")
}

// The same, among the colors whose tone suits. It's none if none does.
pub fn Palette.nearest_where(self, tone: Tone, suits: fn(Tone) -> Bool) -> Ink? {
  claim if result is some(ink) {
    ink != clear and @has(ink) and suits(@colors[ink - 1].tone())
  }

  claim if result is none {
    every color in @colors { not suits(color.tone()) }
  }

  var best: Ink? = none, least = F64.infinity()
  for at, color in @colors {
    distance = color.tone().distance(tone)
    if (best is none or distance < least) and suits(color.tone()) {
      (best, least) = (at + 1, distance)
    }
  }

  best
}

pub table Preset | title: Str {
  orchard        | "Orchard"
  arcade         | "Arcade"
  handheld       | "Handheld"
  newsprint      | "Newsprint"
}

pub fn Preset.palette(self) -> Palette {
  hexes: List<u32> = match self {
    // Each row is a ramp from dark to light.
    :orchard => [
      0x231a2e, 0x4d4560, 0x8d88a0, 0xcfcbd6, 0xfffaf0,
      0x541a38, 0x8f1f40, 0xd1343f, 0xf2705c, 0xffa98c, 0xffd9c2,
      0x4f2e2b, 0x82492f, 0xbd7433, 0xeda63a, 0xffd45e, 0xfff0a8,
      0x173a3a, 0x21634a, 0x3c944c, 0x7cc24f, 0xb9e276, 0xe2f5b8,
      0x262a5e, 0x34499c, 0x3f7ad1, 0x62aeee, 0x9fdcf7, 0xd6f4fa,
    ]
    // These are the colors of the PICO-8 console, whose makers allow anyone to use them.
    :arcade => [
      0x000000, 0x1d2b53, 0x7e2553, 0x008751, 0xab5236, 0x5f574f, 0xc2c3c7, 0xfff1e8,
      0xff004d, 0xffa300, 0xffec27, 0x00e436, 0x29adff, 0x83769c, 0xff77a8, 0xffccaa,
    ]
    :handheld => [0x102820, 0x38684f, 0x88b868, 0xe0f0c8]
    :newsprint => [0x1c1a1e, 0xf7f2e6]
  }

  Palette { colors: hexes.map(color.from_hex) }
}
