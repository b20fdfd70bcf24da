// Colors, and how alike they look.
import colors
import json { Json }

pub data Color { red: u8, green: u8, blue: u8 }
pub Color is Json

// A color in the Oklab space, where equal distances look about equally different.
pub data Tone { lightness: F64, a: F64, b: F64 }
pub Tone is vector

pub fn from_hex(hex: u32) -> Color {
  Color { red: u8.wrap(hex >> 16), green: u8.wrap(hex >> 8), blue: u8.wrap(hex) }
}

pub fn parse(text: Str) -> Color? {
  color = try colors.parse(text)
  Color { red: color.red(), green: color.green(), blue: color.blue() }
}

// As CSS writes it, such as "#ff8800".
pub fn Color.hex(self) -> Text { "#{Int(@red).hex(2)}{Int(@green).hex(2)}{Int(@blue).hex(2)}" }

pub fn Color.tone(self) -> Tone {
  (lightness, a, b) = colors.rgb(@red, @green, @blue).to_oklab()
  Tone { lightness, a, b }
}

// Hue counts triple, since an orange pixel in a red ramp stands out more than a dull or a dark one.
pub fn Tone.distance(self, other: Tone) -> F64 {
  gap = self - other
  chroma_gap = @a.hypot(@b) - other.a.hypot(other.b)
  hue_gap = max(gap.a * gap.a + gap.b * gap.b - chroma_gap * chroma_gap, 0.0).sqrt()
  gap.lightness.hypot(1.5 * chroma_gap).hypot(3.0 * hue_gap)
}
