import ./color

// No test can read a color that a style sheet paints, so these read the sheet itself.
const style_sheet: [u8] = embed "../style.css"

fn style_color(name: Str) -> Color {
  at = style_sheet.find_bytes("--{name}: #") else panic("the style sheet has no such color")
  color.parse(style_sheet[at + name.size + 4..][..7].utf8_lossy()) else panic("it isn't a color")
}

// Their red, green or blue differs by a sixteenth of its range.
fn can_tell_apart(a: Color, b: Color) -> Bool {
  gaps = [Int(a.red) - b.red, Int(a.green) - b.green, Int(a.blue) - b.blue]
  gaps.any(gap => gap.abs() >= 16)
}

test "Newsprint's white shows on the paper" {
  expect can_tell_apart(Preset.newsprint.palette().colors[1], style_color("paper"))
}

test "no color of any preset can be taken for a clear pixel" (preset: Preset) {
  paper = style_color(each("paper", "paper-shade"))
  expect preset.palette().colors.filter(solid => not can_tell_apart(solid, paper)) == []
}
