// The tools, and what the page says about each.

pub table Tool | title: Str   | key: Str | hint: Str {
  pen          | "Tidy pen"   | "p"      | "Draw loosely, and let go to tidy. Tap Shift on the way to pin a corner."
  shade        | "Shade"      | "s"      | "Pick a color, then click inside a closed shape."
  soften       | "Soften"     | "a"      | "Click a line to soften its steps. It's best done last, after shading."
  fill         | "Fill"       | "f"      | "Click inside a shape to paint it, or on a line to recolor that."
  pencil       | "Pencil"     | "b"      | "The pencil leaves every pixel just where you put it."
  eraser       | "Eraser"     | "e"      | "Drag over pixels to clear them."
  eyedropper   | "Pick color" | "i"      | "Click a pixel to draw in its color."
}
