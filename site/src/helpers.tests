// Ways to write lines in a test, and to read them back.
import ./point { Point }
import ./stroke { Stroke }

pub fn points(pairs: [(Int, Int)]) -> List<Point> { pairs.map(((x, y)) => Point { x, y }) }

pub fn stroke(pairs: [(Int, Int)]) -> Stroke { Stroke.through(points(pairs)) }

// The line as rows of text, from the origin to its furthest pixel.
pub fn drawing(line: [Point]) -> Text {
  width = 1 + (line.map(point => point.x).max() else 0)
  height = 1 + (line.map(point => point.y).max() else 0)
  rows = List.filled_by(height, y => {
    List.filled_by(width, x => if line.has(Point { x, y }) { "#" } else { "." }).join("")
  })

  rows.join("\n")
}
