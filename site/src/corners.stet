// A line's deliberate corners, which are the square ones, the judged ones and the pins.
import ./judged_corners { corner_width, is_one_corner, judged_corners }
import ./sketch { Sketch }
import ./square_corners { square_corners }

// How far from a square corner the judgment may misplace it, along an open line.
const misplaced_steps = 2

// Those that were found, in order, and then the pins.
pub fn corner_positions(sketch: Sketch, pins: [Int]) -> List<Int> {
  claim every at in find_corners(sketch) { result.has(at) }
  claim every pin in pins {
    any at in result { sketch.points.get(at) == sketch.points.get(pin) }
  }

  joined(sketch, find_corners(sketch), pins)
}

// The positions of the square corners, and of the judged ones that don't give way, in order.
pub fn find_corners(sketch: Sketch) -> List<Int> {
  claim every at in square_corners(sketch) {
    any corner in result { sketch.points.get(corner) == sketch.points.get(at) }
  }

  square = square_corners(sketch)
  judged =
    judged_corners(sketch).filter(at => not square.any(other => gives_way(sketch, at, other)))
  joined(sketch, judged, square).sorted()
}

// A corner that's judged to be right beside a square one is that same corner, misplaced. An open
// line can count the steps between their positions. An outline has to go by distance round its
// ring, since its join or a second pass puts pixels that are side by side far apart in the stroke.
fn gives_way(sketch: Sketch, judged: Int, square: Int) -> Bool {
  outline = sketch.outline else return (judged - square).abs() <= misplaced_steps
  is_one_corner(outline, outline.places[square], outline.places[judged], corner_width)
}

// `positions`, and then each of `more` that's another corner. An open line may turn twice at one
// pixel, but an outline's two passes become one line, so there a pixel is one corner.
fn joined(sketch: Sketch, positions: [Int], more: [Int]) -> List<Int> {
  claim every at in positions { result.has(at) }
  claim every at in more {
    any other in result { sketch.points.get(other) == sketch.points.get(at) }
  }

  (line, is_closed) = (sketch.points, sketch.outline is not none)
  var all: List<Int> = positions
  for at in more {
    if not all.any(other => other == at or (is_closed and line[other] == line[at])) { all.push(at) }
  }

  all
}
