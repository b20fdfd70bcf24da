// The corners that take no judgment, since the steps beside them show that they were meant.
import ./point { Point, side_steps }
import ./sketch { Sketch }

const arm_steps = 4

// Their positions in the sketch, in order. A closed outline is also followed across its join.
pub fn square_corners(sketch: Sketch) -> List<Int> {
  claim every at in result { 0 <= at < sketch.points.size }

  line = sketch.points
  ends: List<Int> = sketch.outline?.lap_ends else []
  List.filled_by(line.size, at => at).filter(at => {
    is_midway = arm_steps <= at < line.size - arm_steps
    (is_midway and is_square(line, at)) or ends.any(end => {
      at <= end and min(at, end - at) < arm_steps and is_square(line[..end + 1], at)
    })
  })
}

fn is_square(line: [Point], at: Int) -> Bool {
  (back, ahead) = (arm(line, at, -1), arm(line, at, 1))
  are_square(back, ahead) or are_square(ahead, back)
}

// The first steps away from a pixel. Past one end of the line, they go on from the other.
fn arm(line: [Point], at: Int, direction: Int) -> List<Point> {
  pixels = List.filled_by(arm_steps + 1, i => line[(at + direction * i).floor_mod(line.size)])
  List.filled_by(arm_steps, i => pixels[i + 1].minus(pixels[i]))
}

// One arm is exactly level or upright. The other leaves it at a right angle for two steps, and then
// goes on that way, straight or diagonally.
fn are_square(ruled: [Point], other: [Point]) -> Bool {
  side_steps.has(ruled[0])
    and ruled.all(step => step == ruled[0])
    and other[0].dot(ruled[0]) == 0
    and other[1] == other[0]
    and other[2..].all(step => step.dot(other[0]) > 0)
}
