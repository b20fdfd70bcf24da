// The corners that take no judgment, since the steps beside them show that they were meant.
import ./outline { find_outline }
import ./point { Point, side_steps }

// Their positions in `line`, in order. A closed outline is also followed across its join.
pub fn square_corners(line: [Point]) -> List<Int> {
  lap = find_outline(line)?.lap else []
  laps = lap + lap + lap
  List.filled_by(line.size, at => at).filter(at => {
    is_square(line, at) or (at < lap.size and is_square(laps, lap.size + at))
  })
}

fn is_square(line: [Point], at: Int) -> Bool {
  if at < 4 or at + 4 >= line.size { return false }
  (back, ahead) = (four_steps(line, at, -1), four_steps(line, at, 1))
  are_square(back, ahead) or are_square(ahead, back)
}

fn four_steps(line: [Point], at: Int, direction: Int) -> List<Point> {
  List.filled_by(4, i => line[at + direction * (i + 1)].minus(line[at + direction * i]))
}

// One arm is exactly level or upright. The other leaves it at a right angle for two steps, and then
// goes on that way, straight or diagonally.
fn are_square(ruled: [Point], other: [Point]) -> Bool {
  side_steps.has(ruled[0])
    and ruled.all(step => step == ruled[0])
    and other[0].dot(ruled[0]) == 0
    and other[1] == other[0]
    and other[2..].all(step => step.dot(other[0]) > 0)
}
