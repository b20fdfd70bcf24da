// Cleans a stroke: its corners stay put, and each stretch between them is drawn afresh.
import ./cleaned { Cleaned }
import ./corners { find_corners }
import ./point { Point }
import ./search { best_line }
import ./stroke { Stroke }

// `loose_ends` are the ends of other lines, which this one should go on touching if it did.
pub fn tidy(stroke: Stroke, loose_ends: [Point], size: Int) -> Cleaned {
  claim result.rough == stroke.points
  claim every pin in stroke.pins { result.corners.has(stroke.points[pin]) }
  claim every at in find_corners(stroke.points) { result.corners.has(stroke.points[at]) }

  var corners = find_corners(stroke.points)
  for pin in stroke.pins {
    if not corners.has(pin) { corners.push(pin) }
  }

  proposal = propose(stroke, corners.sorted(), loose_ends, size)
  Cleaned(stroke, corners.map(at => stroke.points[at]), proposal, size)
}

fn propose(stroke: Stroke, corners: [Int], loose_ends: [Point], size: Int) -> List<Point> {
  // Moving away from the end of a line, even from its own, could open a shape that the hand closed.
  joints = loose_ends + [stroke.start(), stroke.end()]
  var line: List<Point> = [stroke.start()], from = 0
  for to in corners + [stroke.points.size - 1] {
    line.extend(best_line(stroke.points[from..to + 1], joints, size)[1..])
    from = to
  }

  line
}
