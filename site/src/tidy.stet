// Cleans a stroke: its corners stay put, and each stretch between them is drawn afresh.
import ./cleaned { Cleaned }
import ./corners { find_corners }
import ./point { Point }
import ./search { best_line }
import ./stroke { Stroke }

pub fn tidy(stroke: Stroke, size: Int) -> Cleaned {
  claim result.rough == stroke.points

  corners = find_corners(stroke.points)
  Cleaned(stroke, corners.map(at => stroke.points[at]), propose(stroke.points, corners, size), size)
}

fn propose(rough: [Point], corners: [Int], size: Int) -> List<Point> {
  var line: List<Point> = [rough[0]], from = 0
  for to in corners + [rough.size - 1] {
    line.extend(best_line(rough[from..to + 1], size)[1..])
    from = to
  }

  line
}
