// What the pen promises about a line that it has cleaned. Any code may propose a tidier line, but
// only this file can make a Cleaned, so no proposal that breaks a promise is ever drawn.
import ./grid { Grid }
import ./point { Point, are_near, is_connected }
import ./stroke { Stroke }

pub type Cleaned {
  pub readonly rough: List<Point>,
  pub readonly corners: List<Point>,
  pub readonly points: List<Point>,
}
  claim is_connected(@points) and is_connected(@rough)
  claim has_same_ends(@points, @rough)
  // No pixel strays from the rough line, and no part of the rough line is cut off.
  claim stays_near(@points, @rough) and stays_near(@rough, @points)
  claim every corner in @corners { @points.has(corner) and @rough.has(corner) }

spec fn has_same_ends(line: [Point], other: [Point]) -> Bool {
  line.size >= 1 and line.first() == other.first() and line.last() == other.last()
}

// Every pixel of `line` is within one pixel of some pixel of `other`.
pub spec fn stays_near(line: [Point], other: [Point]) -> Bool {
  every point in line {
    any near in other { are_near(point, near) }
  }
}

// The proposal if it keeps every promise and stays on the grid, or else the stroke as it was drawn.
pub fn Cleaned.new(stroke: Stroke, corners: [Point], proposal: [Point], size: Grid) -> Cleaned {
  require corners.all(corner => stroke.points.has(corner))
  spec is_sound = is_connected(proposal)
    and has_same_ends(proposal, stroke.points)
    and stays_near(proposal, stroke.points)
    and stays_near(stroke.points, proposal)
    and (every corner in corners { proposal.has(corner) })
    and (every point in proposal { point.is_on_grid(size) })
  claim result.rough == stroke.points and result.corners == corners
  claim if is_sound { result.points == proposal } else { result.points == stroke.points }

  rough = stroke.points
  is_accepted = check_connected(proposal)
    and proposal.first() == rough.first()
    and proposal.last() == rough.last()
    and check_near(proposal, rough)
    and check_near(rough, proposal)
    and corners.all(corner => proposal.has(corner))
    and proposal.all(point => point.is_on_grid(size))

  Cleaned { rough, corners, points: if is_accepted { proposal } else { rough } }
}

// The same line with the tidying given up.
pub fn Cleaned.as_drawn(self) -> Cleaned {
  claim result.points == @rough and result.rough == @rough and result.corners == @corners

  Cleaned { rough: @rough, corners: @corners, points: @rough }
}

fn check_connected(line: [Point]) -> Bool {
  claim result == is_connected(line)

  for i in 1..line.size {
    if line[i - 1] == line[i] or not line[i - 1].is_near(line[i]) { return false }
  }

  true
}

fn check_near(line: [Point], other: [Point]) -> Bool {
  claim result == stays_near(line, other)

  line.all(point => other.any(near => point.is_near(near)))
}
