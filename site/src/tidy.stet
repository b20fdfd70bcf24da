// Cleans a stroke. The line is held at its corners, and each stretch between them is drawn afresh
// by the search. That gives a proposal, which Cleaned checks.
//
// A "position" is an index of the stroke's pixels, a "place" is an index of its outline's ring, and
// plain `corners` are pixels. `joints` are pixels that the line should go on touching, if it did.
import ./cleaned { Cleaned }
import ./corners { corner_positions, find_corners }
import ./grid { Grid }
import ./inside { keeps_inside }
import ./outline { find_outline }
import ./point { Point }
import ./search { best_line }
import ./sketch { Sketch }
import ./square_corners { square_corners }
import ./steady { is_clean }
import ./stroke { Stroke }
import ./tidy_outline { propose_closed }

// If it `holds_contacts`, the line is also held wherever it touches another part of itself.
pub fn tidy(stroke: Stroke, joints: [Point], size: Grid, holds_contacts: Bool = false) -> Cleaned {
  spec as_drawn = Sketch(stroke.points)
  claim result.rough == stroke.points
  claim every pin in stroke.pins { result.corners.has(stroke.points[pin]) }
  claim every at in find_corners(as_drawn) { result.corners.has(stroke.points[at]) }
  claim every at in square_corners(as_drawn) { result.corners.has(stroke.points[at]) }
  claim if find_outline(stroke.points) is not none { keeps_inside(result.points, stroke.points) }

  // A clean line is left alone.
  claim if is_clean(as_drawn, corner_positions(as_drawn, stroke.pins).sorted()) {
    result.points == stroke.points
  }

  sketch = Sketch(stroke.points)
  positions = corner_positions(sketch, stroke.pins)
  corners = positions.map(at => stroke.points[at])
  proposal = propose(sketch, positions.sorted(), joints, size, holds_contacts: holds_contacts)
  Cleaned(stroke, corners, proposal, size)
}

// The sketch's corners are at these `positions`, which are in order.
fn propose(
  sketch: Sketch,
  positions: [Int],
  joints: [Point],
  size: Grid,
  holds_contacts: Bool = false,
) -> List<Point> {
  claim if sketch.outline is not none { keeps_inside(result, sketch.points) }
  claim if is_clean(sketch, positions) { result == sketch.points }

  rough = sketch.points
  if is_clean(sketch, positions) { return rough }
  if sketch.outline is some(outline) {
    var held_places = positions.map(at => outline.places[at])
    if holds_contacts {
      held_places.append(contacts(outline.ring, (a, b) => outline.between(a, b)))
    }

    return propose_closed(rough, outline, held_places, joints, size)
  }

  var held_positions: List<Int> = positions
  if holds_contacts {
    held_positions.append(contacts(rough, (a, b) => rough[min(a, b)..max(a, b)]))
  }

  propose_open(rough, held_positions.sorted(), joints, size)
}

fn propose_open(rough: [Point], held_positions: [Int], joints: [Point], size: Grid) -> List<Point> {
  // Moving away from the end of a line, even from its own, could open a shape that the hand closed.
  all_joints = joints + [rough[0], rough[rough.size - 1]]
  var line: List<Point> = [rough[0]], from = 0
  for to in held_positions + [rough.size - 1] {
    line.extend(best_line(rough[from..to + 1], all_joints, size)[1..])
    from = to
  }

  line
}

// A loop that closes round anything worth keeping goes at least this far before it comes back.
const loop_reach = 3.0

// The indexes where a line or a ring has gone away and come back beside itself.
fn contacts(line: [Point], between: fn(Int, Int) -> List<Point>) -> List<Int> {
  indexes = List.filled_by(line.size, at => at)
  indexes.filter(at => indexes.any(other => {
    line[other].is_near(line[at])
      and between(at, other).any(point => point.distance_to(line[at]) >= loop_reach)
  }))
}
