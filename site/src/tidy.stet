// Cleans a stroke: its corners stay put, and each stretch between them is drawn afresh.
import ./cleaned { Cleaned }
import ./corners { corner_positions, find_corners }
import ./grid { Grid }
import ./inside { check_inside, inside_of, keeps_inside }
import ./outline { Outline, find_outline }
import ./point { Point }
import ./search { best_line, best_ring }
import ./sketch { Sketch }
import ./square_corners { square_corners }
import ./steady { is_clean }
import ./stroke { Stroke }

// `joints` are pixels of other lines, which this one should go on touching if it did. If it
// `holds_contacts`, it also stays put wherever it touches another part of itself.
pub fn tidy(stroke: Stroke, joints: [Point], size: Grid, holds_contacts: Bool = false) -> Cleaned {
  spec as_drawn = Sketch(stroke.points)
  claim result.rough == stroke.points
  claim every pin in stroke.pins { result.corners.has(stroke.points[pin]) }
  claim every at in find_corners(as_drawn) { result.corners.has(stroke.points[at]) }
  claim every at in square_corners(as_drawn) { result.corners.has(stroke.points[at]) }
  claim if find_outline(stroke.points) is not none { keeps_inside(result.points, stroke.points) }

  // A clean line is left alone.
  claim if is_clean(as_drawn, corner_positions(as_drawn, stroke.pins).sorted()) {
    result.points == stroke.points
  }

  sketch = Sketch(stroke.points)
  corners = corner_positions(sketch, stroke.pins)
  proposal = propose(sketch, corners.sorted(), joints, size, holds_contacts: holds_contacts)
  Cleaned(stroke, corners.map(at => stroke.points[at]), proposal, size)
}

fn propose(
  sketch: Sketch,
  corners: [Int],
  joints: [Point],
  size: Grid,
  holds_contacts: Bool = false,
) -> List<Point> {
  claim if sketch.outline is not none { keeps_inside(result, sketch.points) }
  claim if is_clean(sketch, corners) { result == sketch.points }

  rough = sketch.points
  if is_clean(sketch, corners) { return rough }
  if sketch.outline is some(outline) {
    var places = corners.map(at => outline.places[at])
    if holds_contacts {
      places.append(contacts(outline.ring, (a, b) => outline.between(a, b)))
    }

    return propose_closed(rough, outline, places, joints, size)
  }

  var stops: List<Int> = corners
  if holds_contacts {
    stops.append(contacts(rough, (a, b) => rough[min(a, b)..max(a, b)]))
  }

  propose_open(rough, stops.sorted(), joints, size)
}

// A loop that closes round anything worth keeping goes at least this far before it comes back.
const loop_reach = 3.0

// The positions where the line has gone away and come back beside itself.
fn contacts(line: [Point], between: fn(Int, Int) -> List<Point>) -> List<Int> {
  positions = List.filled_by(line.size, at => at)
  positions.filter(at => positions.any(other => {
    line[other].is_near(line[at])
      and between(at, other).any(point => point.distance_to(line[at]) >= loop_reach)
  }))
}

fn propose_open(rough: [Point], stops: [Int], others: [Point], size: Grid) -> List<Point> {
  // Moving away from the end of a line, even from its own, could open a shape that the hand closed.
  joints = others + [rough[0], rough[rough.size - 1]]
  var line: List<Point> = [rough[0]], from = 0
  for to in stops + [rough.size - 1] {
    line.extend(best_line(rough[from..to + 1], joints, size)[1..])
    from = to
  }

  line
}

// The line stays put at these `places` in the outline.
fn propose_closed(
  rough: [Point],
  outline: Outline,
  places: [Int],
  joints: [Point],
  size: Grid,
) -> List<Point> {
  claim result == rough or keeps_inside(result, rough)

  line = line_round(outline, places, joints, size)
  if check_inside(line, rough) { return line }

  // A thin inside was smoothed over, so this time the pixels around it stay put.
  inside = inside_of(rough)
  walls = outline.places.filter(at => inside.any(point => point.is_near(outline.ring[at])))
  careful = line_round(outline, places + walls, joints, size)
  if check_inside(careful, rough) { careful } else { rough }
}

// The line goes once round the tidied ring, and then on over the same pixels to where the hand let
// go. `corners` are places in the outline.
fn line_round(outline: Outline, corners: [Int], joints: [Point], size: Grid) -> List<Point> {
  ring = tidy_ring(outline, corners, joints, size)
  first = ring.find(outline.ring[0]) else panic("the ring keeps the first pixel")
  lap = ring[first..] + ring[..first]
  last = lap.find(outline.ring[outline.end()]) else panic("the ring keeps the last pixel")

  // Where the search finds no way, it gives back the ring's own pixels, and those may have a gap.
  Stroke.through(if last == lap.size - 1 { lap } else { lap + lap[..last + 1] }).points
}

fn tidy_ring(outline: Outline, corners: [Int], joints: [Point], size: Grid) -> List<Point> {
  (rough, ends) = (outline.ring, [0, outline.end()])
  if corners.is_empty() { return best_ring(rough, joints, size, outline.end()) }

  // An end that's beside a corner is a part of it, and not worth bending a side for.
  stops = outline.places_from(0, rough.size).filter(place => {
    corners.has(place) or (ends.has(place) and corners.any(at => rough[at].is_near(rough[place])))
  })

  var ring = List<Point>()
  for i, from in stops {
    to = stops.get(i + 1) else stops[0] + rough.size
    places = outline.places_from(from, to - from + 1)
    kept = ends.filter_map(end => places.find(end))
    ring.extend(best_line(places.map(at => rough[at]), joints, size, kept: kept)[1..])
  }

  ring
}
