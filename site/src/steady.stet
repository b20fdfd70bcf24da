// Tells a line that's already clean, which the pen has no reason to touch. The search can't be
// trusted with one, since it would trade a good curve for another that scores a little better.
import ./outline { Outline }
import ./point { Point, side_steps }
import ./run { Run, no_step }
import ./sketch { Sketch }

// A line is clean if it's steady as a whole, or else from each of its corners to the next.
// Their positions have to be in order.
pub fn is_clean(sketch: Sketch, corner_positions: [Int]) -> Bool {
  if sketch.outline is some(outline) {
    return is_clean_ring(outline, corner_positions.map(at => outline.places[at]).sorted())
  }

  line = sketch.points
  stops = [0] + corner_positions + [line.size - 1]
  is_steady(line) or every i in 1..stops.size { is_steady(line[stops[i - 1]..stops[i] + 1]) }
}

fn is_clean_ring(outline: Outline, corner_places: [Int]) -> Bool {
  // In three laps, each run is seen whole beside the next, wherever the hand began.
  laps = outline.ring + outline.ring + outline.ring
  if runs_of(laps) is some(runs) and are_steady(runs[1..runs.size - 1]) { return true }

  first = corner_places.first() else return false
  stops = corner_places + [first + outline.ring.size]
  every i in 1..stops.size { is_steady(laps[stops[i - 1]..stops[i] + 1]) }
}

fn is_steady(line: [Point]) -> Bool { runs_of(line) is some(runs) and are_steady(runs) }

// It's none if the line has a gap or a doubled corner.
fn runs_of(line: [Point]) -> List<Run>? {
  var runs = List<Run>(), run = Run {}
  for i in 1..line.size {
    if not line[i].is_near(line[i - 1]) or (i >= 2 and line[i].is_near(line[i - 2])) { return none }
    step = line[i].minus(line[i - 1])
    if side_steps.has(step) {
      run = Run { ..run, along: step, length: run.length + 1 }
    } else {
      runs.push(Run { ..run, exit: step })
      run = Run { entry: step }
    }
  }

  runs + [run]
}

// The runs bend only one way, and never abruptly.
fn are_steady(runs: [Run]) -> Bool {
  slopes = runs.flat_map(slopes_of)
  var bends_left = false, bends_right = false
  for i in 1..slopes.size {
    if is_abrupt(slopes[i - 1], slopes[i]) { return false }
    turn = slopes[i - 1].cross(slopes[i])
    if turn < 0 { bends_left = true }
    if turn > 0 { bends_right = true }
  }

  not (bends_left and bends_right)
}

// How far a run goes, in half pixels. A crest, where the line turns back, counts as two halves.
fn slopes_of(run: Run) -> List<Point> {
  (entry, exit) = (run.way_in(), run.way_out())
  if entry == no_step { return [] }
  midway = Point { x: (entry.x + exit.x) / 2, y: (entry.y + exit.y) / 2 }
  along = if run.along == no_step { midway } else { run.along }
  (ends, halves): (List<Point>, Int) = if entry == exit {
    ([entry], 2 * run.length)
  } else {
    ([entry, exit], run.length)
  }

  ends.map(end => Point {
    x: 2 * end.x + (halves - 2) * along.x,
    y: 2 * end.y + (halves - 2) * along.y,
  })
}

// A run may be twice as long as its neighbor, and one more. Where a level run meets an upright one,
// neither may be longer than two.
fn is_abrupt(a: Point, b: Point) -> Bool {
  (first, second) = (max(a.x.abs(), a.y.abs()), max(b.x.abs(), b.y.abs()))
  is_crosswise = (a.x.abs() - a.y.abs()) * (b.x.abs() - b.y.abs()) < 0
  max(first, second) > (if is_crosswise { 4 } else { 2 * min(first, second) + 2 })
}
