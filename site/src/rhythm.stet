// A pixel artist's taste in lines, as costs. A line looks clean if its runs lengthen or shorten
// steadily.
import ./point { Point }
import ./run { Run, no_step }

// These are weighed against straying from the hand's path, which costs 1 for a pixel that's a whole
// pixel out.
pub const doubled_corner_cost = 60.0
const wobble_cost = 5.0
const point_cost = 4.0
const jump_cost = 1.6
const change_cost = 0.15

// What the eye remembers as it follows a line. `trend` is the sign of the latest turn.
pub type Rhythm { seam: Point, previous: Run? = none, run: Run = Run {}, trend: Int = 0 }

// If the line's ends meet at their corners, it's a ring, and that seam is a step like any other.
pub fn Rhythm.new(start: Point, end: Point) -> Rhythm {
  gap = start.minus(end)
  Rhythm { seam: if gap.dot(gap) == 2 { gap } else { no_step } }
}

// Follows the line to a neighboring pixel, and returns how much uglier that makes it.
pub fn Rhythm.step(edit self, step: Point) -> F64 {
  is_diagonal = step.x != 0 and step.y != 0
  if @is_doubled_by(step) {
    self = Rhythm { seam: no_step }
    return doubled_corner_cost + @step(step)
  }

  if is_diagonal { return @end_run(step) }
  @run.along = step
  @run.length += 1
  0.0
}

// The cost of the last run, when the line ends here.
pub fn Rhythm.final_cost(self) -> F64 {
  var ending = copy self
  ending.end_run(@seam)
}

// Whether this step would end beside the pixel before last, which leaves the last one spare.
fn Rhythm.is_doubled_by(self, step: Point) -> Bool {
  last_step = if @run.length > 1 { @run.along } else { @run.entry }
  last_step != no_step and last_step.plus(step).is_near(no_step)
}

fn Rhythm.end_run(edit self, exit: Point) -> F64 {
  run = Run { ..@run, entry: if @previous is none { @seam } else { @run.entry }, exit }
  var cost = if run.is_crest() and run.length == 1 { point_cost } else { 0.0 }
  if @previous is some(previous) {
    cost += change_between(previous, run) + @turn(previous.heading().cross(run.heading()))
  }

  cost += @turn(run.entry.cross(run.exit))
  @previous = run
  @run = Run { entry: exit }
  cost
}

// Turning against the trend is what makes a line look lumpy, as in the runs 1, 3, 2, 4.
fn Rhythm.turn(edit self, amount: Int) -> F64 {
  if amount == 0 { return 0.0 }
  is_wobble = amount * @trend < 0
  @trend = amount.clamp(-1, 1)
  if is_wobble { wobble_cost } else { 0.0 }
}

// A crest spans both sides of a curve, so it should be this much longer than the runs beside it.
// One that's any shorter makes the curve look pinched.
fn apparent_length(run: Run) -> F64 {
  F64(run.length) / (if run.is_crest() { 2.6 } else { 1.0 })
}

// The eye goes by ratios, so going from 1 to 4 is as abrupt as going from 2 to 8.
fn change_between(a: Run, b: Run) -> F64 {
  (first, second) = (apparent_length(a), apparent_length(b))
  ratio = if a.along.cross(b.along) == 0 {
    first / second
  } else {
    max(first, 1.0) * max(second, 1.0)
  }

  if ratio == 1.0 { 0.0 } else { change_cost + jump_cost * ratio.ln().powi(2) }
}

// The length of each run, in order. A doubled corner counts in the run that leads to it.
pub fn run_lengths(line: [Point]) -> List<Int> {
  var lengths = List<Int>(), along = no_step
  for i, point in line {
    step = point.minus(line[max(i - 1, 0)])
    if step.dot(step) == 1 and (along == no_step or along == step) {
      lengths[lengths.size - 1] += 1
      along = step
    } else {
      lengths.push(1)
      along = no_step
    }
  }

  lengths
}
