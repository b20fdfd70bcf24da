// A run is a level or upright row of pixels. A line is a series of runs that meet at their corners.
import ./point { Point }

// It stands for a step that a run lacks. The search makes and compares runs at each of its own
// steps, so this is a plain Point and not an optional.
pub const no_step = Point { x: 0, y: 0 }

// `entry` and `exit` are the diagonal steps at its two ends, and `along` is the step within it.
pub data Run {
  entry: Point = no_step,
  along: Point = no_step,
  length: Int = 1,
  exit: Point = no_step,
}

// A line's first run is taken to begin the way that it ends, and its last to end the way it begins.
pub fn Run.way_in(self) -> Point {
  if @entry == no_step { @exit } else { @entry }
}

pub fn Run.way_out(self) -> Point {
  if @exit == no_step { @entry } else { @exit }
}

// A crest is the flat top, bottom or side of a curve, where the line turns back.
pub fn Run.is_crest(self) -> Bool { @entry.cross(@exit) != 0 }

// Where the run is going, from the middle of one diagonal step to the middle of the next, doubled.
pub fn Run.heading(self) -> Point {
  inside = 2 * (@length - 1)
  Point { x: inside * @along.x, y: inside * @along.y }.plus(@way_in()).plus(@way_out())
}
