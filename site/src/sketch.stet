// The pixels of a drawn line, and whether they make a closed outline. All that the pen does with a
// line depends on that, so it's worked out just here.
import ./inside { keeps_inside }
import ./outline { Outline, find_outline }
import ./point { Point }

// An open line has no `outline`.
pub type Sketch { pub readonly points: List<Point>, pub readonly outline: Outline? }
  claim if @outline is not none { keeps_inside(@points, @points) }

pub fn Sketch.new(points: [Point]) -> Sketch { Sketch { points, outline: find_outline(points) } }
