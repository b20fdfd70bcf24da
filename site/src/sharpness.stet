// Judges how sharply a line turns at one pixel, to tell a corner from a tight curve or a tremor.
import ./point { Point }

// The line is looked at from three distances, in pixels. The shortest is two diagonal steps.
const tip_reach = 2.8
const short_reach = 4.0
const long_reach = 8.0

// Straight arms meet at multiples of 45°, and these leave a degree for rounding.
const right_turn = 89.0
const wide_turn = 44.0

// The least that a shaky corner turns, in degrees: at its own pixel, and over each longer reach.
const least_sudden_turn = 62.0
const least_short_turn = 68.0
const least_long_turn = 58.0

// A corner `is_exact` if its own few pixels leave no doubt where it is. That makes it sharper than
// any that isn't, whatever their angles.
pub data Sharpness { is_exact: Bool = false, degrees: F64 }
pub Sharpness is Ordered

pub const no_corner = Sharpness { degrees: 0.0 }

// The turn at one pixel, between two arms that reach out from it to the positions `from` and `to`.
data Bend { from: Int, to: Int, degrees: F64, shorter_arm: F64, is_straight: Bool }

pub fn sharpness_at(line: [Point], at: Int) -> Sharpness {
  tip = bend(line, at, tip_reach)
  if tip.shorter_arm < tip_reach { return no_corner }

  // In the middle of a short side, the longer arms would bend round the corners at both its ends.
  if tip.is_straight and tip.degrees == 0.0 { return no_corner }

  // Arms that are ruler straight show care, so they count even if they're short.
  if tip.is_straight and tip.degrees >= right_turn {
    return Sharpness { is_exact: true, degrees: tip.degrees }
  }

  if is_bar_end(line, at) { return Sharpness { is_exact: true, degrees: 90.0 } }

  // Long ones count even if the angle's wide. But such a turn isn't exact, since up close it looks
  // like a part of any curve, and so it gives way to a sharper one nearby.
  (short, long) = (bend(line, at, short_reach), bend(line, at, long_reach))
  is_wide = long.is_straight and long.shorter_arm >= long_reach and long.degrees >= wide_turn
  if not is_wide and not is_sudden(short, long) { return no_corner }
  Sharpness { degrees: (tip.degrees + short.degrees) / 2.0 }
}

fn is_sudden(short: Bend, long: Bend) -> Bool {
  // A curve turns twice as far over twice the distance, and a corner turns no further. So this is
  // the part of the turn that happens at the pixel itself.
  sudden_turn = 2.0 * short.degrees - long.degrees
  sudden_turn >= least_sudden_turn
    and short.degrees >= least_short_turn
    and long.degrees >= least_long_turn
}

// Whether it's a corner at the end of a thin bar, which is too short a side to be an arm. The line
// goes three steps straight, two across, and three straight back.
fn is_bar_end(line: [Point], at: Int) -> Bool {
  [at - 3, at - 5].any(from => {
    if from < 0 or from + 8 >= line.size { return false }
    steps = List.filled_by(8, i => line[from + i + 1].minus(line[from + i]))
    (out, across) = (steps[0], steps[3])
    back = Point { x: -out.x, y: -out.y }
    out.dot(across) == 0 and steps == [out, out, out, across, across, back, back, back]
  })
}

// The position of the pixel that sticks out furthest from the corner that was found at `at`.
pub fn outermost(line: [Point], at: Int) -> Int {
  tip = bend(line, at, tip_reach)
  outward = line[at].minus(line[tip.from]).plus(line[at].minus(line[tip.to]))
  var best = at
  for other in tip.from..=tip.to {
    if line[other].minus(line[best]).dot(outward) > 0 { best = other }
  }

  best
}

fn bend(line: [Point], at: Int, reach: F64) -> Bend {
  (from, to) = (arm_end(line, at, -1, reach), arm_end(line, at, 1, reach))
  (inward, outward) = (line[at].minus(line[from]), line[to].minus(line[at]))

  Bend {
    from,
    to,
    degrees: F64(inward.cross(outward).abs()).atan2(F64(inward.dot(outward))).to_degrees(),
    shorter_arm: min(inward.length(), outward.length()),
    is_straight: is_straight(line[from..at + 1]) and is_straight(line[at..to + 1]),
  }
}

// The position of the first pixel that's `reach` away, going forward or backward. If the line ends
// or curls up before then, it's the furthest pixel instead.
fn arm_end(line: [Point], at: Int, direction: Int, reach: F64) -> Int {
  var furthest = at, distance = 0.0
  for steps in 1..=(3.0 * reach).to_int_clamped() {
    end = at + direction * steps
    point = line.get(end) else break
    if point.minus(line[at]).length() > distance {
      furthest = end
      distance = point.minus(line[at]).length()
    }

    if distance >= reach { break }
  }

  furthest
}

fn is_straight(arm: [Point]) -> Bool {
  chord = arm[arm.size - 1].minus(arm[0])
  arm.all(point => chord.cross(point.minus(arm[0])) == 0)
}
