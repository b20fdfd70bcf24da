// A stroke that goes round and comes back to its start, seen as a ring that has no ends.
import ./inside { inside_of, keeps_inside }
import ./point { Point }

// A line goes round if it encloses a pixel for this many of its own. One that only goes out and
// back may leave a sliver between its two ways, but seldom that much.
const length_per_inside_pixel = 20

// A "position" is an index of the stroke's pixels, and a "place" is an index of the ring's.
pub type Outline {
  // The drawn pixels, in order round the outline from the first. Where the hand went over a stretch
  // again, the pixels of both passes are mingled.
  pub readonly ring: List<Point>,

  // The place of each position.
  pub readonly places: List<Int>,

  // How many pixels it takes to go round once, which is fewer than a mingled ring has.
  pub readonly circumference: Int,

  // The positions from which the stroke can be followed across its join, to its first pixel.
  pub readonly lap_ends: List<Int>,
}

// It's none unless the line goes round, comes back onto or beside its first pixel, and then either
// ends or runs on within a pixel of its own beginning.
pub fn find_outline(line: [Point]) -> Outline? {
  claim if result is not none { keeps_inside(line, line) }

  var followed = 0
  while followed < line.size {
    lap = line[..1 + try next_return(line, followed)]
    retraced = retraced_positions(lap, line[lap.size..])
    followed = lap.size + retraced.size
    if followed == line.size and goes_round(line, lap.size) { return mingled(line, lap, retraced) }
  }

  none
}

fn goes_round(line: [Point], lap_size: Int) -> Bool {
  claim if result and lap_size > 0 { keeps_inside(line, line) }

  inside_of(line).size * length_per_inside_pixel >= lap_size
}

// Where the next lap ends. The line has left its first pixel and come back beside it, and has yet
// to step onto it or past it.
fn next_return(line: [Point], from: Int) -> Int? {
  claim if result is some(at) { at >= from }

  onward = try line.first_where(point => not point.is_near(line[0]))
  away = from + try line[from..].find_where(point => not point.is_near(line[0]))
  var back = away + try line[away..].find_where(point => point.is_near(line[0]))
  for point in line[back + 1..] {
    if point == line[0] or not point.is_near(line[0]) or point.is_near(onward) { break }
    back += 1
  }

  back
}

// For each pixel of `rest`, the position of the closest one in the beginning of `lap`. It stops
// where `rest` strays from that.
fn retraced_positions(lap: [Point], rest: [Point]) -> List<Int> {
  var positions = List<Int>(), reach = 1
  for point in rest {
    // The beginning grows as the hand follows it, and far enough ahead to get past a bump.
    while reach < lap.size and lap[reach].distance_to(point) < 4.0 { reach += 1 }

    near = List.filled_by(reach, at => at).filter(at => lap[at].is_near(point))
    positions.push(near.min_by(at => lap[at].distance_to(point)) else break)
  }

  positions
}

// Each pixel of the lap has three slots, for what's drawn behind it, on it and ahead of it.
fn mingled(line: [Point], lap: [Point], retraced: [Int]) -> Outline {
  slots = List.filled_by(line.size, i => {
    at = if i < lap.size { i } else { retraced[i - lap.size] }
    heading = lap[min(at + 1, lap.size - 1)].minus(lap[max(at - 1, 0)])
    is_ahead = line[i].minus(lap[at]).dot(heading) > 0
    side = if line[i] == lap[at] { 0 } else if is_ahead { 1 } else { -1 }
    (3 * at + side).floor_mod(3 * lap.size)
  })

  var ring = List<Point>(), places = List.filled(line.size, 0)
  var placed = Map<(Int, Point), Int>()
  for i in List.filled_by(line.size, i => i).sorted_by(i => slots[i]) {
    places[i] = placed.get_or_insert((slots[i], line[i]), ring.size)
    if places[i] == ring.size { ring.push(line[i]) }
  }

  // The lap stopped beside the first pixel, and whatever lies behind that completes it.
  behind = placed.count((key, _) => key.0 == 3 * lap.size - 1)
  Outline { ring, places, circumference: lap.size + behind, lap_ends: lap_ends(line, lap.size) }
}

// The ring is laid out along just one lap. But a square corner at the join has to be kept whichever
// pass drew it, so this also has each other way in which the hand came back to its first pixel, by
// brushing it early or by going round again.
fn lap_ends(line: [Point], lap_size: Int) -> List<Int> {
  var ends = List.filled_by(line.size - 1, at => at).filter(at => line[at + 1] == line[0])

  // Stopping beside the first pixel closes it too, unless that's partway through a repeated lap.
  is_repeating = ends.any(end => line[end + 1..] == line[..line.size - end - 1])
  if not is_repeating and line[line.size - 1].is_near(line[0]) { ends.push(line.size - 1) }
  ends + [lap_size - 1]
}

// The place where the hand let go.
pub fn Outline.end(self) -> Int { @places[@places.size - 1] }

// The `count` places that follow one another round the ring, from `first` on.
pub fn Outline.places_from(self, first: Int, count: Int) -> List<Int> {
  List.filled_by(count, i => (first + i).floor_mod(@ring.size))
}

// The pixels from one place to another, the shorter way round.
pub fn Outline.between(self, a: Int, b: Int) -> List<Point> {
  (ahead, behind) = ((b - a).floor_mod(@ring.size), (a - b).floor_mod(@ring.size))
  first = if ahead <= behind { a } else { b }
  @places_from(first, min(ahead, behind) + 1).map(place => @ring[place])
}
