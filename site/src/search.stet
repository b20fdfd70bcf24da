// Looks for the best line between two corners, among those that stay within a pixel of the rough
// one. It walks along the rough line, and keeps the cheapest few ways of having come that far.
import ./guide { Guide }
import ./point { Point, neighbor_steps }
import ./rhythm { Rhythm }

// How many ways are followed on from each pixel of the rough line.
const beam_width = 64

// The end of a line so far, which has dealt with the rough line up to position `progress`.
data Tip { point: Point, progress: Int, rhythm: Rhythm }

// `parent` is the position, among the ways that were followed, of the one that this extends.
data Way { tip: Tip, cost: F64, parent: Int? }

type Search {
  rough: [Point],
  joints_at: List<List<Point>>,
  guide: Guide,
  size: Int,
  waiting: List<Heap<Way>>,
  followed: List<Way> = [],
}

// Wherever the rough line touches one of the `joints`, so will the result.
pub fn best_line(rough: [Point], joints: [Point], size: Int) -> List<Point> {
  var search = Search {
    rough,
    joints_at: rough.map(point => joints.filter(joint => joint.is_near(point))),
    guide: Guide(rough),
    size,
    waiting: List.filled_by(rough.size, _ => Heap<Way>()),
  }

  start = Tip { point: rough[0], progress: 0, rhythm: Rhythm(rough[0], rough[rough.size - 1]) }
  search.add(Way { tip: start, cost: 0.0, parent: none })
  for progress in 0..rough.size {
    if search.follow_ways_at(progress) is some(finished) { return search.line_of(finished) }
  }

  rough
}

fn is_cheaper(a: Way, b: Way) -> Bool { a.cost < b.cost }

fn Search.add(edit self, take way: Way) { @waiting[way.tip.progress].push(way, is_cheaper) }

fn Search.is_finished(self, tip: Tip) -> Bool {
  tip.progress == @rough.size - 1 and tip.point == @rough[tip.progress]
}

// Extends the cheapest ways that have come this far. If one is finished, it returns that.
fn Search.follow_ways_at(edit self, progress: Int) -> Way? {
  var seen = Set<Tip>()
  while @waiting[progress].pop(is_cheaper) is some(way) {
    if @is_finished(way.tip) { return way }
    if seen.size >= beam_width or seen.has(way.tip) { continue }
    seen.add(way.tip)
    @followed.push(way)
    for step in neighbor_steps {
      if @extended(way, step) is some(next) { @add(next) }
    }
  }

  none
}

// The latest way that was followed, one step on. It's none if that step would stray too far.
fn Search.extended(self, way: Way, step: Point) -> Way? {
  point = way.tip.point.plus(step)
  if not point.is_on_grid(@size) { return none }
  progress = try @progress_after(way.tip, point)

  var rhythm = way.tip.rhythm
  var cost = way.cost + rhythm.step(step) + @guide.squared_distance(point, progress)
  cost += F64(@changed_pixels(way.tip.progress, progress, point)) * @changed_pixel_cost()
  tip = Tip { point, progress, rhythm }
  if @is_finished(tip) { cost += rhythm.final_cost() }

  Way { tip, cost, parent: @followed.size - 1 }
}

// How many pixels a step to `point` adds or drops. A doubled corner has to go anyway, so it's free.
fn Search.changed_pixels(self, from: Int, to: Int, point: Point) -> Int {
  var count = if point == @rough[to] { 0 } else { 1 }
  for at in from + 1..=to {
    is_doubled = at + 1 < @rough.size and @rough[at - 1].is_near(@rough[at + 1])
    if @rough[at] != point and not is_doubled { count += 1 }
  }

  count
}

// This breaks ties in favor of what was drawn, so that a clean line is left alone. It's much higher
// in a tiny mark, such as an eye, where each pixel was probably meant.
fn Search.changed_pixel_cost(self) -> F64 { 0.03 + min((13.0 / F64(@rough.size)).powi(4), 20.0) }

// The position of the rough pixel that `point` stands in for, which is the closest in reach.
fn Search.progress_after(self, tip: Tip, point: Point) -> Int? {
  var best: Int? = none, least = 2
  for at in tip.progress..@rough.size {
    if at > tip.progress and not @can_pass(at, tip.point, point) { break }
    offset = @rough[at].minus(point)
    if offset.dot(offset) <= least { (best, least) = (at, offset.dot(offset)) }
  }

  best
}

// A step can only pass a rough pixel if it comes near that pixel, and near each joint beside it.
fn Search.can_pass(self, at: Int, from: Point, to: Point) -> Bool {
  (@rough[at].is_near(from) or @rough[at].is_near(to))
    and @joints_at[at].all(joint => joint.is_near(from) or joint.is_near(to))
}

fn Search.line_of(self, last: Way) -> List<Point> {
  var line: List<Point> = [last.tip.point], parent = last.parent
  while parent is some(at) {
    line.push(@followed[at].tip.point)
    parent = @followed[at].parent
  }

  line.reversed()
}
