// Looks for the best line between two corners, among those that stay within a pixel of the rough
// one. It walks along the rough line, and keeps the cheapest few ways of having come that far.
import ./grid { Grid }
import ./guide { Guide }
import ./point { Point, neighbor_steps, side_steps }
import ./rhythm { Rhythm, doubled_corner_cost }

// How many ways are followed on from each pixel of the rough line.
const beam_width = 64

// A line may have to swerve to get through a kept pixel. For this many pixels on either side of
// one, the search is more careful, and remembers as many of those that each way came by.
const swerve_reach = 6

// How many pixels of a ring are in its draft.
const draft_size = 48

// The end of a line so far, which has dealt with the rough line up to position `progress`.
data Tip { point: Point, progress: Int, rhythm: Rhythm }

// `parent` is the position, among the ways that were followed, of the one that this extends.
data Way { tip: Tip, cost: F64, parent: Int? }

type Search {
  rough: [Point],
  joints_at: List<List<Point>>,
  kept: [Int],
  lead_in: Rhythm?,
  guide: Guide,
  size: Grid,
  waiting: List<Heap<Way>>,
  followed: List<Way> = [],
}

// Wherever the rough line touches one of the `joints`, so will the result. It also goes through
// the rough pixels at the positions `kept`, though unlike corners, those mustn't be doubled. If
// the search finds no such line, the result is `rough` itself, with any gap that it has.
pub fn best_line(rough: [Point], joints: [Point], size: Grid, kept: [Int] = []) -> List<Point> {
  best_tips(rough, joints, size, kept).map(tip => tip.point)
}

// The same for a ring, which has no corner to start from, and keeps its first pixel and the one at
// `end`. A draft of the part that's furthest from those gives a pixel that the line can go through,
// and the rhythm there. The line goes round from that pixel, and back to it.
pub fn best_ring(rough: [Point], joints: [Point], size: Grid, end: Int) -> List<Point> {
  (from, to) = if 2 * end < rough.size { (end, rough.size) } else { (0, end) }
  skip = max(to - from - draft_size, 0) / 2
  draft = best_tips((rough + [rough[0]])[from + skip..to + 1 - skip], joints, size, [])
  middle = draft[draft.size / 2]

  next = (from + skip + middle.progress) % rough.size + 1
  var round = [middle.point] + rough[next..] + rough[..next]
  if rough[next - 1] != middle.point { round.push(middle.point) }
  kept = [0, end].map(at => 1 + (at - next).floor_mod(rough.size))
  best_tips(round, joints, size, kept, lead_in: middle.rhythm)[1..].map(tip => tip.point)
}

// The tips of the cheapest way along the rough line, or if no way gets to its end, those of the
// rough line itself. Only a ring has a `lead_in`, which is the rhythm that it starts with.
fn best_tips(
  rough: [Point],
  joints: [Point],
  size: Grid,
  kept: [Int],
  lead_in: Rhythm? = none,
) -> List<Tip> {
  var search = Search {
    rough,
    joints_at: rough.map(point => joints.filter(joint => joint.is_near(point))),
    kept,
    lead_in,
    guide: Guide(rough),
    size,
    waiting: List.filled_by(rough.size, _ => Heap<Way>()),
  }

  rhythm = lead_in else Rhythm(rough[0], rough[rough.size - 1])
  start = Tip { point: rough[0], progress: 0, rhythm }
  search.add(Way { tip: start, cost: 0.0, parent: none })
  for progress in 0..rough.size {
    if search.follow_ways_at(progress) is some(finished) {
      return search.tips_of(finished).reversed()
    }
  }

  // Every way came to a dead end, as they may at a gap.
  List.filled_by(rough.size, at => Tip { ..start, point: rough[at], progress: at })
}

fn is_cheaper(a: Way, b: Way) -> Bool { a.cost < b.cost }

fn Search.add(edit self, take way: Way) { @waiting[way.tip.progress].push(way, is_cheaper) }

fn Search.is_finished(self, tip: Tip) -> Bool {
  tip.progress == @rough.size - 1 and tip.point == @rough[tip.progress]
}

// Extends the cheapest ways that have come this far. If one is finished, it returns that.
fn Search.follow_ways_at(edit self, progress: Int) -> Way? {
  may_swerve = @kept.any(at => (at - progress).abs() <= swerve_reach)
  var seen = Set<Tip>(), kinds = Set<(Point?, Point, Int)>()
  while @waiting[progress].pop(is_cheaper) is some(way) {
    if @is_finished(way.tip) { return way }
    if seen.has(way.tip) or (seen.size >= beam_width and not may_swerve) { continue }
    trail = if may_swerve {
      @tips_of(way, count: 1 + swerve_reach).map(tip => tip.point)
    } else {
      List<Point>()
    }

    // A swerve is costly before it pays, so the cheapest way of each kind is followed too. Its kind
    // is its last step, and how many kept pixels it has just been through.
    is_new_kind =
      may_swerve and kinds.add((trail.get(1), trail[0], @kept.count(at => trail.has(@rough[at]))))
    if seen.size >= beam_width and not is_new_kind { continue }
    seen.add(way.tip)
    @followed.push(way)
    for step in neighbor_steps {
      if @extended(way, trail, step) is some(next) { @add(next) }
    }
  }

  none
}

// The latest way that was followed, one step on. It's none if that step would stray too far.
// Where it may swerve, `trail` has its last few pixels, and elsewhere that's empty.
fn Search.extended(self, way: Way, trail: [Point], step: Point) -> Way? {
  point = way.tip.point.plus(step)
  if not point.is_on_grid(@size) { return none }
  progress = try @progress_after(way.tip, trail, point)

  var rhythm = way.tip.rhythm
  var cost = way.cost + rhythm.step(step) + @guide.squared_distance(point, progress)
  cost += F64(@changed_pixels(way.tip.progress, progress, point)) * @changed_pixel_cost()
  if doubles_a_corner(trail, point) { cost += doubled_corner_cost }
  tip = Tip { point, progress, rhythm }
  if @is_finished(tip) { cost += @final_cost(way, rhythm) }

  Way { tip, cost, parent: @followed.size - 1 }
}

// A ring runs on into its own first steps, so those are scored again, after its real ending in
// place of the draft's.
fn Search.final_cost(self, way: Way, ending: Rhythm) -> F64 {
  lead_in = @lead_in else return ending.final_cost()
  tips = @tips_of(way).reversed()
  var real = copy ending, drafted = copy lead_in, cost = 0.0
  for i in 1..tips.size {
    step = tips[i].point.minus(tips[i - 1].point)
    cost += real.step(step) - drafted.step(step)
  }

  cost
}

// The rhythm only sees a corner that's doubled by two steps in a row, but a swerve can also come
// back alongside an earlier pixel.
fn doubles_a_corner(trail: [Point], point: Point) -> Bool {
  if trail.is_empty() or trail.has(point) { return false }
  side_steps.any(step => {
    (beside, turn) = (point.plus(step), Point { x: -step.y, y: step.x })
    trail.has(beside)
      and (trail.has(point.plus(turn))
        or trail.has(beside.plus(turn))
        or trail.has(beside.minus(turn)))
  })
}

// How many pixels a step to `point` adds or drops. A doubled corner has to go anyway, so it's free.
fn Search.changed_pixels(self, from: Int, to: Int, point: Point) -> Int {
  var count = if point == @rough[to] { 0 } else { 1 }
  for at in from + 1..=to {
    is_doubled = at + 1 < @rough.size and @rough[at - 1].is_near(@rough[at + 1])
    if @rough[at] != point and not is_doubled { count += 1 }
  }

  count
}

// This breaks ties in favor of what was drawn. It's much higher in a tiny mark, such as an eye,
// where each pixel was probably meant.
fn Search.changed_pixel_cost(self) -> F64 { 0.03 + min((13.0 / F64(@rough.size)).powi(4), 20.0) }

// The position of the rough pixel that `point` stands in for, which is the closest in reach.
fn Search.progress_after(self, tip: Tip, trail: [Point], point: Point) -> Int? {
  var best: Int? = none, least = 2
  for at in tip.progress..@rough.size {
    if at > tip.progress and not @can_pass(at, trail, tip.point, point) { break }
    offset = @rough[at].minus(point)
    if offset.dot(offset) <= least { (best, least) = (at, offset.dot(offset)) }
  }

  best
}

// A step can only pass a rough pixel if it or its trail comes near that pixel, and it comes near
// each joint beside it. Coming near a kept pixel isn't enough.
fn Search.can_pass(self, at: Int, trail: [Point], from: Point, to: Point) -> Bool {
  pixel = @rough[at]
  if @kept.has(at) and pixel != to and not trail.has(pixel) { return false }
  (pixel.is_near(from) or pixel.is_near(to) or trail.any(point => pixel.is_near(point)))
    and @joints_at[at].all(joint => joint.is_near(from) or joint.is_near(to))
}

// The last `count` tips of a way, with the latest first.
fn Search.tips_of(self, last: Way, count: Int = Int.max_value()) -> List<Tip> {
  var tips: List<Tip> = [last.tip], parent = last.parent
  while parent is some(at) and tips.size < count {
    tips.push(@followed[at].tip)
    parent = @followed[at].parent
  }

  tips
}
