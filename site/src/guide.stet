// The smooth curve that the hand was probably aiming for.
import ./point { Point }

// A place between pixels.
data Spot { x: F64, y: F64 }
Spot is vector

// It has a spot for each pixel of the rough line.
pub type Guide { spots: List<Spot> }

pub fn Guide.new(rough: [Point]) -> Guide {
  spots = rough.map(spot_of)

  // Blurring shrinks a curve. Blurring what that lost, and adding it back, restores the size
  // without the tremor.
  once = blurred(spots)
  lost = blurred(List.filled_by(spots.size, i => spots[i] - once[i]))
  Guide { spots: List.filled_by(spots.size, i => once[i] + lost[i]) }
}

// The squared distance from a pixel to the part of the guide that's around position `at`.
pub fn Guide.squared_distance(self, point: Point, at: Int) -> F64 {
  (before, after) = (@spots[max(at - 1, 0)], @spots[min(at + 1, @spots.size - 1)])
  along = after - before
  offset = spot_of(point) - @spots[at]
  if dot(along, along) < 0.25 { return dot(offset, offset) }

  // Only the distance across the guide counts, since a pixel may lead or lag along it.
  across = along.x * offset.y - along.y * offset.x
  across * across / dot(along, along)
}

fn spot_of(point: Point) -> Spot { Spot { x: F64(point.x), y: F64(point.y) } }

fn dot(a: Spot, b: Spot) -> F64 { a.x * b.x + a.y * b.y }

// Averages each spot with its neighbors several times over. The two ends stay where they are. A
// short line gets fewer passes, or a small loop would close up.
fn blurred(spots: [Spot]) -> List<Spot> {
  var result: List<Spot> = spots
  for _ in 0..min(spots.size * spots.size / 100, 12) {
    before = copy result
    for i in 1..before.size - 1 {
      result[i] = (before[i - 1] + before[i] * 2.0 + before[i + 1]) / 4.0
    }
  }

  result
}
