// Proposes a tidier line for a closed outline, by tidying its ring. The words are as in tidy.stet.
import ./grid { Grid }
import ./inside { check_inside, inside_of, keeps_inside }
import ./outline { Outline }
import ./point { Point }
import ./search { best_line, best_ring }
import ./stroke { Stroke }

pub fn propose_closed(
  rough: [Point],
  outline: Outline,
  held_places: [Int],
  joints: [Point],
  size: Grid,
) -> List<Point> {
  claim result == rough or keeps_inside(result, rough)

  line = line_round(outline, tidy_ring(outline, held_places, joints, size))
  if check_inside(line, rough) { return line }

  // A thin inside was smoothed over, so this time the line is held all around it too.
  inside = inside_of(rough)
  rim_places = outline.places.filter(place => inside.any(at => at.is_near(outline.ring[place])))
  careful = line_round(outline, tidy_ring(outline, held_places + rim_places, joints, size))
  if check_inside(careful, rough) { careful } else { rough }
}

// It may have gaps. An outline's own ring can, where two passes are mingled, and a stretch that the
// search finds no way along comes back as it was.
fn tidy_ring(outline: Outline, held_places: [Int], joints: [Point], size: Grid) -> List<Point> {
  (rough, end_places) = (outline.ring, [0, outline.end()])
  if held_places.is_empty() { return best_ring(rough, joints, size, outline.end()) }

  // An end that's beside a held pixel is a part of that corner, and not worth bending a side for.
  stops = outline.places_from(0, rough.size).filter(place => {
    held_places.has(place)
      or (end_places.has(place) and held_places.any(held => rough[held].is_near(rough[place])))
  })

  var ring = List<Point>()
  for i, from in stops {
    to = stops.get(i + 1) else stops[0] + rough.size
    places = outline.places_from(from, to - from + 1)
    kept = end_places.filter_map(end => places.find(end))
    ring.extend(best_line(places.map(place => rough[place]), joints, size, kept: kept)[1..])
  }

  ring
}

// The line goes once round the tidied ring from where the hand began, and then on over the same
// pixels to where it let go. It bridges any gap, as a quick pointer's stroke does.
fn line_round(outline: Outline, tidied: [Point]) -> List<Point> {
  first = tidied.find(outline.ring[0]) else panic("the ring keeps the first pixel")
  lap = tidied[first..] + tidied[..first]
  last = lap.find(outline.ring[outline.end()]) else panic("the ring keeps the last pixel")
  Stroke.through(if last == lap.size - 1 { lap } else { lap + lap[..last + 1] }).points
}
