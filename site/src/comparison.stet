// Decides what the magnified comparison shows for a revision.
import ./changes { changed_pixels, frame_around }
import ./frame { Frame }
import ./palette { Ink }
import ./pen { adds_line }
import ./picture { rgba_of }
import ./point { Point }
import ./revision { Revision }
import ./sprite { Sprite }

// `removed` is marked on the picture of before, and `added` on the picture of after.
pub data Comparison { frame: Frame, removed: List<Point>, added: List<Point> }

// A sprite that has just come from a file is held to the file's own picture, opacity and all.
spec fn has_changed(revision: Revision, point: Point) -> Bool {
  require revision.sprite.contains(point)

  now = revision.sprite.color_at(point)
  match revision.step {
    :opened_png(picture) => picture.at(point) != rgba_of(now)
    else => revision.before.color_at(point) != now
  }
}

pub fn compare(revision: Revision) -> Comparison {
  // A pixel is marked just if its color changed, and no mark is outside the magnified part.
  claim every point: Point {
    (result.removed.has(point) or result.added.has(point))
      == (revision.sprite.contains(point) and has_changed(revision, point))
  }

  claim every point in result.removed { result.frame.contains(point) }
  claim every point in result.added { result.frame.contains(point) }

  // After a tidied line, a mark says "removed" just if it's on the line or its twin as drawn.
  claim if revision.step is :tidied(cleaned, mirror) {
    drawn = mirror.applied_to(cleaned.rough, revision.sprite.size)
    (every point in result.removed { drawn.has(point) })
      and every point in result.added { not drawn.has(point) }
  }

  changed = changed_pixels(revision.picture_before(), revision.sprite)
  rough: List<Point> = if revision.step is :tidied(cleaned, mirror) {
    mirror.applied_to(cleaned.rough, revision.sprite.size)
  } else {
    []
  }

  is_erased = revision.step == :erased

  Comparison {
    frame: frame_around(changed + rough, revision.sprite.size),
    removed: changed.filter(point => is_erased or rough.has(point)),
    added: changed.filter(point => not (is_erased or rough.has(point))),
  }
}

// Given what `Revision.with_tidy_line` claims, what's marked as removed is gone from the tidied
// line and any twin, and what's marked as added is on one of them.
pub proof fn marks_follow_the_lines(revision: Revision, earlier: Sprite, ink: Ink, point: Point) {
  require revision.step is :tidied(cleaned, mirror)
    and adds_line(revision.before, earlier, mirror.applied_to(cleaned.rough, earlier.size), ink)
    and adds_line(revision.sprite, earlier, mirror.applied_to(cleaned.points, earlier.size), ink)
  claim if revision.step is :tidied(cleaned, mirror) and compare(revision) returns marks {
    tidied = mirror.applied_to(cleaned.points, earlier.size)
    (if marks.removed.has(point) { not tidied.has(point) })
      and (if marks.added.has(point) { tidied.has(point) })
  }
}
