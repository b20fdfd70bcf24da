// Decides what the magnified comparison shows for a revision.
import ./changes { Frame, changed_pixels, frame_around }
import ./point { Point }
import ./revision { Revision }

// `removed` is marked on the picture of before, and `added` on the picture of after.
pub data Comparison { frame: Frame, removed: List<Point>, added: List<Point> }

pub fn compare(revision: Revision) -> Comparison {
  // A pixel is marked just if its color changed, and no mark is outside the magnified part.
  claim every point: Point {
    (result.removed.has(point) or result.added.has(point))
      == (revision.sprite.contains(point)
        and revision.before.color_at(point) != revision.sprite.color_at(point))
  }

  claim every point in result.removed { result.frame.contains(point) }
  claim every point in result.added { result.frame.contains(point) }

  changed = changed_pixels(revision.before, revision.sprite)
  rough: List<Point> = if revision.step is :tidied(cleaned) { cleaned.rough } else { [] }
  is_erased = revision.step == :erased

  Comparison {
    frame: frame_around(changed + rough, revision.sprite.size),
    removed: changed.filter(point => is_erased or rough.has(point)),
    added: changed.filter(point => not (is_erased or rough.has(point))),
  }
}
