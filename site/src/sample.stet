// The cherries that a first visit shows. They're made by the page's own tools, from lumpy strokes.
import ./grid { square }
import ./palette { Ink, Preset }
import ./point { Point }
import ./revision { Revision }
import ./shade { Shading }
import ./sprite { Sprite }
import ./stroke { Stroke }

pub type Move = tidy(Stroke, Ink) | plain(Stroke, Ink) | shade(Point, Ink, Shading) | soften(Point)

// These are inks of the Orchard palette.
const black: Ink = 1
const white: Ink = 5
const wine: Ink = 6
const red: Ink = 8
const pine: Ink = 18
const green: Ink = 20

const left_cherry = """
  14,24 11,24 9,25 8,25 8,26 6,27 5,30 4,30 4,33 3,34 4,36 4,38 5,38 6,41 9,42 9,43 13,44
  16,43 18,43 19,41 21,41 21,39 23,37 23,34 23,31 22,31 22,28 20,27 19,25 17,25 15,24
  """

const right_cherry = """
  35,27 32,27 31,28 29,29 29,30 27,31 27,34 26,34 26,38 27,39 27,41 28,41 29,44 32,45 35,46
  38,45 40,45 40,44 42,43 43,40 44,40 44,36 44,33 43,33 42,30 40,29 39,28 36,27
  """

const leaf = """
  26,4 29,3 30,2 34,2 36,3 38,3 38,4 41,6 42,9 43,9 45,15 41,15 38,15 37,14 34,13 33,12
  31,11 30,8 29,8 27,5
  """

const vein = """
  31,5 33,6 34,6 36,8 37,8 38,10 40,11
  """

const stems = """
  13,25 13,22 14,22 14,19 15,18 15,17 16,17 16,14 17,14 18,12 19,12 19,10 21,9 21,8 22,8
  22,7 24,5 25,4 25,7 26,7 26,11 27,11 27,12 28,14 28,16 29,16 29,18 31,20 31,22 32,22 32,24
  34,25 34,27 35,28
  """

// A stroke through places that are written as "x,y x,y".
fn stroke_of(places: Str) -> Stroke {
  Stroke.through(places.words().list().map(place => {
    [x, y] = place.split(',').list().filter_map(number => number.to_int()) else panic("not x,y")
    Point { x, y }
  }))
}

pub fn moves() -> List<Move> {
  [
    :tidy(stroke_of(left_cherry), wine),
    :tidy(stroke_of(right_cherry), wine),
    :tidy(stroke_of(leaf), pine),
    :shade(Point { x: 13, y: 34 }, red, Shading {}),
    :shade(Point { x: 35, y: 36 }, red, Shading {}),
    :shade(Point { x: 36, y: 6 }, green, Shading { pattern: :bands }),
    :tidy(stroke_of(vein), pine),
    :plain(stroke_of("8,31 8,30 9,29 10,29"), white),
    :plain(stroke_of("30,34 30,33 31,32 32,32"), white),
    :soften(Point { x: 14, y: 24 }),
    :soften(Point { x: 35, y: 27 }),
    :tidy(stroke_of(stems), black),
  ]
}

pub fn blank_sheet() -> Revision { Revision(Sprite(square(48), Preset.orchard.palette())) }

pub fn play(revision: Revision, move: Move) -> Revision {
  match move {
    :tidy(stroke, ink) => revision.with_tidy_line(stroke, ink)
    :plain(stroke, ink) => revision.with_plain_line(stroke, ink)
    :shade(start, ink, shading) => revision.with_shading(start, ink, shading) catch _ {
      panic("the sample's shapes are closed")
    }
    :soften(start) => revision.with_soft_line(start, :unknown)
  }
}

// This is worked out when the page is built.
pub const cherries = played_through()

fn played_through() -> Revision {
  var revision = blank_sheet()
  for move in moves() { revision = play(revision, move) }

  revision
}
