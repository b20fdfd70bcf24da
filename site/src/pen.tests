import ./grid { square }
import ./helpers { bulge, grays, lumpiness, points, shaky_sides, sprite_of, text_of, through }
import ./shapes { is_enclosed, shape_at }

test "a pixel that's tidied away leaves what was under it" {
  var sprite = sprite_of("444.\n444.\n....")
  _ = draw_tidy(edit sprite, through([(0, 0), (1, 0), (1, 1)]), 1)
  expect text_of(sprite) == "#44.\n4#4."
}

test "the clear ink rubs out a line, and leaves no wall" {
  var sprite = sprite_of("###\n...")
  sprite = with_line(sprite, through([(1, 0), (1, 1)]).points, clear)
  expect text_of(sprite) == "#.#"
}

test "a line still meets the loose end of an earlier one that it touched" {
  var sprite = sprite_of("......#.......\n......#.......")
  _ = draw_tidy(edit sprite, through(bulge), 1)
  expect sprite.is_line(Point { x: 5, y: 2 })
    or sprite.is_line(Point { x: 6, y: 2 })
    or sprite.is_line(Point { x: 7, y: 2 })
}

test "a loop that was closed against its own side stays closed" (seed: u8) {
  var rough = shaky_sides(seed, [(4, 22), (5, 3), (16, 3), (16, 12)])
  side = rough.points.first_where(point => point.y == 12) else panic("the stem passes this row")
  rough.extend_to(Point { x: side.x + 1, y: 12 })
  var sprite = Sprite(square(24), grays)
  _ = draw_tidy(edit sprite, rough, 1)
  expect is_enclosed(shape_at(sprite, Point { x: 10, y: 7 }), square(24))
}

test "a line that closed a shape by grazing the side of another goes on touching it" {
  var sprite = Sprite(square(16), grays)
  sprite = with_line(sprite, through([(0, 1), (15, 1)]).points, 1)
  sprite = with_line(sprite, through([(1, 1), (1, 12), (14, 12), (14, 4)]).points, 1)
  sprite = with_line(sprite, through([(1, 12), (4, 12), (4, 4)]).points, 1)
  cleaned = draw_tidy(
    edit sprite,
    through([(4, 3), (8, 3), (9, 2), (10, 3), (11, 3), (11, 4), (12, 3), (14, 3)]),
    1,
  )
  expect is_enclosed(shape_at(sprite, Point { x: 2, y: 7 }), square(16))
  expect not cleaned.points.has(Point { x: 11, y: 4 })
}

test "a line with nothing to close still moves off the side that it grazed" {
  var sprite = sprite_of("..............\n##############")
  expect draw_tidy(edit sprite, through(bulge), 1).points == through([(0, 3), (13, 3)]).points
}

test "a line that divides a closed shape by grazing its wall goes on dividing it" {
  var sprite = Sprite(square(16), grays)
  sprite = with_line(sprite, through([(0, 1), (15, 1), (15, 9), (0, 9), (0, 1)]).points, 1)
  sprite = with_line(sprite, through([(13, 3), (13, 9)]).points, 1)
  _ = draw_tidy(edit sprite, through([(2, 3), (6, 3), (7, 2), (8, 3), (13, 3)]), 1)
  expect not shape_at(sprite, Point { x: 6, y: 6 }).has(Point { x: 14, y: 6 })
}

test "a shape that's only two pixels wide stays closed where its sides grazed" {
  top = [(0, 1), (5, 1), (6, 2), (7, 1), (20, 1)]
  bottom = [(20, 4), (7, 4), (6, 3), (5, 4), (0, 4)]
  var sprite = Sprite(square(24), grays)
  _ = draw_tidy(edit sprite, through(top[..] + bottom), 1)
  expect is_enclosed(shape_at(sprite, Point { x: 14, y: 2 }), square(24))
}

// Each of these shuts in the pixel at (16, 15), unless the hand shakes too much.
table Figure | strokes: List<List<(Int, Int)>> {
  halves     | [[(8, 8), (22, 8), (22, 22)], [(22, 22), (8, 22), (8, 8)]]
  crossed    | [[(4, 8), (27, 8)], [(22, 4), (22, 27)], [(27, 22), (4, 22)], [(8, 27), (8, 4)]]
  lidded     | [[(8, 8), (24, 15), (8, 22)], [(7, 3), (7, 28)]]
  leaning    | [[(2, 8), (29, 8)], [(5, 3), (10, 25), (22, 25), (22, 9), (29, 10)]]
  curled     | [[(2, 8), (25, 8), (25, 25), (10, 25), (10, 12), (8, 10), (2, 10)]]
  waisted    | [[(12, 9), (22, 9), (22, 22), (8, 22), (8, 11), (3, 10), (3, 3), (8, 3), (8, 9), (12, 9)]]
}

test "a shape that the hand closed stays closed and no larger, and its lines are still tidied" {
  set_time_limit(2m)
  figure = each(Figure.all)
  var closed = 0
  for seed in 0..40 {
    var sprite = Sprite(square(32), grays)
    for i, places in figure.strokes {
      stroke = shaky_sides(100 * i + seed, places)
      drawn = shape_at(with_line(sprite, stroke.points, 1), Point { x: 16, y: 15 })
      cleaned = draw_tidy(edit sprite, stroke, 1)
      sketch = Sketch(stroke.points)
      expect lumpiness(cleaned.points) < lumpiness(stroke.points)
        or is_clean(sketch, corner_positions(sketch, stroke.pins).sorted())
      if not is_enclosed(drawn, square(32)) { continue }

      closed += 1
      shape = shape_at(sprite, Point { x: 16, y: 15 })
      expect is_enclosed(shape, square(32))
      expect shape.all(point => drawn.has(point) or stroke.points.any(at => at.is_near(point)))
    }
  }

  expect closed >= 10
}

// A paddle on a stem, which is closed if the hand's two ways touch at its neck.
test "a narrow shape that the hand closed can still be filled, and its line is still tidied" {
  set_time_limit(2m)
  is_upright = each(false, true)
  paddle = [(2, 8), (6, 9), (10, 10), (18, 10), (18, 7), (10, 7), (6, 8), (2, 4)]
  places = paddle.map(((x, y)) => if is_upright { (y, x) } else { (x, y) })
  var closed = 0
  for seed in 0..40 {
    stroke = shaky_sides(seed, places)
    var sprite = Sprite(square(24), grays)
    drawn = with_line(sprite, stroke.points, 1)
    expect lumpiness(draw_tidy(edit sprite, stroke, 1).points) < lumpiness(stroke.points)

    middle = if is_upright { Point { x: 8, y: 14 } } else { Point { x: 14, y: 8 } }
    blade = shape_at(drawn, middle)
    if blade.size < 12 or not is_enclosed(blade, square(24)) { continue }

    closed += 1
    expect blade.any(at => not sprite.is_line(at) and is_enclosed(shape_at(sprite, at), square(24)))
  }

  expect closed >= 20
}

type Coordinate = Int where 0 <= it < 16
type Scribble = List<(Coordinate, Coordinate)> where 1 <= it.size <= 8

fn stroke_along(scribble: Scribble) -> Stroke {
  through(scribble.map(((x, y)) => (Int(x), Int(y))))
}

// Giving up is safe, but it would leave someone's line lumpy.
test "a scribble that keeps to all that it or any twin touched opens no shape" (
  earlier: Scribble,
  scribble: Scribble,
) {
  set_time_limit(2m)
  (mirror, size) = each((Mirror.off, square(16)), (Mirror.on, square(16)), (Mirror.on, square(17)))
  sprite = with_line(Sprite(size, grays), stroke_along(earlier).points, 1)
  stroke = stroke_along(scribble)
  rough = mirror.applied_to(stroke.points, size)
  held = mirror.applied_to(tidy_holding_on(sprite, stroke, mirror: mirror).points, size)
  expect check_shapes_closed(with_line(sprite, held, 1), with_line(sprite, rough, 1), rough)
}

test "a clear line stays as drawn if tidying it would cut a wall that the hand missed" {
  var sprite = Sprite(square(16), grays)
  sprite = with_line(sprite, through([(6, 3), (10, 7), (6, 11), (2, 7), (6, 3)]).points, 1)
  stroke = through(bulge)
  expect draw_tidy(edit sprite, stroke, clear).points == stroke.points
  expect is_enclosed(shape_at(sprite, Point { x: 6, y: 7 }), square(16))
}

test "a line's loose ends are where it stops, and not its sides or its corners" {
  sprite = sprite_of("#...#..#\n.#.#....\n..#..###\n.......#")
  expect loose_ends(sprite) == points([(0, 0), (4, 0), (7, 0), (5, 2), (7, 3)])
}

test "a closed outline still meets the loose end of an earlier line that it touched" {
  box = through(bulge[..] + [(13, 12), (0, 12), (0, 3)])
  var bare = Sprite(square(16), grays), stemmed = with_line(bare, points([(6, 0), (6, 1)]), 1)
  expect not draw_tidy(edit bare, box, 1).points.any(point => point.y == 2)
  expect draw_tidy(edit stemmed, box, 1).points.any(point => point.is_near(Point { x: 6, y: 1 }))
}

test "an outline whose two sides graze each other keeps its two halves apart, and is still tidied" {
  top = [(0, 0), (2, 0), (3, 1), (4, 0), (8, 0), (8, 5), (13, 5), (14, 6), (15, 5), (22, 5)]
  bottom = [(22, 0), (30, 0), (30, 7), (0, 7), (0, 0)]
  var sprite = Sprite(square(32), grays)
  cleaned = draw_tidy(edit sprite, through(top[..] + bottom), 1)
  expect not shape_at(sprite, Point { x: 4, y: 4 }).has(Point { x: 26, y: 4 })
  expect not cleaned.points.has(Point { x: 3, y: 1 })
}

test "a shape that a line closed by grazing its twin stays closed, and the line is still tidied" {
  size = square(each(15, 16))
  flask = through([
    (6, 0), (6, 3), (7, 4), (6, 5), (6, 9), (2, 9), (2, 11), (3, 11), (3, 12), (4, 12), (4, 13),
    (7, 14),
  ])
  var alone = Sprite(size, grays), sprite = Sprite(size, grays)
  expect not draw_tidy(edit alone, flask, 1).points.any(point => point.x == 7 and point.y < 9)

  cleaned = draw_tidy(edit sprite, flask, 1, mirror: :on)
  expect is_enclosed(shape_at(sprite, Point { x: 7, y: 11 }), size)
  expect lumpiness(cleaned.points) < lumpiness(flask.points)
}

test "a shape that only the twin closed stays closed, and the line is still tidied" {
  walls = through([(31, 1), (16, 1), (16, 12), (20, 12), (20, 7)])
  var sprite = with_line(Sprite(square(32), grays), walls.points, 1)
  stroke = through(bulge[..] + [(12, 4), (12, 5), (11, 5), (11, 9)])
  cleaned = draw_tidy(edit sprite, stroke, 1, mirror: :on)
  shape = shape_at(sprite, Point { x: 18, y: 10 })
  expect is_enclosed(shape, square(32))
  expect lumpiness(cleaned.points) < lumpiness(stroke.points)
}
