// Why the check need only look at one pixel of each shape.
part of leaks

proof fn open_shape_has_nothing_to_keep(
  start: Point,
  tidied: Sprite,
  drawn: Sprite,
  rough: [Point],
) {
  require not is_shut_in(drawn, start)
  claim every point: Point {
    if in_same_shape(drawn, start, point) { stays_closed_at(point, tidied, drawn, rough) }
  }
}

proof fn one_pixel_speaks_for_its_shape(
  start: Point,
  tidied: Sprite,
  drawn: Sprite,
  rough: [Point],
) {
  require is_shut_in(drawn, start) and stays_closed_at(start, tidied, drawn, rough)
  claim every point: Point {
    if in_same_shape(tidied, start, point) and in_same_shape(drawn, start, point) {
      stays_closed_at(point, tidied, drawn, rough)
    }
  }
}
