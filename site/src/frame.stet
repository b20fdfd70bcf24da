// The part of a grid that a canvas shows.
import ./grid { Grid }
import ./point { Point }

pub data Frame { left: Int, top: Int, width: Int, height: Int }

pub fn Frame.contains(self, point: Point) -> Bool {
  @left <= point.x < @left + @width and @top <= point.y < @top + @height
}

pub fn whole_grid(size: Grid) -> Frame {
  Frame { left: 0, top: 0, width: size.width, height: size.height }
}
