// Places on the pixel grid. x grows to the right, and y grows downward.
import ./grid { Grid }

// A pixel's place, or the step from one place to another.
pub data Point { x: Int, y: Int }

// What "within one pixel" means in every claim: the same pixel, or one of its eight neighbors.
pub spec fn are_near(a: Point, b: Point) -> Bool { -1 <= a.x - b.x <= 1 and -1 <= a.y - b.y <= 1 }

// They share a side, which is the only way that a fill can go from one pixel to another.
pub spec fn share_a_side(a: Point, b: Point) -> Bool { (a.x - b.x).abs() + (a.y - b.y).abs() == 1 }

// Each pixel of the line is a neighbor of the one before it.
pub spec fn is_connected(line: [Point]) -> Bool {
  every i in 1..line.size { line[i - 1] != line[i] and are_near(line[i - 1], line[i]) }
}

pub fn Point.is_near(self, other: Point) -> Bool {
  claim result == are_near(self, other)

  (@x - other.x).abs() <= 1 and (@y - other.y).abs() <= 1
}

pub fn Point.is_on_grid(self, size: Grid) -> Bool { 0 <= @x < size.width and 0 <= @y < size.height }

pub fn Point.plus(self, step: Point) -> Point { Point { x: @x + step.x, y: @y + step.y } }

pub fn Point.minus(self, other: Point) -> Point { Point { x: @x - other.x, y: @y - other.y } }

pub fn Point.length(self) -> F64 { F64(@dot(self)).sqrt() }

pub fn Point.distance_to(self, other: Point) -> F64 { @minus(other).length() }

pub fn Point.dot(self, other: Point) -> Int { @x * other.x + @y * other.y }

// It's positive if `other` turns clockwise from this step, and negative if it turns the other way.
pub fn Point.cross(self, other: Point) -> Int { @x * other.y - @y * other.x }

pub const side_steps = [
  Point { x: 1, y: 0 },
  Point { x: 0, y: 1 },
  Point { x: -1, y: 0 },
  Point { x: 0, y: -1 },
]

pub const neighbor_steps: List<Point> =
  side_steps.flat_map(step => { [step, Point { x: step.x - step.y, y: step.x + step.y }] })
