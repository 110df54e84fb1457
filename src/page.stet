// The sheet that artwork is drawn on. Its unit is a hundredth of a mm.
import ./geometry { Coordinate, Point, Vertex }
import ./svg/transform { Vector }

pub const units_per_mm = 100

pub type Dimension = Int where 1 <= it <= geometry.max_coordinate

pub data Page { width: Dimension, height: Dimension }

// A half goes up even if it comes out a hair short, or else two shapes that share a side could be
// rounded apart.
pub fn nearest_unit(units: F64) -> Int? { (units + 0.500001).floor().to_int() }

// The corner nearest to a point whose y is measured down from the top, if that's in range.
pub fn Page.corner_near(self, point: Vector) -> Point? {
  x = try Coordinate.of(try nearest_unit(point.x))
  y = try Coordinate.of(try @height.checked_sub(try nearest_unit(point.y)))
  (x, y)
}

// Whether the vertex is on the page, and not on its edge.
pub fn Page.surrounds(self, vertex: Vertex) -> Bool {
  0 < vertex.x < i128(@width) * vertex.w and 0 < vertex.y < i128(@height) * vertex.w
}
