// Exact points and lines, with y pointing up.
//
// Every line in the program passes through two whole-number points, and every vertex is where two
// such lines cross. So fractions don't grow from one operation to the next, and fit in an i128.
must not panic

// The largest power of ten for which the products below fit in an i128.
pub const max_coordinate = 10_000_000
const max_square = max_coordinate * max_coordinate
const max_numerator: i128 = i128(8) * max_square * max_coordinate

pub type Coordinate = Int where -max_coordinate <= it <= max_coordinate
pub type Length = Int where 1 <= it <= 2 * max_coordinate
pub type Step = Int where -2 * max_coordinate <= it <= 2 * max_coordinate
pub type Offset = Int where -2 * max_square <= it <= 2 * max_square
pub type Numerator = i128 where -max_numerator <= it <= max_numerator
pub type Denominator = Int where 1 <= it <= 8 * max_square

pub type Point = (Coordinate, Coordinate)

// The point (x / w, y / w). It's kept in lowest terms, so that `==` compares positions.
pub type Vertex {
  pub readonly x: Numerator,
  pub readonly y: Numerator,
  pub readonly w: Denominator,
}

pub fn Vertex.at(point: Point) -> Vertex { Vertex { x: point.0, y: point.1, w: 1 } }

pub fn Vertex.is_below(self, other: Vertex) -> Bool { @y * other.w < other.y * @w }

// The order of a sweep: from bottom to top, and at each height from left to right.
pub fn Vertex.is_before(self, other: Vertex) -> Bool {
  @is_below(other) or (not other.is_below(self) and @x * other.w < other.x * @w)
}

// A line that heads along (dx, dy). Its points are those with x * dy - y * dx == offset.
pub data Line { dx: Step, dy: Step, offset: Offset }

pub fn Line.through(from: Point, to: Point) -> Line {
  claim result.side(Vertex.at(from)) == 0 and result.side(Vertex.at(to)) == 0

  // A line with no heading would pass through every point, and one that headed back would swap
  // material and openings.
  claim from.0 + result.dx == to.0 and from.1 + result.dy == to.1

  Line { dx: to.0 - from.0, dy: to.1 - from.1, offset: from.0 * to.1 - from.1 * to.0 }
}

pub fn Line.reversed(self) -> Line { Line { dx: -@dx, dy: -@dy, offset: -@offset } }

// Positive for a vertex to the right of the line, as seen along it, and zero for one on it.
pub fn Line.side(self, vertex: Vertex) -> i128 {
  vertex.x * @dy - vertex.y * @dx - i128(@offset) * vertex.w
}

// Positive if `next` turns left from this line, negative if it turns right, and zero if parallel.
pub fn Line.turn(self, next: Line) -> Int { @dx * next.dy - @dy * next.dx }

pub fn Line.crossing(self, other: Line) -> Vertex? {
  // A crossing is never rounded: it lies exactly on both lines.
  claim (result is none) == (@turn(other) == 0)
  claim if result is some(vertex) { @side(vertex) == 0 and other.side(vertex) == 0 }

  w = @turn(other)
  if w == 0 { return none }
  x = i128(other.offset) * @dx - i128(@offset) * other.dx
  y = i128(other.offset) * @dy - i128(@offset) * other.dy
  vertex = if w > 0 { in_lowest_terms(x, y, w) } else { in_lowest_terms(-x, -y, -w) }
  proof stays_on_line(self, x, y, w, vertex)
  proof stays_on_line(other, x, y, w, vertex)
  vertex
}

fn in_lowest_terms(x: Numerator, y: Numerator, w: Denominator) -> Vertex {
  claim result.x * w == x * result.w and result.y * w == y * result.w

  shared_with_x = w.gcd(Int(x.floor_mod(w)))
  divisor = shared_with_x.gcd(Int(y.floor_mod(w)))
  proof cancels(x, w, divisor)
  proof cancels(y, w, divisor)
  Vertex { x: x / divisor, y: y / divisor, w: w / divisor }
}

// Dividing a fraction through by a common divisor leaves its value alone.
proof fn cancels(n: Int, w: Int, divisor: Int) {
  require w > 0, divisor > 0, w % divisor == 0, n.floor_mod(w) % divisor == 0
  claim (n / divisor) * w == n * (w / divisor)

  prove n == (n.floor_div(w) * (w / divisor) + n.floor_mod(w) / divisor) * divisor
  prove n == (n / divisor) * divisor
}

// A point that's on a line is on it however its fractions are written.
proof fn stays_on_line(line: Line, x: Int, y: Int, w: Int, vertex: Vertex) {
  require w != 0, x * line.dy - y * line.dx == line.offset * w
  require vertex.x * w == x * vertex.w, vertex.y * w == y * vertex.w
  claim line.side(vertex) == 0
}

// A stretch of a line, which heads from `from` to `to`. `shape` is the number of the drawn shape
// that it came from, if any.
pub data Edge { from: Vertex, to: Vertex, line: Line, shape: Int? = none }

pub fn Edge.between(from: Point, to: Point) -> Edge {
  Edge { from: Vertex.at(from), to: Vertex.at(to), line: Line.through(from, to) }
}

pub fn Edge.reversed(self) -> Edge {
  Edge { ..self, from: @to, to: @from, line: @line.reversed() }
}

// Whether the edge runs in the order of a sweep. A level edge does if it heads right.
pub fn Edge.rises(self) -> Bool { @line.dy > 0 or (@line.dy == 0 and @line.dx > 0) }

pub fn Edge.rising(self) -> Edge {
  if @rises() { self } else { @reversed() }
}

pub fn Edge.has(self, vertex: Vertex) -> Bool {
  Edge { from, to, .. } = @rising()
  @line.side(vertex) == 0 and not vertex.is_before(from) and not to.is_before(vertex)
}

// Swaps x and y. The edge is also reversed, so that what was on its left still is.
pub fn Edge.transposed(self) -> Edge {
  Edge {
    ..self,
    from: Vertex { x: @to.y, y: @to.x, w: @to.w },
    to: Vertex { x: @from.y, y: @from.x, w: @from.w },
    line: Line { dx: -@line.dy, dy: -@line.dx, offset: @line.offset },
  }
}
