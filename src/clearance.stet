// Finds exactly where a corridor comes within a unit of a bridge, along both x and y.
import ./bounds { Bounds }
import ./corridor { Corridor, Section }
import ./fraction { Fraction }
import ./geometry { Edge, Line, Vertex }
import ./spans { Span }

// The heights at which a line across the corridor is too near the outline, widened to whole
// numbers. Such a line ends on material, so it can't enter the outline without nearing an edge.
pub fn where_near(corridor: Corridor, outline: [Edge]) -> List<Span> {
  sections = corridor.sections
  corridor.direction.orient(outline).map(edge => edge.rising()).flat_map(edge => {
    (low, high) = (Bounds.of(edge.from).bottom, Bounds.of(edge.to).top)
    first = sections.partition_point(section => Bounds.of(section.top).top < low)
    end = sections.partition_point(section => Bounds.of(section.bottom).bottom <= high)
    sections[first..end].filter_map(section => where_all(conditions_for_nearness(section, edge)))
  })
}

// It holds at each height y for which base + slope * y > 0.
type Condition { base: i128, slope: i128 }

// The points that are near a rising edge fill a hexagon. A line across the section enters that if
// it's between the top and the bottom, ends past both left sides and starts before both right ones.
fn conditions_for_nearness(section: Section, edge: Edge) -> List<Condition> {
  Edge { from, to, line, .. } = edge
  (left, right) = (section.left.line, section.right.line)
  (leftmost, rightmost) = if line.dx > 0 { (from, to) } else { (to, from) }
  var conditions: List<Condition> = [
    above(section.bottom, 0),
    above(section.top, 0).opposite(),
    above(from, -1),
    above(to, 1).opposite(),
    right_of_vertex(right, leftmost, -1),
    right_of_vertex(left, rightmost, 1).opposite(),
  ]

  if line.dy > 0 {
    conditions.extend([right_of_line(right, line, -1), right_of_line(left, line, 1).opposite()])
  }

  conditions
}

fn Condition.opposite(self) -> Condition { Condition { base: -@base, slope: -@slope } }

// The vertex is first moved up by `shift`.
fn above(vertex: Vertex, shift: i128) -> Condition {
  Condition { base: -(vertex.y + shift * vertex.w), slope: vertex.w }
}

// The vertex is first moved right by `shift`.
fn right_of_vertex(wall: Line, vertex: Vertex, shift: i128) -> Condition {
  w = i128(vertex.w)
  Condition { base: w * wall.offset - (vertex.x + shift * w) * wall.dy, slope: w * wall.dx }
}

// The line is first moved right by `shift`, and as far up or down, whichever moves it further.
fn right_of_line(wall: Line, line: Line, shift: i128) -> Condition {
  offset = line.offset + shift * (line.dy + line.dx.abs())
  Condition { base: i128(wall.offset) * line.dy - offset * wall.dy, slope: wall.turn(line) }
}

fn where_all(conditions: [Condition]) -> Span? {
  var low = Fraction(-geometry.max_coordinate), high = Fraction(geometry.max_coordinate)
  for Condition { base, slope } in conditions {
    if slope > 0 {
      low = low.max(Fraction(-base, slope))
    } else if slope < 0 {
      high = high.min(Fraction(base, -slope))
    } else if base <= 0 {
      return none
    }
  }

  if low.is_below(high) {
    Span { low: low.rounded(:floor), high: high.rounded(:ceiling) }
  } else {
    none
  }
}
