// Parts of the plane, with exact unions, differences and areas.
import big { Integer }
import ./fraction { Fraction }
import ./geometry { Edge, Line, Point, Vertex }
import ./sweep { Arrangement }

// A closed path, with its region on the left. It may touch itself or another ring at a corner.
pub type Ring = List<Edge>

// Each ring borders just one connected part of what's outside the region, and parts that only
// touch at a corner count as separate. Rings are in the order that a sweep meets them, and each
// starts at its lowest vertex.
pub type Region { pub readonly rings: List<Ring> }

// A point is filled if the edges wind around it at all, or only if they do an odd number of times.
pub type FillRule = nonzero | evenodd

pub fn FillRule.fills(self, winding: Int) -> Bool {
  match self {
    :nonzero => winding != 0
    :evenodd => winding % 2 != 0
  }
}

// Everything that the polygon winds around, in either direction.
pub fn Region.of_polygon(corners: [Point], shape: Int? = none) -> Region {
  Region.enclosed_by(polygon_edges(corners, shape))
}

// What the polygons fill between them, so that one may be a hole in another.
pub fn Region.of_polygons(polygons: [List<Point>], rule: FillRule, shape: Int? = none) -> Region {
  Overlay(polygons.flat_map(corners => polygon_edges(corners, shape)), rule: rule).region()
}

fn polygon_edges(corners: [Point], shape: Int?) -> List<Edge> {
  var edges = List<Edge>()
  for i, corner in corners {
    next = corners[(i + 1) % corners.size]
    if next != corner { edges.push(Edge { ..Edge.between(corner, next), shape }) }
  }

  edges
}

// The edges have to form closed paths.
pub fn Region.enclosed_by(edges: [Edge]) -> Region { Overlay(edges).region() }

pub fn Region.union(regions: [Region]) -> Region {
  Region.enclosed_by(regions.flat_map(region => region.edges()))
}

pub fn Region.without(self, other: Region) -> Region {
  if other.is_empty() { self } else { Overlay(@edges(), other.edges()).region() }
}

// Fills parts of what's outside, given the numbers of all the rings that border them.
pub fn Region.fill_in(edit self, borders: Set<Int>) {
  var kept = List<Ring>()
  for i, ring in take replace(edit @rings, []) {
    if not borders.has(i) { kept.push(ring) }
  }

  @rings = kept
}

pub fn Region.is_empty(self) -> Bool { @rings.is_empty() }

pub fn Region.edges(self) -> List<Edge> { @rings.flat_map(ring => ring) }

pub fn Region.area(self) -> Fraction { enclosed_area(@edges()) }

// The shoelace formula, by which a counterclockwise path adds area and a clockwise one takes it
// away.
pub fn enclosed_area(edges: [Edge]) -> Fraction {
  var doubled_whole: i128 = 0, rest = List<Fraction>()
  for edge in edges {
    Edge { from, to, .. } = edge
    if from.w == 1 and to.w == 1 {
      doubled_whole += from.x * to.y - to.x * from.y
    } else {
      cross = product(from.x, to.y).sub(product(to.x, from.y))
      rest.push(Fraction.of_integers(cross, product(2 * from.w, to.w)))
    }
  }

  Fraction.sum(rest).plus(Fraction(doubled_whole, 2))
}

fn product(a: i128, b: i128) -> Integer { Integer.from_i128(a).mul(Integer.from_i128(b)) }

// A trapezoid between two of a region's edges, given by their numbers, and the heights
// of two vertices.
pub data Gap { left: Int, right: Int, bottom: Vertex, top: Vertex }

// Given the edges of two regions, finds everywhere that a level line can cross the first without
// entering the second, from bottom to top.
pub fn gaps(own: [Edge], avoided: [Edge]) -> List<Gap> {
  Overlay { arrangement, coverage, .. } = Overlay(own, avoided)
  Arrangement { vertices, segments, cells } = arrangement
  cells.filter_map(cell => {
    (left, right) = (segments[cell.left].sources[0], segments[cell.right].sources[0])
    if not coverage[cell.left].right or left >= own.size or right >= own.size { return none }
    Gap { left, right, bottom: vertices[cell.bottom], top: vertices[cell.top] }
  })
}

// Closed paths that are laid over one another, and cut wherever they meet.
pub type Overlay {
  pub readonly edges: List<Edge>,
  pub readonly arrangement: Arrangement,
  coverage: List<Coverage>,  // There's one for each segment.
}

// Whether it's filled on each side of a segment.
type Coverage { left: Bool, right: Bool }

// How many times the kept and the removed edges wind around a point.
type Winding { kept: Int = 0, removed: Int = 0 }

fn Winding.is_inside(self, rule: FillRule) -> Bool { @removed == 0 and rule.fills(@kept) }

// It fills what the kept edges wind around, and the removed edges don't.
pub fn Overlay.new(
  take kept: List<Edge>,
  removed: [Edge] = [],
  rule: FillRule = :nonzero,
) -> Overlay {
  kept_count = kept.size
  edges = kept + removed
  arrangement = sweep.arrange(edges)
  var coverage = List<Coverage>(), right_of = List<Winding>()
  for segment in arrangement.segments {
    left = if segment.left is some(neighbor) { right_of[neighbor] } else { Winding {} }
    var right = left
    for source in segment.sources {
      change = if edges[source].rises() { -1 } else { 1 }
      if source < kept_count { right.kept += change } else { right.removed += change }
    }

    right_of.push(right)
    coverage.push(Coverage { left: left.is_inside(rule), right: right.is_inside(rule) })
  }

  Overlay { edges, arrangement, coverage }
}

pub fn Overlay.region(self) -> Region {
  Region { rings: trace_rings(@arrangement.vertices, @borders()) }
}

// For each segment that has nothing filled on either side, the numbers of the edges along it.
pub fn Overlay.canceled_edges(self) -> List<List<Int>> {
  var canceled = List<List<Int>>()
  for i, filled in @coverage {
    if not filled.left and not filled.right { canceled.push(@arrangement.segments[i].sources) }
  }

  canceled
}

// A segment of an arrangement that has the region on just one side, directed so that's its left.
type Border { from: Int, to: Int, line: Line, shape: Int? }

fn Overlay.borders(self) -> List<Border> {
  var borders = List<Border>()
  for i, filled in @coverage {
    if filled.left == filled.right { continue }
    segment = @arrangement.segments[i]
    shape = @edges[segment.sources[0]].shape
    if filled.left {
      borders.push(Border { from: segment.low, to: segment.high, line: segment.line, shape })
    } else {
      borders.push(Border {
        from: segment.high,
        to: segment.low,
        line: segment.line.reversed(),
        shape,
      })
    }
  }

  borders
}

fn trace_rings(vertices: [Vertex], borders: [Border]) -> List<Ring> {
  var leaving = List.filled(vertices.size, List<Int>())
  for i, border in borders { leaving[border.from].push(i) }

  var rings = List<Ring>(), is_traced = List.filled(borders.size, false)
  for start, first in borders {
    if is_traced[start] { continue }

    // The first border either leaves the ring's lowest vertex, which is a true corner, or ends
    // there.
    var at = if first.from < first.to { start } else { next_border(borders, leaving, first) }
    var ring = List<Edge>()
    while not is_traced[at] {
      is_traced[at] = true
      Border { from, to, line, shape } = borders[at]
      extend_ring(edit ring, Edge { from: vertices[from], to: vertices[to], line, shape })
      at = next_border(borders, leaving, borders[at])
    }

    rings.push(ring)
  }

  rings
}

// Where several borders leave a vertex, the sharpest right turn stays beside the same outside part.
fn next_border(borders: [Border], leaving: [List<Int>], arriving: Border) -> Int {
  choices = leaving[arriving.to]
  var best = choices[0]
  for other in choices[1..] {
    if turns_further_right(arriving.line, borders[other].line, borders[best].line) { best = other }
  }

  best
}

fn turns_further_right(heading: Line, a: Line, b: Line) -> Bool {
  (side_a, side_b) = (heading.turn(a).sign(), heading.turn(b).sign())
  if side_a == side_b { a.turn(b) > 0 } else { side_a < side_b }
}

fn extend_ring(edit ring: Ring, edge: Edge) {
  if edit ring.last() is some(last) and last.line.turn(edge.line) == 0 {
    last.to = edge.to
  } else {
    ring.push(edge)
  }
}
