import random
import ./shapes { box, polygon }

fn corners(region: Region) -> List<List<Vertex>> {
  region.rings.map(ring => ring.map(edge => edge.from))
}

test "boxes that share a side become one, with no corner left on a straight edge" {
  expect corners(Region.union([box(0, 0, 2, 2), box(5, 0, 2, 2)])) == corners(box(0, 0, 5, 2))
}

test "a keyhole outline is a ring with a hole" {
  outer: List<Point> = [(0, 0), (9, 0), (9, 9), (0, 9), (0, 0)]
  inner: List<Point> = [(3, 3), (3, 6), (6, 6), (6, 3), (3, 3)]
  expect corners(polygon(outer + inner)) == corners(box(0, 0, 9, 9).without(box(3, 3, 6, 6)))
  expect polygon(outer + inner).area() == Fraction(72)
}

test "a hole that touches the outside at its corners keeps a ring of its own" {
  diamond = polygon([(2, 0), (4, 2), (2, 4), (0, 2)])
  expect box(0, 0, 4, 4).without(diamond).rings.map(ring => enclosed_area(ring))
    == [Fraction(16), Fraction(-8)]
}

test "both halves of a bow tie count" {
  expect polygon([(0, 0), (4, 2), (4, 0), (0, 1)]).area() == Fraction(10, 3)
}

expect polygon([(0, 0), (2, 2), (5, 5), (5, 5)]).is_empty()

fn winding_number(edges: [Edge], x: F64, y: F64) -> Int {
  edges.sum(edge => {
    (x0, y0) = approximate(edge.from)
    (x1, y1) = approximate(edge.to)
    if (y0 < y) == (y1 < y) or x0 + (x1 - x0) * (y - y0) / (y1 - y0) < x { return 0 }
    if y0 < y { 1 } else { -1 }
  })
}

fn approximate(vertex: Vertex) -> (F64, F64) {
  (F64(Int(vertex.x)) / F64(vertex.w), F64(Int(vertex.y)) / F64(vertex.w))
}

fn surrounds(points: [Point], x: F64, y: F64) -> Bool {
  edges = List.filled_by(points.size, i => Edge.between(points[i], points[(i + 1) % points.size]))
  winding_number(edges, x, y) != 0
}

test "a union and a difference of tangled polygons hold the right points" (seed: u64) {
  var rng = random.new(seed)
  drawn = List.filled_by(3, _ => List<Point>.filled_by(6, _ => (rng.below(7), rng.below(7))))
  edges = Region.union([polygon(drawn[0]), polygon(drawn[1])]).without(polygon(drawn[2])).edges()
  for _ in 0..200 {
    (x, y) = (rng.float() * 6.0, rng.float() * 6.0)
    is_in = drawn.map(points => surrounds(points, x, y))
    expect winding_number(edges, x, y)
      == if (is_in[0] or is_in[1]) and not is_in[2] { 1 } else { 0 }
  }
}

test "the fill rule decides whether a polygon inside another is a hole" {
  outer: List<Point> = [(0, 0), (10, 0), (10, 10), (0, 10)]
  inner: List<Point> = [(2, 2), (6, 2), (6, 6), (2, 6)]
  expect Region.of_polygons([outer, inner], :nonzero).area() == Fraction(100)
  expect Region.of_polygons([outer, inner], :evenodd).area() == Fraction(84)
  expect Region.of_polygons([outer, inner.reversed()], each(FillRule.all)).area() == Fraction(84)
  expect Region.of_polygons([outer, outer], :evenodd).is_empty()
}

test "the fill rule decides whether a polygon's own loop is a hole" {
  looped: List<Point> = [(0, 0), (4, 0), (4, 4), (2, 4), (2, 2), (6, 2), (6, 6), (0, 6)]
  expect Region.of_polygons([looped], :nonzero).area() == Fraction(32)
  expect Region.of_polygons([looped], :evenodd).area() == Fraction(28)
}
