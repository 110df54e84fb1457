test "edges that overlap share a segment" {
  found = arrange([Edge.between((0, 0), (4, 0)), Edge.between((6, 0), (2, 0))])
  expect found.segments.map(segment => segment.sources) == [[0], [0, 1], [1]]
}

test "a cell spans the heights at which two segments are neighbors" {
  found = arrange([Edge.between((0, 0), (0, 5)), Edge.between((3, 2), (4, 9))])
  expect found.cells.map(cell => (found.vertices[cell.bottom], found.vertices[cell.top]))
    == [(Vertex.at((3, 2)), Vertex.at((0, 5)))]
  expect found.segments[1].left == 0
}

// On so small a grid, edges often overlap, and several cross at one point.
type Near = Int where 0 <= it <= 5

fn is_on(edge: Edge, vertex: Vertex) -> Bool {
  edge.line.side(vertex) == 0 and not vertex.is_before(edge.from) and not edge.to.is_before(vertex)
}

test "each edge is cut at every vertex that's on it" (ends: List<(Near, Near, Near, Near)>) {
  edges = ends.first_items(12)
    .map(end => Edge.between((end.0, end.1), (end.2, end.3)).rising())
    .filter(edge => edge.from != edge.to)
  found = arrange(edges)

  var expected = Set.of(edges.map(edge => edge.from) + edges.map(edge => edge.to))
  for a in edges {
    for b in edges {
      if a.line.crossing(b.line) is some(vertex) and is_on(a, vertex) and is_on(b, vertex) {
        expected.add(vertex)
      }
    }
  }

  expect Set.of(found.vertices) == expected and found.vertices.size == expected.size
  for source, edge in edges {
    parts = found.segments.filter(segment => segment.sources.has(source))
    stops = found.vertices.filter(vertex => is_on(edge, vertex))
    expect parts.map(part => found.vertices[part.low]) + [edge.to] == stops
    expect [edge.from] + parts.map(part => found.vertices[part.high]) == stops
  }
}
