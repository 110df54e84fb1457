test "lines cross at an exact fraction, in lowest terms" {
  expect Line.through((0, 0), (4, 2)).crossing(Line.through((0, 2), (2, 0)))
    == Vertex { x: 4, y: 2, w: 3 }
  expect Line.through((0, 0), (4, 4)).crossing(Line.through((4, 0), (0, 4))) == Vertex.at((2, 2))
  expect Line.through((0, 0), (4, 2)).crossing(Line.through((0, 1), (2, 2))) is none
}

test "lines from one point cross at that point" (start: Point, a: Point, b: Point) {
  if Line.through(start, a).crossing(Line.through(b, start)) is some(vertex) {
    expect vertex == Vertex.at(start)
  }
}

test "an edge rises if a sweep meets its start first" (from: Point, to: Point) {
  edge = Edge.between(from, to)
  expect edge.rises() == ((from.1, from.0) < (to.1, to.0))
  expect edge.rises() == edge.from.is_before(edge.to)
}
