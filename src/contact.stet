// Checks that bridges meet solid material across their full width. It looks only at their outlines
// and the stencil's, and not at the corridors that they came from.
import ./bridge { Bridge }
import ./corridor { Direction }
import ./geometry { Edge, Line, Vertex }
import ./region { Ring }
import ./stencil { Stencil }

// Every line along the bridge, at a whole number or a fraction, meets both of its pieces.
pub spec fn has_full_contact(bridge: Bridge, stencil: Stencil) -> Bool {
  every point: Vertex {
    if is_between(bridge.direction, point, bridge.band.low, bridge.band.high) {
      meets(bridge.outline, bridge.direction, point, stencil, bridge.pieces.0)
        and meets(bridge.outline, bridge.direction, point, stencil, bridge.pieces.1)
    }
  }
}

spec fn is_between(direction: Direction, point: Vertex, low: Int, high: Int) -> Bool {
  low * point.w < height(direction, point) < high * point.w
}

// The line through the point crosses the path on the piece's border.
spec fn meets(
  path: [Edge],
  direction: Direction,
  point: Vertex,
  stencil: Stencil,
  piece: Int,
) -> Bool {
  any edge in path {
    passes(direction, edge.from, edge.to, point) and borders(edge, stencil, piece)
  }
}

spec fn passes(direction: Direction, from: Vertex, to: Vertex, point: Vertex) -> Bool {
  is_lower(direction, from, point) != is_lower(direction, to, point)
}

spec fn is_lower(direction: Direction, a: Vertex, b: Vertex) -> Bool {
  height(direction, a) * b.w < height(direction, b) * a.w
}

spec fn borders(edge: Edge, stencil: Stencil, piece: Int) -> Bool {
  any i, ring in stencil.open.rings {
    stencil.ring_pieces.get(i) is some(owner)
      and owner == piece
      and any wall in ring { lies_along(edge, wall) }
  }
}

// The numerator of the coordinate that runs across a bridge's width.
fn height(direction: Direction, vertex: Vertex) -> geometry.Numerator {
  if direction is :horizontal { vertex.y } else { vertex.x }
}

// Since they head the same way, the material that's behind the wall is also behind the edge.
fn lies_along(edge: Edge, wall: Edge) -> Bool {
  wall.has(edge.from) and wall.has(edge.to) and edge.from.is_before(edge.to) == wall.rises()
}

pub fn all_land(bridges: [Bridge], stencil: Stencil) -> Bool {
  claim if result {
    every bridge in bridges { has_full_contact(bridge, stencil) }
  }

  walls = Walls(bridges, stencil.open.rings)
  bridges.all(bridge => lands(bridge, stencil, walls))
}

// The outline has to be closed, and be made of the bridge's sides and two ends that join them.
// The end that leaves the low side comes first.
fn lands(bridge: Bridge, stencil: Stencil, walls: Walls) -> Bool {
  claim if result { has_full_contact(bridge, stencil) }

  Bridge { direction, pieces, band, outline, .. } = bridge
  ends = outline.filter(
    edge => not is_side(direction, edge, band.low) and not is_side(direction, edge, band.high)
  )
  last = ends.find_where(
    edge => is_at(direction, edge.to, band.low) or is_at(direction, edge.to, band.high)
  ) else return false

  // Counterclockwise, a right end heads up, and a lower end heads right.
  (rising, falling) = if direction is :horizontal { (pieces.1, pieces.0) } else { pieces }
  (up, down) = (ends[..last + 1], ends[last + 1..])
  is_joined(outline)
    and outline[outline.size - 1].to == outline[0].from
    and crosses(up, direction, band.low, band.high)
    and follows(up, stencil, rising, walls)
    and crosses(down, direction, band.high, band.low)
    and follows(down, stencil, falling, walls)
}

fn is_at(direction: Direction, vertex: Vertex, side: Int) -> Bool {
  height(direction, vertex) == i128(side) * vertex.w
}

fn is_side(direction: Direction, edge: Edge, side: Int) -> Bool {
  is_at(direction, edge.from, side) and is_at(direction, edge.to, side)
}

fn is_joined(path: [Edge]) -> Bool {
  for i in 1..path.size {
    if path[i - 1].to != path[i].from { return false }
  }

  true
}

// Whether the end goes all the way from one side to the other, and never doubles back.
fn crosses(end: [Edge], direction: Direction, from: Int, to: Int) -> Bool {
  claim every point: Vertex {
    if result and is_between(direction, point, min(from, to), max(from, to)) {
      any edge in end { passes(direction, edge.from, edge.to, point) }
    }
  }

  if end.is_empty() or not is_joined(end) { return false }
  (start, finish) = (end[0].from, end[end.size - 1].to)
  if not is_at(direction, start, from) or not is_at(direction, finish, to) { return false }
  prove every point: Vertex {
    if is_between(direction, point, min(from, to), max(from, to)) {
      any edge in end { passes(direction, edge.from, edge.to, point) }
    }
  } by {
    // The start is on one side of the point.
    compares_like_its_side(direction, start, from, point)

    // The finish is on the other side of the point.
    compares_like_its_side(direction, finish, to, point)
    skips_no_height(end, direction, point)
  }

  end.all(edge => {
    climb = height(direction, edge.to) * edge.from.w - height(direction, edge.from) * edge.to.w
    climb == 0 or (climb > 0) == (from < to)
  })
}

proof fn compares_like_its_side(direction: Direction, vertex: Vertex, side: Int, point: Vertex) {
  require height(direction, vertex) == side * vertex.w
  claim is_lower(direction, vertex, point) == (side * point.w < height(direction, point))
}

proof fn skips_no_height(path: [Edge], direction: Direction, point: Vertex) {
  require path.size > 0, every i in 1..path.size { path[i - 1].to == path[i].from }
  require passes(direction, path[0].from, path[path.size - 1].to, point)
  claim any edge in path { passes(direction, edge.from, edge.to, point) }

  last = path[path.size - 1]
  if not passes(direction, last.from, last.to, point) {
    skips_no_height(path[..path.size - 1], direction, point)
  }
}

// Whether the end lies on one unbroken stretch of the piece's border.
fn follows(end: [Edge], stencil: Stencil, piece: Int, walls: Walls) -> Bool {
  claim if result {
    every edge in end { borders(edge, stencil, piece) }
  }

  start = walls.under(end[0]) else return false
  if stencil.ring_pieces[start.ring] != piece { return false }
  ring = stencil.open.rings[start.ring]
  for i, edge in end {
    invariant every done in end[..i] { borders(done, stencil, piece) }

    if not lies_along(edge, ring[(start.position + i) % ring.size]) { return false }
  }

  true
}

// Where an edge is in the stencil's rings.
type Place { ring: Int, position: Int, lowest: Vertex }

// The stencil's edges on each line that a bridge uses, in order along it. This only suggests where
// to look, so a mistake in it can't let a bad bridge pass.
type Walls { by_line: Map<Line, List<Place>> }

fn Walls.new(bridges: [Bridge], rings: [Ring]) -> Walls {
  var by_line = Map<Line, List<Place>>()
  for bridge in bridges {
    for edge in bridge.outline { by_line[edge.line] = [] }
  }

  for ring, edges in rings {
    for position, edge in edges {
      edit places = by_line.get(edge.line) else continue
      places.push(Place { ring, position, lowest: edge.rising().from })
    }
  }

  for _, edit places in by_line { places.sort_with((a, b) => a.lowest.is_before(b.lowest)) }
  Walls { by_line }
}

fn Walls.under(self, edge: Edge) -> Place? {
  places = try @by_line.get(edge.line)
  lowest = edge.rising().from
  places.get(places.partition_point(place => not lowest.is_before(place.lowest)) - 1)
}
