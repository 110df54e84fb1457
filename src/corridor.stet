// Finds the places where two pieces of material face each other across an opening.
//
// The code is written for horizontal bridges. For vertical ones, it works on a transposed stencil.
import ./bounds { Bounds }
import ./geometry { Edge, Vertex }
import ./region { Region }
import ./spans { Span }
import ./stencil { Stencil }

pub type Direction = horizontal | vertical

// Converts between the stencil's coordinates and those in which this direction is level.
pub fn Direction.orient(self, edges: [Edge]) -> List<Edge> {
  match self {
    :horizontal => edges
    :vertical => edges.map(edge => edge.transposed())
  }
}

// A trapezoid of open area between two rising edges and the heights of two vertices.
pub data Section { left: Edge, right: Edge, bottom: Vertex, top: Vertex } where bottom.is_below(top)

// A stack of sections between two unbroken walls, with no material or protected detail in it. So
// any band across it is a sound bridge.
pub data Corridor {
  direction: Direction,
  left_piece: Size,
  right_piece: Size,
  sections: List<Section>,
} where not sections.is_empty()

fn Corridor.top(self) -> Vertex { @sections[@sections.size - 1].top }

pub spec fn Corridor.covers(self, band: Span) -> Bool {
  (bottom, top) = (@sections[0].bottom, @sections[@sections.size - 1].top)
  bottom.y <= band.low * bottom.w and band.high * top.w <= top.y
}

// The whole-number heights that a bridge's sides may lie between.
pub fn Corridor.span(self) -> Span? {
  claim every band: Span {
    @covers(band) == (result is some(span) and span.includes(band))
  } by {
    (bottom, top) = (@sections[0].bottom, @sections[@sections.size - 1].top)
    bounds.rounds_down(-bottom.y, bottom.w, -band.low)
    bounds.rounds_down(top.y, top.w, band.high)
  }

  low = Bounds.of(@sections[0].bottom).top
  high = Bounds.of(@top()).bottom
  if low < high { Span { low, high } } else { none }
}

pub fn find(stencil: Stencil, protected: Region, direction: Direction) -> List<Corridor> {
  claim every found in result { found.direction == direction }

  walls = find_walls(stencil, direction)
  edges = direction.orient(stencil.open.edges())
  var corridors = List<Corridor>(), latest = Map<(Wall, Wall), Int>()
  for gap in region.gaps(edges, direction.orient(protected.edges())) {
    (left, right) = (walls[gap.left], walls[gap.right])
    if left.piece == right.piece { continue }
    section = Section {
      left: edges[gap.left].rising(),
      right: edges[gap.right].rising(),
      bottom: gap.bottom,
      top: gap.top,
    }

    if latest.get((left, right)) is some(below)
        and not corridors[below].top().is_below(gap.bottom) {
      corridors[below].sections.push(section)
    } else {
      latest[(left, right)] = corridors.size
      corridors.push(Corridor {
        direction,
        left_piece: left.piece,
        right_piece: right.piece,
        sections: [section],
      })
    }
  }

  corridors
}

// A stretch of a ring that never turns back from going up to going down, or the reverse.
type Wall { number: Int, piece: Size }

// The wall that each edge of the openings is in.
fn find_walls(stencil: Stencil, direction: Direction) -> List<Wall> {
  var walls = List<Wall>()
  for i, ring in stencil.open.rings {
    slopes = direction.orient(ring).map(edge => edge.line.dy.sign())
    first = walls.size
    var number = first, heading = 0
    for slope in slopes {
      if slope * heading < 0 { number += 1 }
      if slope != 0 { heading = slope }
      walls.push(Wall { number, piece: stencil.ring_pieces[i] })
    }

    // Walls go up and down by turns, so an odd count means that the ring started within one.
    if (number - first) % 2 == 0 {
      for edit wall in walls[first..] {
        if wall.number == number { wall.number = first }
      }
    }
  }

  walls
}
