// Finds the pieces of material that the openings leave.
import ./fraction { Fraction }
import ./geometry { Edge, Vertex }
import ./region { Region, Ring }
import ./sweep

// Pieces of material are numbered. Piece 0 is the frame, and the islands count up from 1.
pub const frame = 0

pub data Island {
  area: Fraction,  // This leaves out any openings inside it.
  outline: Ring,   // This is its outer edge, which starts at its lowest corner.
}

pub fn Island.lowest_corner(self) -> Vertex { @outline[0].from }

pub type Stencil {
  pub readonly open: Region,
  pub readonly ring_pieces: List<Size>,  // This is the piece that each ring of `open` borders.
  pub readonly islands: List<Island>,
}

pub fn Stencil.new(take open: Region) -> Stencil {
  ring_pieces = find_ring_pieces(open)
  var outlines = List<Ring>(), areas = List<List<Fraction>>()
  for i, ring in open.rings {
    piece = ring_pieces[i]
    if piece == frame { continue }

    // An island's outer ring comes before the rings of the openings inside it.
    if piece > outlines.size {
      outlines.push(ring)
      areas.push([])
    }

    areas[piece - 1].push(region.enclosed_area(ring.map(edge => edge.reversed())))
  }

  islands = List.filled_by(outlines.size, i => Island {
    area: Fraction.sum(areas[i]),
    outline: outlines[i],
  })

  Stencil { open, ring_pieces, islands }
}

pub fn Stencil.island(self, piece: Int) -> read Island { @islands[piece - 1] }

// Whether every piece that these openings free has one of the outlines. A piece falls out wherever
// a ring goes clockwise. That's told here by its area, so as not to rely on how islands are found.
pub fn frees_only(open: Region, outlines: [Ring]) -> Bool {
  expected = Set.of(outlines.map(outline => corners(outline)))
  open.rings.all(ring => region.enclosed_area(ring).is_at_least(0) or expected.has(corners(ring)))
}

fn corners(ring: [Edge]) -> List<Vertex> { ring.map(edge => edge.from) }

// The sweep first meets each ring from outside it. If that side is open, the ring surrounds a new
// island. Otherwise it's cut into the same piece as the nearest ring to its left.
pub fn find_ring_pieces(open: Region) -> List<Size> {
  edges = open.edges()
  var edge_rings = List<Int>()
  for i, ring in open.rings { edge_rings.grow_by(ring.size, i) }

  segments = sweep.arrange(edges).segments
  var pieces = List<Size>(), island_count = 0
  for segment in segments {
    edge = segment.sources[0]
    if edge_rings[edge] < pieces.size { continue }
    if edges[edge].rises() {
      island_count += 1
      pieces.push(island_count)
    } else if segment.left is some(neighbor) {
      pieces.push(pieces[edge_rings[segments[neighbor].sources[0]]])
    } else {
      pieces.push(frame)
    }
  }

  pieces
}
