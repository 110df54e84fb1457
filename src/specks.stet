// Cuts away the islands of artwork that are too thin to keep, such as the slivers that rounding
// leaves along a seam. Thickness is measured in the drawing, since rounding can add to it or take
// from it.
import vectors { vec2 }
import ./geometry { Edge, Vertex }
import ./linework { Linework }
import ./page { Page }
import ./region { Region }
import ./stencil
import ./svg/stretch { Stretch, foot_on }
import ./svg/transform { Vector }
import ./tolerance { always_thin, band_end, band_side, broad_depth }

pub fn cut_away(take open: Region, drawn: Linework, sheet: Page) -> Region {
  var islands = Map<Int, List<Int>>(), thin = Set<Int>()
  for ring, piece in stencil.find_ring_pieces(open) {
    if piece != stencil.frame { islands.get_or_insert(piece, []).push(ring) }
  }

  for _, rings in islands {
    border = rings.flat_map(ring => open.rings[ring])
    if not is_broad(border, sheet) and are_thin(trapezoids(border, sheet), drawn) {
      thin.extend(rings)
    }
  }

  open.fill_in(thin)
  open
}

fn on_page(vertex: Vertex, sheet: Page) -> Vector {
  vec2(F64(vertex.x) / F64(vertex.w), F64(sheet.height) - F64(vertex.y) / F64(vertex.w))
}

// A quick test that most islands pass: their area is far more than a thin strip along their border.
fn is_broad(border: [Edge], sheet: Page) -> Bool {
  var area = 0.0, length = 0.0
  for edge in border {
    (from, to) = (on_page(edge.from, sheet), on_page(edge.to, sheet))
    area += from.cross(to - from) / 2.0
    length += (to - from).length()
  }

  area.abs() > broad_depth * length
}

type Convex = List<Vector>

fn trapezoids(border: [Edge], sheet: Page) -> List<Convex> {
  region.gaps(border, []).map(gap => [
    level_with(gap.bottom, border[gap.left], sheet),
    level_with(gap.bottom, border[gap.right], sheet),
    level_with(gap.top, border[gap.right], sheet),
    level_with(gap.top, border[gap.left], sheet),
  ])
}

// The point of an edge that's at a vertex's height.
fn level_with(vertex: Vertex, edge: Edge, sheet: Page) -> Vector {
  (start, y) = (on_page(edge.from, sheet), on_page(vertex, sheet).y)
  vec2(start.x + (start.y - y) * F64(edge.line.dx) / F64(edge.line.dy), y)
}

// Trims off a band along one true edge after another, until nothing's left or a spot is too deep.
fn are_thin(take parts: List<Convex>, drawn: Linework) -> Bool {
  while parts.pop() is some(part) {
    spot = vec2(part.sum(at => at.x), part.sum(at => at.y)) * (1.0 / F64(part.size))
    band = band_over(spot, drawn) else return false
    var rest = part
    for fence in band {
      beyond = fence.reversed().clip(rest)
      if not beyond.is_empty() { parts.push(beyond) }
      rest = fence.clip(rest)
    }
  }

  true
}

// A box along the nearest true edge, with the spot well inside it.
fn band_over(spot: Vector, drawn: Linework) -> List<Fence>? {
  chords =
    drawn.near(Stretch { from: spot, to: spot }, always_thin).flat_map(at => drawn.at(at).chords())
  nearest = foot_on(chords, spot)
  if nearest.distance > always_thin { return none }

  chord = chords[nearest.chord]
  t = foot_on([chord], spot).t
  if 0.0 < t < 1.0 { return band_along(chord.from, chord.to, chord.step()) }

  // Past an edge's end, the box is turned to face the spot.
  end = chord.at(t)
  band_along(end, end, (spot - end).perpendicular())
}

fn band_along(from: Vector, to: Vector, heading: Vector) -> List<Fence> {
  ahead = heading.normalize() else vec2(1.0, 0.0)
  aside = ahead.perpendicular()
  [
    Fence { post: from - ahead * band_end, inward: ahead },
    Fence { post: to + ahead * band_end, inward: -ahead },
    Fence { post: from - aside * band_side, inward: aside },
    Fence { post: from + aside * band_side, inward: -aside },
  ]
}

// One side of a line.
type Fence { post: Vector, inward: Vector }

fn Fence.reversed(self) -> Fence { Fence { post: @post, inward: -@inward } }

fn Fence.clip(self, corners: [Vector]) -> Convex {
  var kept = List<Vector>()
  for i, corner in corners {
    next = corners[(i + 1) % corners.size]
    (here, there) = ((corner - @post).dot(@inward), (next - @post).dot(@inward))
    if here > 0.0 { kept.push(corner) }
    if (here > 0.0) != (there > 0.0) { kept.push(corner.mix(next, here / (here - there))) }
  }

  kept
}
