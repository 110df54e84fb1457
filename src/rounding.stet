// Fills a shape of artwork with whole-number corners, without rounding any of it away.
import vectors { vec2 }
import ./geometry { Edge, Point, Vertex }
import ./joins { Pin, Pins }
import ./linework { Linework }
import ./page { Page }
import ./region { FillRule, Overlay, Region }
import ./svg/picture { Shape }
import ./svg/stretch { Stretch }
import ./svg/transform { Vector }
import ./tolerance { max_share, on_curve }

// An edge of a polygon. It stands for some or all of a stretch, and `middle` is halfway along that.
type RoundedEdge { from: Point, to: Point, drawn: Stretch, middle: Vector }

// This rounds each corner and does no more, which is all that a detail needs. The region's edges
// are marked with `number`.
pub fn fill_plainly(shape: Shape, number: Int, sheet: Page) -> Region {
  polygons = shape.outlines.map(outline => outline.map(each => corner(each.to, sheet)))
  Region.of_polygons(polygons, shape.rule, number)
}

// A picture's shapes, with the pins at which the black ones meet.
pub type Joined { shapes: [Shape], drawn: Linework, pins: Pins, sheet: Page }

pub fn Joined.new(shapes: [Shape], sheet: Page) -> Joined {
  drawn = Linework(shapes)
  pins = joins.find(drawn)
  Joined { shapes, drawn, pins, sheet }
}

pub fn Joined.into_linework(take self) -> Linework { @drawn }

// Fills the black shape at this position in the picture, so that it still meets all that it's drawn
// to meet. Both sides of a thin part may be rounded to one line, which would let the material on
// either side of it run together, so a sliver is added at each such place.
pub fn Joined.fill(self, position: Int, number: Int) -> Region {
  shape = @shapes[position]
  rounded = @drawn.places_of(position)
    .flat_map(place => edges_along(@drawn.at(place), @pins.get(place) else [], @sheet))
    .filter(edge => edge.from != edge.to)
  edges = rounded.map(edge => Edge { ..Edge.between(edge.from, edge.to), shape: number })
  overlay = Overlay(edges, rule: shape.rule)
  body = overlay.region()

  // A shape that's no more than a hairline is left empty, unless plain rounding gives it some area.
  if body.is_empty() and fill_plainly(shape, number, @sheet).is_empty() { return body }

  slivers = lost_edges(rounded, overlay, shape.rule).map(edge => sliver_along(edge, number, @sheet))
  if slivers.is_empty() { body } else { Region.union([body] + slivers) }
}

// The edges that follow a stretch through its pins.
fn edges_along(drawn: Stretch, pins: [Pin], sheet: Page) -> List<RoundedEdge> {
  ends = [sheet.corner_near(drawn.from), sheet.corner_near(drawn.to)]
  between = pins.filter(pin => not ends.has(sheet.corner_near(pin.point))).sorted_by(pin => pin.t)

  // A pin may be a little to the side of a curve. Halving a long edge makes up for that.
  heading = drawn.step().normalize_or_zero()
  needs_care = drawn.thirds is not none
    and between.any(pin => heading.cross(pin.point - drawn.at(pin.t)).abs() > on_curve)
  var stops: List<Pin> = [Pin { t: 0.0, point: drawn.from }], reached = 0.0
  for next in between + [Pin { t: 1.0, point: drawn.to }] {
    t = (reached + next.t) / 2.0
    if needs_care and next.t - reached > max_share { stops.push(Pin { t, point: drawn.at(t) }) }
    stops.push(next)
    reached = next.t
  }

  // Off the page, a curve may bulge a hair out of the range that its ends are in.
  stops.retain(stop => sheet.corner_near(stop.point) is not none)
  List.filled_by(stops.size - 1, i => RoundedEdge {
    from: corner(stops[i].point, sheet),
    to: corner(stops[i + 1].point, sheet),
    drawn,
    middle: drawn.at((stops[i].t + stops[i + 1].t) / 2.0),
  })
}

fn corner(point: Vector, sheet: Page) -> Point {
  sheet.corner_near(point) else panic("a shape's corners are in range")
}

// An edge from each place where black is drawn, but its rounded edges cancel out.
fn lost_edges(rounded: [RoundedEdge], overlay: Overlay, rule: FillRule) -> List<RoundedEdge> {
  overlay.canceled_edges().filter_map(sources => {
    // Edges that are drawn along one another may truly cancel out.
    lost = try sources.first_where(one => {
      same = sources.filter(other => rounded[other].drawn.runs_along(rounded[one].drawn))
      rule.fills(same.sum(other => if overlay.edges[other].rises() { 1 } else { -1 }))
    })

    rounded[lost]
  })
}

// A triangle on the edge, whose third corner is as near as it can be to the middle of what's drawn.
fn sliver_along(edge: RoundedEdge, number: Int, sheet: Page) -> Region {
  line = Edge.between(edge.from, edge.to).line
  nearest = edge.middle.map(F64.round)
  around = List.filled_by(9, i => nearest + vec2(F64(i % 3 - 1), F64(i / 3 - 1)))
  third = around
      .sorted_by(spot => (spot - edge.middle).length())
      .filter_map(spot => sheet.corner_near(spot))
      .first_where(point => line.side(Vertex.at(point)) != 0)
    else panic("they aren't all in line")
  Region.of_polygon([edge.from, edge.to, third], number)
}
