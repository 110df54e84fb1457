// Fills a shape of artwork with whole-number corners, without rounding any of it away.
import vectors { vec2 }
import ./geometry { Edge, Point, Vertex }
import ./joins { Pin, Pins }
import ./linework { Linework }
import ./page { Page }
import ./region { FillRule, Overlay, Region }
import ./svg/stretch { Stretch }
import ./svg/transform { Vector }

// A pin that's this near its curve is on it, as nearly as a stretch's chords can tell.
const on_curve = 0.04

// A side of a polygon. It stands for some or all of a stretch, and `middle` is halfway along that.
pub data Side { from: Point, to: Point, drawn: Stretch, middle: Vector }

pub fn sides_of(shape: Int, drawn: Linework, pins: Pins, sheet: Page) -> List<Side> {
  var sides = List<Side>()
  for i in drawn.shapes[shape] {
    for at, each in drawn.outlines[i] {
      sides.append(sides_along(each, pins.get((i, at)) else [], sheet))
    }
  }

  sides
}

// The sides that follow a stretch through its pins.
fn sides_along(drawn: Stretch, pins: [Pin], sheet: Page) -> List<Side> {
  ends = [sheet.corner_near(drawn.from), sheet.corner_near(drawn.to)]
  between = pins.filter(pin => not ends.has(sheet.corner_near(pin.point))).sorted_by(pin => pin.t)

  // A pin may be a little to the side of a curve. Halving a long side makes up for that.
  heading = drawn.step().normalize_or_zero()
  needs_care = drawn.thirds is not none
    and between.any(pin => heading.cross(pin.point - drawn.at(pin.t)).abs() > on_curve)
  var stops: List<Pin> = [Pin { t: 0.0, point: drawn.from }], reached = 0.0
  for next in between + [Pin { t: 1.0, point: drawn.to }] {
    t = (reached + next.t) / 2.0
    if needs_care and next.t - reached > 0.5 { stops.push(Pin { t, point: drawn.at(t) }) }
    stops.push(next)
    reached = next.t
  }

  // Off the page, a curve may bulge a hair out of the range that its ends are in.
  stops.retain(stop => sheet.corner_near(stop.point) is not none)
  List.filled_by(stops.size - 1, i => Side {
    from: corner(stops[i].point, sheet),
    to: corner(stops[i + 1].point, sheet),
    drawn,
    middle: drawn.at((stops[i].t + stops[i + 1].t) / 2.0),
  })
}

pub fn corner(point: Vector, sheet: Page) -> Point {
  sheet.corner_near(point) else panic("a shape's corners are in range")
}

// Both sides of a black hairline may be rounded to one line, which would let the material on either
// side of it run together. So with what the sides fill, this returns a sliver to cut at each such
// place.
pub fn fill(all: [Side], rule: FillRule, shape: Int, sheet: Page) -> (Region, List<Region>) {
  sides = all.filter(side => side.from != side.to)
  overlay =
    Overlay(sides.map(side => Edge { ..Edge.between(side.from, side.to), shape }), rule: rule)
  var slivers = List<Region>()
  for sources in overlay.canceled_edges() {
    // Sides that are drawn along one another may truly cancel out.
    lost = sources.first_where(one => {
      same = sources.filter(other => sides[other].drawn.runs_along(sides[one].drawn))
      rule.fills(same.sum(other => if overlay.edges[other].rises() { 1 } else { -1 }))
    }) else continue

    slivers.push(sliver_along(sides[lost], shape, sheet))
  }

  (overlay.region(), slivers)
}

// Its third corner is within 1.12 of the true edge, so it strays no further than a side may.
fn sliver_along(side: Side, shape: Int, sheet: Page) -> Region {
  line = Edge.between(side.from, side.to).line
  nearest = side.middle.map(F64.round)
  around = List.filled_by(9, i => nearest + vec2(F64(i % 3 - 1), F64(i / 3 - 1)))
  third = around
      .sorted_by(spot => (spot - side.middle).length())
      .filter_map(spot => sheet.corner_near(spot))
      .first_where(point => line.side(Vertex.at(point)) != 0)
    else panic("they aren't all in line")
  Region.of_polygon([side.from, side.to, third], shape)
}
