// Fills a shape of artwork with whole-number corners, without rounding any of it away.
import vectors { vec2 }
import ./geometry { Edge, Point, Vertex }
import ./page { Page }
import ./region { FillRule, Region }
import ./svg/stretch { Stretch }
import ./svg/transform { Vector }
import ./sweep

// A side of a polygon. It stands for some or all of a stretch, and `middle` is halfway along that.
pub data Side { from: Point, to: Point, drawn: Stretch, middle: Vector }

pub fn Side.new(drawn: Stretch, sheet: Page) -> Side {
  Side {
    from: corner(drawn.from, sheet),
    to: corner(drawn.to, sheet),
    drawn,
    middle: drawn.at(0.5),
  }
}

pub fn corner(point: Vector, sheet: Page) -> Point {
  sheet.corner_near(point) else panic("a shape's corners are in range")
}

// Both sides of a black hairline may be rounded to one line, which would let the material on either
// side of it run together. So with what the sides fill, this returns a sliver to cut at each such
// place.
pub fn fill(all: [Side], rule: FillRule, shape: Int, sheet: Page) -> (Region, List<Region>) {
  sides = all.filter(side => side.from != side.to)
  edges = sides.map(side => Edge { ..Edge.between(side.from, side.to), shape })
  arrangement = sweep.arrange(edges)
  var slivers = List<Region>()
  for sources in region.canceled_edges(edges, arrangement, rule) {
    // Sides that are drawn along one another may truly cancel out.
    lost = sources.first_where(one => {
      same = sources.filter(other => sides[other].drawn.runs_along(sides[one].drawn))
      rule.fills(same.sum(other => if edges[other].rises() { 1 } else { -1 }))
    }) else continue

    slivers.push(sliver_along(sides[lost], shape, sheet))
  }

  (Region.of_arranged(edges, arrangement, rule), slivers)
}

// Its third corner is within 1.12 of the true edge, so it strays no further than a side may.
fn sliver_along(side: Side, shape: Int, sheet: Page) -> Region {
  line = Edge.between(side.from, side.to).line
  nearest = side.middle.map(F64.round)
  around = List.filled_by(9, i => nearest + vec2(F64(i % 3 - 1), F64(i / 3 - 1)))
  third = around
      .sorted_by(spot => (spot - side.middle).length())
      .filter_map(spot => sheet.corner_near(spot))
      .first_where(point => line.side(Vertex.at(point)) != 0)
    else panic("they aren't all in line")
  Region.of_polygon([side.from, side.to, third], shape)
}
