import math { pi }
import ./fault { Fault }
import ./transform

fn polygons_of(markup: Str) -> List<List<Vector>> {
  element = xml.parse("<{markup}/>").elements[0]
  var pen = Pen(transform.scale(1e4, 1e4))
  draw(
    Figure.from_name(element.tag) else panic("it's a shape"),
    element,
    vec2(10.0, 70.0),
    edit pen,
  )
  pen.outlines().map(stretches => stretches.map(drawn => drawn.to * 1e-4))
}

// The shape's left, top, right and bottom, and its area.
fn measures(markup: Str, expected: [F64]) -> Bool {
  [corners] = polygons_of(markup) else return false
  (xs, ys) = (corners.map(at => at.x).sorted_by(x => x), corners.map(at => at.y).sorted_by(y => y))
  last = corners.size - 1
  var area = 0.0
  for i, corner in corners { area += corner.cross(corners[(i + 1) % corners.size]) / 2.0 }
  for i, value in [xs[0], ys[0], xs[last], ys[last], area] {
    if (value - expected[i]).abs() > 0.01 { return false }
  }

  true
}

test "each shape has its place and its area" {
  expect measures("rect x='1' y='2' width='3' height='4'", [1.0, 2.0, 4.0, 6.0, 12.0])
  expect measures("circle cx='1' cy='2' r='3'", [-2.0, -1.0, 4.0, 5.0, 9.0 * pi])
  expect measures("ellipse cy='1' rx='3' ry='2'", [-3.0, -1.0, 3.0, 3.0, 6.0 * pi])
  expect measures("{each("polygon", "polyline")} points='1,2 5,2 5,4'", [1.0, 2.0, 5.0, 4.0, 4.0])
}

test "a rounded corner takes its missing radius from the other, and then has to fit" {
  (radii, product) =
    each(("rx='1'", 1.0), ("ry='3'", 6.0), ("rx='9' ry='1'", 5.0), ("rx='2' ry='0'", 0.0))
  expect measures("rect width='10' height='4' {radii}", [
    0.0,
    0.0,
    10.0,
    4.0,
    40.0 - (4.0 - pi) * product,
  ])
}

test "a length may have a unit, or be a share of the view" {
  expect measures("rect x='1in' y='10%' width='50%' height='3pt'", [96.0, 7.0, 101.0, 11.0, 20.0])
  expect measures("circle r='10%'", [-5.0, -5.0, 5.0, 5.0, 25.0 * pi])
}

test "a shape of no size has no polygon" {
  expect polygons_of(each("rect width='5' rx='1'", "circle", "ellipse rx='2'", "polygon", "path"))
    .is_empty()
}

test "broken and negative sizes are refused" {
  shape = each(
    "rect width='-1'",
    "rect rx='-1'",
    "circle r='2em'",
    "circle cx=''",
    "polygon points='1 2 3'",
  )
  expect polygons_of(shape) fails Fault { .. }
}
