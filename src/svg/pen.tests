fn pen_at(x: F64, y: F64, to_page: Transform = transform.scale(1.0, 1.0)) -> Pen {
  var pen = Pen(to_page)
  pen.move_to(vec2(x, y))
  pen
}

fn Pen.corners(self) -> List<Vector> { @drawn[0].map(drawn => drawn.to) }

fn distance_to(line: [Vector], point: Vector) -> F64 {
  var nearest = (line[0] - point).length()
  for i in 1..line.size {
    (step, offset) = (line[i] - line[i - 1], point - line[i - 1])
    if step.length() == 0.0 { continue }
    along = (offset.dot(step) / step.length_squared()).clamp(0.0, 1.0)
    nearest = min(nearest, (offset - step * along).length())
  }

  nearest
}

test "a cubic stays within the tolerance at any scale" (controls: [(i8, i8); 4], zoom: u8) {
  [p, q, r, s] = controls.map(((x, y)) => vec2(F64(x), F64(y))) else panic("there are four")
  factor = F64(zoom) + 0.5
  var pen = pen_at(p.x, p.y, transform.scale(factor, factor))
  pen.cubic_to(q, r, s)
  expect pen.here == s
  for i in 0..=97 {
    t = F64(i) / 97.0
    (a, b, c) = (p.mix(q, t), q.mix(r, t), r.mix(s, t))
    expect distance_to(pen.corners(), a.mix(b, t).mix(b.mix(c, t), t) * factor) <= tolerance.bulge
  }
}

test "the flags choose among the four arcs, and each has a corner where it reaches furthest" {
  (is_large, is_clockwise) = (each(false, true), each(false, true))
  var pen = pen_at(0.0, 0.0)
  pen.arc(Arc { radii: vec2(500.0, -500.0), is_large, is_clockwise, chord: vec2(600.0, 0.0) })
  depth = if is_large { 900.0 } else { 100.0 }
  furthest = vec2(300.0, if is_clockwise { -depth } else { depth })
  expect pen.corners().any(corner => (corner - furthest).length() < 1e-9)
}

test "radii that are too small grow, and a stretched arc stays within the tolerance" {
  var pen = pen_at(1.0, 0.0, transform.scale(9000.0, 70.0))
  pen.arc(Arc { radii: vec2(0.1, 0.1), degrees: 30.0, chord: vec2(-2.0, 0.0) })
  for i in 0..=500 {
    angle = pi * F64(i) / 500.0
    expect distance_to(pen.corners(), vec2(9000.0 * angle.cos(), 70.0 * angle.sin()))
      <= tolerance.bulge
  }
}

test "curves that are really lines make no polygon" {
  var pen = pen_at(0.0, 0.0)
  pen.cubic_to(vec2(0.0, 0.0), vec2(300.0, 700.0), vec2(300.0, 700.0))
  pen.arc(Arc { radii: vec2(0.0, 5.0), chord: vec2(3.0, 7.0) })
  pen.arc(Arc { radii: vec2(1e18, 1e18), chord: vec2(300.0, 700.0) })
  pen.arc(Arc { radii: vec2(5.0, 5.0), is_large: true, chord: vec2(0.0, 0.0) })
  expect pen.here == vec2(603.0, 1407.0) and pen.outlines().is_empty()
}

test "a vast curve is given up at once" {
  radius = each(1e9, 1e18, 1e300)
  var pen = pen_at(0.0, 0.0)
  expect pen.arc(Arc {
    radii: vec2(radius, radius),
    is_large: true,
    chord: vec2(1.0, 0.0),
  }) fails TooFar {}
}

test "a half circle keeps its center when it's drawn far from the origin" {
  var pen = pen_at(4e11, 0.0, transform.translate(-4e11, 0.0))
  pen.arc(Arc { radii: vec2(1e6, 1e6), chord: vec2(2e6 - 6e-5, 0.0) })
  expect distance_to(pen.corners(), vec2(1e6, -1e6)) < 0.01
}

test "a stretch keeps to its arc between its ends" {
  radius = each(0.5, 3.2, 13.0, 2400.0, 1e6)
  var pen = pen_at(radius, 0.0)
  pen.arc(Arc { radii: vec2(radius, radius), chord: vec2(-2.0 * radius, 0.0) })
  for drawn in pen.drawn[0][1..] {
    for tenths in 0..=10 {
      expect drawn.at(F64(tenths) / 10.0).length().is_near(radius, 0.02)
    }
  }
}
