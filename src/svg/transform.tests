fn moved(text: Str) -> Vector? { (try parse(text)).apply(vec2(1.0, 2.0)) }

fn moves_to(text: Str, x: F64, y: F64) -> Bool {
  moved(text) is some(point) and (point - vec2(x, y)).length() < 1e-9
}

test "each transform moves the point (1, 2) as SVG says" {
  expect moves_to("", 1.0, 2.0) and moves_to("none", 1.0, 2.0)
  expect moves_to("matrix(1 2 3 4 5 6)", 12.0, 16.0)
  expect moves_to("translate(3)", 4.0, 2.0) and moves_to(" translate ( 3,-1 ) ", 4.0, 1.0)
  expect moves_to("scale(3)", 3.0, 6.0) and moves_to("scale(-1 2)", -1.0, 4.0)
  expect moves_to("rotate(90)", -2.0, 1.0) and moves_to("rotate(-450 1 1)", 2.0, 1.0)
  expect moves_to("skewX(45)", 3.0, 2.0) and moves_to("skewY(45)", 1.0, 3.0)
}

test "the last transform in a list acts first" {
  expect moves_to("translate(10){each("", " ", " , ")}scale(2)", 12.0, 4.0)
}

test "a broken list is refused" {
  broken = each("scale", "scale(2", "scale()", "rotate(1 2)", "spin(1)", "scale(2),", "scale(2px)")
  expect parse(broken) is none
}

test "a point isn't placed by numbers that would swamp it" {
  expect moves_to("translate(-1e9) translate(1e9)", 1.0, 2.0)
  expect moves_to("scale(1e-30) scale(1e30)", 1.0, 2.0)
  expect moved("translate(-1e17) translate(5) translate(1e17)") is none
  expect moved("scale(1e300) scale(1e300) scale(0)") is none
}
