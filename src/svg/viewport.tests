fn viewport_of(attributes: Str) -> Viewport {
  Viewport(xml.parse("<svg {attributes}/>").elements[0])
}

fn corner_at(attributes: Str, x: F64, y: F64) -> (Int, Int)? {
  viewport = viewport_of(attributes)
  (across, up) = try viewport.page.corner_near(try viewport.to_page.apply(vec2(x, y)))
  (across, up)
}

test "with no viewBox, the drawing is in pixels" {
  expect viewport_of("width='100' height='36pt'").page == Page { width: 2646, height: 1270 }
  expect corner_at("width='4cm' height='40mm'", 96.0, 48.0) == (2540, 2730)
}

test "a viewBox of another shape is fitted as the page says" {
  (rule, expected) = each(
    ("", (1200, 1800)),
    ("preserveAspectRatio='none'", (400, 1800)),
    ("preserveAspectRatio='xMinYMax'", (200, 1800)),
    ("preserveAspectRatio='defer xMaxYMin meet'", (2200, 1800)),
    ("preserveAspectRatio='xMinYMid slice'", (400, 2600)),
  )
  expect corner_at("width='40mm' height='20mm' viewBox='-5,5,10,10' {rule}", -4.0, 6.0) == expected
}

test "a page of unknown or impossible size is refused" {
  width = each("", "100%", "4em", "4pc", "wide", "0", "-1mm", "0.004mm", "100000.01mm", "1e308in")
  expect viewport_of("width='{width}' height='1mm'") fails Fault { .. }
  expect viewport_of("width='1mm' viewBox='0 0 1 1'") fails Fault { .. }
}

test "a broken viewBox is refused" {
  view = each("'0 0 1'", "'0 0 0 1'", "'0 0 1 -1'", "'0 0 1 1' preserveAspectRatio='middle'")
  expect viewport_of("width='1' height='1' viewBox={view}") fails Fault { .. }
}
