import vectors { vec2 }

const sheet = Page { width: 400, height: 500 }

test "a corner is rounded, and measured up from the bottom" {
  expect sheet.corner_near(vec2(10.49, 20.51)) == (10, 479)
  expect sheet.corner_near(vec2(1.005 * 100.0, -0.5)) == (101, 500)
  expect sheet.corner_near(vec2(1e7, 500.0 - 1e7)) == (10_000_000, 10_000_000)
  expect sheet.corner_near(each(vec2(1e7 + 1.0, 0.0), vec2(0.0, 499.0 - 1e7))) is none
}

test "the page doesn't surround its own edge" {
  expect sheet.surrounds(Vertex.at((1, 1))) and sheet.surrounds(Vertex.at((399, 499)))
  expect not sheet.surrounds(Vertex.at(each((0, 9), (9, 0), (400, 9), (9, 500))))
}
