import ./transform

fn drawn(data: Str) -> List<List<(Int, Int)>> {
  var pen = Pen(transform.scale(100.0, 100.0))
  draw(data, edit pen)
  pen.outlines().map(stretches => stretches.map(part => (nearest(part.to.x), nearest(part.to.y))))
}

fn nearest(value: F64) -> Int { value.round().to_int() else panic("it's small") }

test "lines may be absolute or relative, and follow a move with no letter" {
  data = each("M1 2L4 2L4 6L1 6", "m1,2 3,0,0,4-3,0", " M 1 2 H 4 V 6 H 1 Z ", "m1 2h3v4h-3z")
  expect drawn(data) == [[(100, 200), (400, 200), (400, 600), (100, 600)]]
}

test "after a close, drawing goes on from the start" {
  expect drawn("M1 1h2v2z v-1h-1z m5 5h1v1") == drawn("M1 1H3V3 M1 1V0H0 M6 6H7V7")
}

test "stray points and lines are left out" {
  expect drawn("M9 9 M1 1h2v2z M5 5z M7 7l0 0 M3 3l1 2 2 4 M1e9 1e9") == drawn("M1 1h2v2")
}

test "a smooth curve mirrors the last control point, but only of its own kind" {
  expect drawn("M1 1c0 2 2 3 4 3s3 1 3 4") == drawn("M1 1C1 3 3 4 5 4C7 4 8 5 8 8")
  expect drawn("M1 1q1 2 2 0t2 0 2 0") == drawn("M1 1Q2 3 3 1 4-1 5 1 6 3 7 1")
  expect drawn("M1 1Q2 3 3 1S5 4 7 1") == drawn("M1 1Q2 3 3 1C3 1 5 4 7 1")
  expect drawn("M1 1C1 3 3 4 5 4T9 9") == drawn("M1 1C1 3 3 4 5 4Q5 4 9 9")
  expect drawn("M1 1C1 3 3 4 5 4zS5 0 7 1") == drawn("M1 1C1 3 3 4 5 4M1 1C1 1 5 0 7 1")
}

test "an arc's flags may run into its end" {
  expect drawn("M10 8a10 10 0 0120 0") == drawn("M10 8A10,10,0,0,1,30,8")
  expect drawn("M10 8a10 10 0 0120 0")[0].has((2000, -200))
  expect drawn("M10 8a20 10 90 0020 0")[0].has((2000, 2800))
}

test "an arc that ends where it starts draws nothing" {
  expect drawn("M.1 0h.2A5 5 0 1 1 .3 0").is_empty()
}

test "broken data is refused" {
  data = each(
    "L1 1",
    "1 1",
    "M1",
    "M,1 1",
    "M1 1,",
    "M1 1,L2 2",
    "M1 1L",
    "M1 1z2 2",
    "M1 1x",
    "M1 1a1 1 0 2 0 1 1",
  )
  expect drawn(data) fails Fault { .. }
}
