fn span(low: Int, high: Int) -> Span { Span { low, high } }

test "blocked spans may be unsorted, overlap and stick out" {
  expect widest_clear(span(0, 20), [span(15, 30), span(-5, 2), span(4, 9), span(5, 6)])
    == span(9, 15)
  expect widest_clear(span(0, 20), [span(10, 20), span(0, 10)]) is none
  expect widest_clear(span(0, 20), []) == span(0, 20)
}

expect widest_clear(span(0, 9), [span(4, 5)]) == span(0, 4)
expect span(-9, 0).middle(2) == span(-6, -4)
