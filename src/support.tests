test "earlier links win, and islands that only reach each other stay unsupported" {
  expect connect(5, [(3, 4), (2, 1), (0, 1), (0, 2)]) == [
    Support.fixed,
    :tied(Tie { link: 2, parent: 0, depth: 1 }),
    :tied(Tie { link: 1, parent: 1, depth: 2 }),
    :unsupported,
    :unsupported,
  ]
}
