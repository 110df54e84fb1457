test "earlier links win, and islands that only reach each other stay unsupported" {
  expect connect(5, [(3, 4), (2, 1), (0, 1), (0, 2)]) == [
    Support.fixed,
    :tied(Tie { link: 2, parent: 0, depth: 1 }),
    :tied(Tie { link: 1, parent: 1, depth: 2 }),
    :unsupported,
    :unsupported,
  ]
}

test "a loop leaves out the piece that both its ends hang from" {
  supports = connect(5, [(0, 1), (1, 2), (1, 3), (3, 4)])
  expect loop_closed_by(supports, (2, 4)).sorted() == [2, 3, 4]
  expect loop_closed_by(supports, (1, 2)) == [2]
  expect loop_closed_by(supports, (0, 2)).sorted() == [1, 2]
}
