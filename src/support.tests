test "earlier links win, and islands that only reach each other stay unsupported" {
  expect connect(5, [(3, 4), (2, 1), (0, 1), (0, 2)]) == [
    Support.fixed,
    :tied(Tie { link: 2, parent: 0, depth: 1 }),
    :tied(Tie { link: 1, parent: 1, depth: 2 }),
    :unsupported,
    :unsupported,
  ]
}

fn detours(link: Link) -> List<(Int, Int?)> {
  supports = connect(5, [(0, 1), (1, 2), (1, 3), (3, 4)])
  loop_closed_by(supports, link)
    .sorted_by(each => each.island)
    .map(each => (each.island, each.through))
}

test "a loop leaves out the piece that both its ends hang from" {
  expect detours((2, 4)) == [(2, none), (3, 3), (4, none)]
  expect detours((1, 2)) == [(2, none)]
  expect detours((0, 2)) == [(1, 1), (2, none)]
}
