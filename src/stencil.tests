import ./bounds { Bounds }
import ./shapes { box, polygon }

fn island_areas(openings: [Region]) -> List<Text> {
  Stencil(Region.union(openings)).islands.map(island => island.area.exact_text())
}

test "the middle of an O is an island, and a C has none" {
  letter = Stencil(box(0, 0, 9, 9).without(box(2, 3, 7, 6)))
  expect letter.islands.map(island => Bounds.around(island.outline))
    == [Bounds { left: 2, bottom: 3, right: 7, top: 6 }]
  expect island_areas([box(0, 0, 9, 9).without(box(2, 3, 9, 6))]).is_empty()
}

test "strokes that cross cut out an island between them" {
  expect island_areas([box(0, 2, 9, 3), box(0, 6, 9, 7), box(2, 0, 3, 9), box(6, 0, 7, 9)]) == ["9"]
}

test "material that's held only by its corners is an island" {
  expect island_areas([box(1, 0, 2, 1), box(0, 1, 1, 2), box(2, 1, 3, 2), box(1, 2, 2, 3)]) == ["1"]
  expect island_areas([box(0, 0, 4, 4).without(polygon([(0, 0), (3, 1), (1, 2)]))]) == ["5/2"]
}

test "an island's area leaves out the openings and the islands inside it" {
  outer = box(0, 0, 20, 20).without(box(1, 1, 19, 19))
  inner = box(5, 5, 15, 15).without(box(6, 6, 14, 14))
  expect island_areas([outer, inner, box(16, 8, 18, 9)]) == ["222", "64"]
}

test "a loose piece is noticed, even if it's inside an expected one or held by a corner" {
  outer = box(0, 0, 20, 20).without(box(1, 1, 19, 19))
  inner = box(5, 5, 9, 9).without(polygon([(5, 5), (8, 6), (6, 7)]))
  open = Region.union([outer, inner])
  outlines = Stencil(open).islands.map(island => island.outline)
  expect frees_only(open, outlines)
  expect not frees_only(open, outlines[..1]) and not frees_only(open, outlines[1..])
  expect frees_only(outer.without(box(0, 9, 1, 11)), [])

  // This bridge only reaches the island with its tip.
  expect not frees_only(outer.without(polygon([(0, 9), (1, 10), (0, 11)])), [])
}
