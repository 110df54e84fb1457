import ./shapes { box, letter_o, polygon }

// Describes each corridor by its pieces and its span.
fn found(open: Region, details: [Region], direction: Direction) -> List<Text> {
  find(Stencil(open), Region.union(details), direction)
    .filter_map(corridor => {
      span = try corridor.span()
      "{corridor.left_piece}-{corridor.right_piece} from {span.low} to {span.high}"
    })
    .sorted()
}

test "an O has a corridor on each side of its island" {
  expect found(letter_o(), [], :horizontal) == ["0-1 from 4 to 26", "1-0 from 4 to 26"]
  expect found(letter_o(), [], :vertical) == ["0-1 from 5 to 15", "1-0 from 5 to 15"]
}

test "a detail splits a corridor, or closes one that it covers" {
  expect found(letter_o(), [box(2, 10, 3, 12), box(14, -5, 25, 35)], :horizontal)
    == ["0-1 from 12 to 26", "0-1 from 4 to 10"]
}

test "only the open part of a slanted detail is in the way" {
  wedge = polygon([(4, 10), (14, 5), (14, 25)])
  expect found(letter_o(), [wedge], :horizontal)
    == ["0-1 from 12 to 26", "0-1 from 4 to 9", "1-0 from 4 to 26"]
}

test "a corridor goes on around a corner, even where its walls touch" {
  open = box(0, 0, 8, 8).without(polygon([(4, 0), (8, 4), (4, 8), (0, 4)]))
  expect found(open, [], each(Direction.all)) == ["0-1 from 0 to 8", "1-0 from 0 to 8"]
}

test "an opening that touches a wall from behind breaks it" {
  open = Region.union([letter_o(), polygon([(0, 15), (-5, 20), (-5, 10)])])
  expect found(open, [], :horizontal)
    == ["0-1 from 15 to 26", "0-1 from 4 to 15", "1-0 from 4 to 26"]
}
