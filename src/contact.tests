import ./geometry { Point }
import ./region { Region }
import ./shapes { box, letter_o, polygon }
import ./spans { Span }

// Judges a horizontal bridge, or the same one with x and y swapped. As in a plan, an edge that's on
// one of the stencil's lines is given that line.
fn is_accepted(
  direction: Direction,
  open: Region,
  corners: [Point],
  low: Int,
  pieces: (Size, Size) = (0, 1),
) -> Bool {
  stencil = Stencil(Region.enclosed_by(direction.orient(open.edges())))
  drawn =
    List.filled_by(corners.size, i => Edge.between(corners[i], corners[(i + 1) % corners.size]))
  var outline = direction.orient(drawn).map(edge => {
    wall = stencil.open.edges()
      .first_where(each => each.line.side(edge.from) == 0 and each.line.side(edge.to) == 0)
    Edge { ..edge, line: wall?.line else edge.line }
  })

  if direction is :vertical { outline.reverse() }
  band = Span { low, high: low + 4 }
  all_land([Bridge { direction, pieces, band, length: 5, room: 4, outline }], stencil)
}

test "a bridge lands only if both ends lie wholly on the pieces that it names" {
  way = each(Direction.all)
  expect is_accepted(way, letter_o(), [(5, 4), (5, 8), (0, 8), (0, 4)], 4)
  expect not is_accepted(
    way,
    letter_o(),
    [(5, 4), (5, 8), (0, 8), (0, 4)],
    4,
    each((1, 0), (0, 0), (1, 1)),
  )

  // These stop short of the island, stop short of the frame, and overhang each corner of the
  // island.
  expect not is_accepted(way, letter_o(), [(4, 4), (4, 8), (0, 8), (0, 4)], 4)
  expect not is_accepted(way, letter_o(), [(5, 4), (5, 8), (1, 8), (1, 4)], 4)
  expect not is_accepted(way, letter_o(), [(5, 3), (5, 7), (0, 7), (0, 3)], 3)
  expect not is_accepted(way, letter_o(), [(5, 23), (5, 27), (0, 27), (0, 23)], 23)

  // These are too narrow at one end, and too narrow throughout.
  expect not is_accepted(way, letter_o(), [(5, 4), (5, 7), (0, 8), (0, 4)], 4)
  expect not is_accepted(way, letter_o(), [(5, 4), (5, 7), (0, 7), (0, 4)], 4)
}

test "an end may step, but not double back" {
  way = each(Direction.all)
  stepped: List<Point> = [(5, 10), (5, 12), (3, 12), (3, 14), (0, 14), (0, 10)]
  expect is_accepted(way, letter_o().without(box(3, 12, 5, 20)), stepped, 10)

  hook = polygon([(5, 13), (3, 11), (3, 20), (5, 20)])
  hooked: List<Point> = [(5, 10), (5, 13), (3, 11), (3, 14), (0, 14), (0, 10)]
  expect not is_accepted(way, letter_o().without(hook), hooked, 10)
}

test "an end mustn't pass a point where another opening touches the wall" {
  way = each(Direction.all)
  open = Region.union([letter_o(), polygon([(0, 15), (-5, 20), (-5, 10)])])
  expect is_accepted(way, open, [(5, 11), (5, 15), (0, 15), (0, 11)], 11)
  expect is_accepted(way, open, [(5, 15), (5, 19), (0, 19), (0, 15)], 15)
  expect not is_accepted(way, open, [(5, 13), (5, 17), (0, 17), (0, 13)], 13)
  expect not is_accepted(way, open, [(5, 13), (5, 17), (0, 17), (0, 15), (0, 13)], 13)
}
