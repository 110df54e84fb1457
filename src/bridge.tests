import ./fraction { Fraction }
import ./geometry { Point }
import ./region { Region }
import ./shapes { box, polygon }
import ./stencil { Stencil }

// The corridor from the frame to an island that's in a square opening, on its left or below it.
fn corridor_to(island: Region, direction: Direction = :horizontal) -> Corridor {
  found = corridor.find(Stencil(box(0, 0, 40, 40).without(island)), Region.union([]), direction)
  found.first_where(one => one.left_piece == 0) else panic("there's no corridor")
}

test "a bridge sits in the middle of an even gap" {
  bridge = shortest(corridor_to(box(10, 6, 30, 30), :vertical), 4, 99) else panic("it fits")
  expect bridge.length == 6
  expect Bounds.around(bridge.outline) == Bounds { left: 18, bottom: 0, right: 22, top: 6 }
  expect bridge.outline[..3].map(edge => edge.to) == bridge.outline[1..].map(edge => edge.from)
}

test "a bridge's end follows a slanted wall exactly" {
  bridge =
    shortest(corridor_to(polygon([(5, 10), (30, 10), (12, 31)])), 4, 99) else panic("it fits")

  // No band fits in a length of 6, and a length of 7 has room from 10 to 16.
  expect bridge.band == Span { low: 11, high: 15 } and bridge.length == 7
  expect region.enclosed_area(bridge.outline) == Fraction(24)
  expect bridge.outline.map(edge => Fraction(edge.from.x, edge.from.w).exact_text())
    == ["16/3", "20/3", "0", "0"]
}

test "a bridge wraps around a point, so that its whole width lands" {
  bridge =
    shortest(corridor_to(polygon([(5, 20), (15, 10), (15, 30)])), 4, 99) else panic("it fits")
  expect bridge.band == Span { low: 18, high: 22 } and bridge.length == 7
  expect region.enclosed_area(bridge.outline) == Fraction(24)
}

test "a bridge can be as wide as its island and as long as the limit, but no more" {
  beside = corridor_to(box(10, 10, 30, 14))
  expect shortest(beside, 4, 10) is not none
  expect shortest(beside, 5, 10) is none
  expect shortest(beside, 4, 9) is none
}

type Inset = Int where 1 <= it <= 30
type Rise = Int where 1 <= it <= 12

test "no band along a zigzag wall is shorter" (insets: [Inset; 4], rise: Rise, width: Rise) {
  wall = List<Point>.filled_by(4, i => (insets[i], 1 + i * rise))
  top = 1 + 3 * rise
  found = shortest(corridor_to(polygon(wall + [(35, top), (35, 1)])), width, 99)

  // The gap at each whole height from 1 up, rounded up.
  gaps = List.filled_by(top, y => {
    (i, past) = (y / rise, y % rise)
    if past == 0 {
      insets[i]
    } else {
      (insets[i] * (rise - past) + insets[i + 1] * past).ceil_div(rise)
    }
  })

  lengths = List.filled_by(
    max(top - width, 0),
    y => gaps[y..y + width + 1].max() else panic("it has items"),
  )
  expect found?.length == lengths.min()
  if found is some(bridge) { expect lengths[bridge.band.low - 1] == bridge.length }
}
