// Shapes that the tests of several modules share.
import ./geometry { Coordinate, Point }
import ./region { Region }

pub fn polygon(corners: [Point]) -> Region { Region.of_polygon(corners) }

pub fn box(left: Coordinate, bottom: Coordinate, right: Coordinate, top: Coordinate) -> Region {
  polygon([(left, bottom), (right, bottom), (right, top), (left, top)])
}

pub fn letter_o() -> Region { box(0, 0, 20, 30).without(box(5, 4, 15, 26)) }
