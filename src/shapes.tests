// Shapes that the tests of several modules share.
import ./geometry { Coordinate, Point }
import ./region { Region }

pub fn polygon(corners: [Point]) -> Region { Region.of_polygon(corners) }

pub fn box(left: Coordinate, bottom: Coordinate, right: Coordinate, top: Coordinate) -> Region {
  polygon([(left, bottom), (right, bottom), (right, top), (left, top)])
}
