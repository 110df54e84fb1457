import random
import ./geometry { Coordinate, Point }
import ./region { Region }
import ./shapes { box, polygon }

const height = 9

fn overlap(a: Region, b: Region) -> Region { a.without(a.without(b)) }

// What a square covers as it slides from one point to the other.
fn swept(from: Point, to: Point, radius: Int) -> Region {
  squares = [from, to].map(((x, y)) => box(x - radius, y - radius, x + radius, y + radius))
  diagonals = [radius, -radius].map(rise => polygon([
    (from.0 - radius, from.1 - rise),
    (from.0 + radius, from.1 + rise),
    (to.0 + radius, to.1 + rise),
    (to.0 - radius, to.1 - rise),
  ]))
  Region.union(squares + diagonals)
}

test "a row of a corridor is blocked just if it overlaps an edge that's grown by a unit" (
  seed: u64,
) {
  var rng = random.new(seed)
  (low, high) = (rng.below(8), rng.below(8))
  corners: List<Point> = [
    (low, 0),
    (low + rng.below(4), 0),
    (high + 1 + rng.below(3), height),
    (high, height),
  ]
  section = Section {
    left: Edge.between(corners[0], corners[3]),
    right: Edge.between(corners[1], corners[2]),
    bottom: Vertex.at((0, 1)),
    top: Vertex.at((0, height - 1)),
  }

  across = Corridor { direction: :horizontal, left_piece: 0, right_piece: 1, sections: [section] }

  // A polygon that crosses itself has edges that end at fractions, so the model is scaled up.
  for edge in polygon(List<Point>.filled_by(5, _ => (rng.below(11), rng.below(10)))).edges() {
    Edge { from, to, .. } = edge
    unit = from.w * to.w
    near = swept(
      (Int(from.x) * to.w, Int(from.y) * to.w),
      (Int(to.x) * from.w, Int(to.y) * from.w),
      unit,
    )
    too_near =
      overlap(near, polygon(corners.map(((x, y)) => (Coordinate(x * unit), Coordinate(y * unit)))))
    blocked = where_near(across, [edge])
    for y in 0..height {
      row = box(0, y * unit, 11 * unit, (y + 1) * unit)
      expect blocked.any(span => span.low <= y < span.high)
        == (1 <= y < height - 1 and not overlap(too_near, row).is_empty())
    }
  }
}
