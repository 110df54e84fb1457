import random
import ./geometry

fn islands_of(areas: [Fraction]) -> List<Island> { areas.map(area => Island { area, outline: [] }) }

// The first island is tied to the frame, and each of the others to the one before it.
fn large_in_chain(areas: [Fraction], limit: Int) -> List<Bool> {
  links = List<support.Link>.filled_by(areas.size, i => (i, i + 1))
  find_large(islands_of(areas), support.connect(areas.size + 1, links), limit)
}

test "a load is compared exactly, however close it is to the limit" {
  (third, hair) = (Fraction(1, 3), Fraction(-1, i128(parts_per_unit) * parts_per_unit))
  expect large_in_chain([third, third, third], 1) == [true, false, false]
  expect large_in_chain([third, third, third.plus(hair)], 1) == [false, false, false]
}

test "the limit may be zero, or more than any sheet's area" {
  areas = [Fraction(1, 3), Fraction(4 * geometry.max_coordinate.pow(2))]
  expect large_in_chain(areas, 0) == [true, true]
  expect large_in_chain(areas, Int.max_value()) == [false, false]
}

test "loads agree with handing each area down its chain of ties" (seed: u64) {
  var rng = random.new(seed)
  areas = List.filled_by(8, _ => Fraction(1 + rng.below(4), 3))
  supports = support.connect(9, List<support.Link>.filled_by(12, _ => (rng.below(9), rng.below(9))))
  var loads = copy areas
  for i, area in areas {
    var piece = i + 1
    while supports[piece] is :tied(tie) and tie.parent != stencil.frame {
      loads[tie.parent - 1] = loads[tie.parent - 1].plus(area)
      piece = tie.parent
    }
  }

  for limit in 0..12 {
    expect find_large(islands_of(areas), supports, limit)
      == loads.map(load => load.is_at_least(limit))
  }
}
