// Finds the large islands. An island's load is its own area, and that of all the islands that hang
// from it by first bridges.
import ./fraction { Fraction }
import ./stencil { Island }
import ./support { Support, Weight }

// Exact loads would each be as long as all the denominators in them. So each area is rounded down
// to this many parts of a square unit, and only a load that's too close to call is added up
// exactly.
pub const parts_per_unit = 1_000_000_000_000_000_000

// Whether each island's load is at least the limit.
pub fn find_large(islands: [Island], supports: [Support], limit: Int) -> List<Bool> {
  proved require support.is_tree(supports), supports.size == islands.size + 1
  claim result.size == islands.size
  claim every i, island in islands {
    if island.area.is_at_least(limit) { result[i] }
  }

  claim every i in 0..islands.size {
    if support.load_of(supports, rounded_areas(islands), i + 1) >= limit * parts_per_unit {
      result[i]
    }
  }

  loads = support.loads(supports, rounded_areas(islands))
  children = support.children(supports)
  List.filled_by(islands.size, i => {
    // Each island lost less than one part in the rounding.
    shortfall = i128(limit) * parts_per_unit - loads[i + 1]
    shortfall <= 0
      or (shortfall < islands.size and exact_load(islands, children, i + 1).is_at_least(limit))
  })
}

// There's one for each piece. The frame's is zero.
pub fn rounded_areas(islands: [Island]) -> List<Weight> {
  claim result.size == islands.size + 1
  claim every i, island in islands { result[i + 1] == island.area.whole_parts(parts_per_unit) }

  [0] + islands.map(island => island.area.whole_parts(parts_per_unit))
}

fn exact_load(islands: [Island], children: [List<Size>], island: Size) -> Fraction {
  var areas = List<Fraction>(), waiting: List<Size> = [island]
  while waiting.pop() is some(piece) {
    areas.push(islands[piece - 1].area)
    waiting.extend(children[piece])
  }

  Fraction.sum(areas)
}
