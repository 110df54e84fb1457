// Why handing weights toward the frame, from the furthest islands first, adds up each load.
part of support

spec fn share(supports: [Support], weights: [Int], piece: Int, island: Int) -> Int {
  if hangs_from(supports, piece, island) { weights.get(piece) else 0 } else { 0 }
}

proof fn changes_one_share(
  supports: [Support],
  weights: [Int],
  piece: Int,
  weight: Int,
  island: Int,
) {
  require 0 <= piece < weights.size
  claim load_of(supports, weights.with_item_at(piece, weight), island)
    == load_of(supports, weights, island)
      + if hangs_from(supports, piece, island) { weight - weights[piece] } else { 0 }

  changed = weights.with_item_at(piece, weight)
  sum_differs_at(
    range_list(0, weights.size),
    piece,
    each => share(supports, weights, each, island),
    each => share(supports, changed, each, island),
  )
}

// The weights once the piece's has been handed to its parent.
spec fn handed_on(supports: [Support], weights: [Int], piece: Int) -> [Int] {
  some(:tied(tie)) = supports.get(piece) else return weights
  if weights.size != supports.size or tie.parent >= weights.size { return weights }
  weights.with_item_at(tie.parent, weights[tie.parent] + weights[piece]).with_item_at(piece, 0)
}

proof fn keeps_other_loads(supports: [Support], weights: [Int], piece: Int, island: Int) {
  require is_tree(supports), weights.size == supports.size, 0 <= piece < supports.size
  claim if island != piece {
    load_of(supports, handed_on(supports, weights, piece), island)
      == load_of(supports, weights, island)
  }

  if supports[piece] is :tied(tie) {
    total = weights[tie.parent] + weights[piece]
    changes_one_share(supports, weights, tie.parent, total, island)
    changes_one_share(supports, weights.with_item_at(tie.parent, total), piece, 0, island)
  }
}

proof fn carries_only_itself(supports: [Support], weights: [Int], island: Int) {
  require 0 <= island < weights.size
  require every piece, weight in weights {
    if depth_of(supports, piece) > depth_of(supports, island) { weight == 0 }
  }

  claim load_of(supports, weights, island) == weights[island]

  changes_one_share(supports, weights, island, 0, island)
}
