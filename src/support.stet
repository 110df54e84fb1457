// Chooses which links tie the islands to the frame. It knows nothing of their shapes.
part proofs/support

import ./stencil { frame }

// Two pieces that a bridge could join.
pub type Link = (Size, Size)

// A link to a piece that's one step nearer the frame. `depth` counts the steps.
pub data Tie { link: Size, parent: Size, depth: Int }
pub type Support = fixed | tied(Tie) | unsupported

spec fn is_held(supports: [Support], piece: Int) -> Bool { supports[piece] is not :unsupported }

spec fn is_sound(supports: [Support], links: [Link], piece: Int) -> Bool {
  match supports[piece] {
    :fixed => piece == frame
    :unsupported => piece != frame
    :tied(tie) => piece != frame
      and tie.link < links.size
      and joins(links[tie.link], piece, tie.parent)
      and leads_to_frame(supports, tie)
  }
}

// Since the depth falls at each step, following such ties from any piece ends at the frame.
pub spec fn leads_to_frame(supports: [Support], tie: Tie) -> Bool {
  tie.parent < supports.size and tie.depth >= 1 and match supports[tie.parent] {
    :fixed => tie.depth == 1
    :tied(next) => tie.depth == next.depth + 1
    :unsupported => false
  }
}

pub spec fn joins(link: Link, a: Int, b: Int) -> Bool {
  (link.0 == a and link.1 == b) or (link.0 == b and link.1 == a)
}

// The link has one end among the pieces that are held, and one among the rest.
pub spec fn divides(supports: [Support], link: Link) -> Bool {
  link.0 < supports.size
    and link.1 < supports.size
    and is_held(supports, link.0) != is_held(supports, link.1)
}

// The pieces can be split in two so that this is the first link across. So no chain of earlier
// links joins its ends.
pub spec fn is_first_across(piece_count: Int, links: [Link], link: Int) -> Bool {
  0 <= link < links.size and any split: List<Support> {
    split.size == piece_count
      and divides(split, links[link])
      and every earlier in 0..link { not divides(split, links[earlier]) }
  }
}

// Grows a tree from the frame, always by the first link that reaches a new piece (Prim's
// algorithm). If the links are in order of length, no tree over those pieces is shorter.
pub fn connect(piece_count: Size, links: [Link]) -> List<Support> {
  require piece_count > frame
  require every link in links { link.0 < piece_count and link.1 < piece_count }

  // Every island has a chain of links to the frame, or is marked as unsupported.
  claim result.size == piece_count
  claim every piece in 0..piece_count { is_sound(result, links, piece) }

  // No island is given up while a link could join it to something that's held.
  claim every link in links { is_held(result, link.0) == is_held(result, link.1) }

  // A link is only used where earlier ones couldn't do its job.
  claim every held in result {
    if held is :tied(tie) { is_first_across(piece_count, links, tie.link) }
  }

  links_at = links_by_piece(piece_count, links)
  var supports = List.filled(piece_count, Support.unsupported)
  supports[frame] = :fixed
  var waiting = Heap<Size>()
  offer(edit waiting, links_at[frame])
  loop {
    // Every link from a held piece to a loose one is still waiting its turn.
    invariant every i, link in links {
      is_held(supports, link.0) == is_held(supports, link.1) or waiting.items().has(i)
    }

    invariant is_heap(waiting.items(), (a, b) => a < b)

    link = waiting.pop((a, b) => a < b) else break
    (one, other) = links[link]
    (parent, piece) = if supports[one] is :unsupported { (other, one) } else { (one, other) }
    if supports[piece] is :unsupported and supports[parent].depth() is some(depth) {
      supports[piece] = :tied(Tie { link, parent, depth: depth + 1 })
      offer(edit waiting, links_at[piece])
    }
  }

  supports
}

fn Support.depth(self) -> Int? {
  match self {
    :fixed => 0
    :tied(tie) => tie.depth
    :unsupported => none
  }
}

fn offer(edit waiting: Heap<Size>, links: [Size]) {
  claim every link in (old waiting).items() { waiting.items().has(link) }
  claim every link in links { waiting.items().has(link) }
  claim if is_heap((old waiting).items(), (a, b) => a < b) {
    is_heap(waiting.items(), (a, b) => a < b)
  }

  for link in links { waiting.push(link, (a, b) => a < b) }
}

pub fn links_by_piece(piece_count: Size, links: [Link]) -> List<List<Size>> {
  claim result.size == piece_count
  claim every i, link in links { result[link.0].has(i) and result[link.1].has(i) }

  var found = List.filled(piece_count, List<Size>())
  for i, link in links {
    found[link.0].push(i)
    found[link.1].push(i)
  }

  found
}

pub spec fn is_tree(supports: [Support]) -> Bool {
  every held in supports {
    if held is :tied(tie) { leads_to_frame(supports, tie) }
  }
}

spec fn depth_of(supports: [Support], piece: Int) -> Int {
  if supports.get(piece) is some(:tied(tie)) { max(tie.depth, 0) } else { 0 }
}

// The piece is the island, or its chain of ties to the frame goes through the island.
spec fn hangs_from(supports: [Support], piece: Int, island: Int) -> Bool {
  decreases depth_of(supports, piece)
  claim if result and piece != island { depth_of(supports, island) < depth_of(supports, piece) }

  if piece == island { return true }
  some(:tied(tie)) = supports.get(piece) else return false
  leads_to_frame(supports, tie) and hangs_from(supports, tie.parent, island)
}

// The island's own weight, and that of every island that hangs from it.
pub spec fn load_of(supports: [Support], weights: [Int], island: Int) -> Int {
  range_list(0, weights.size).sum(piece => share(supports, weights, piece, island))
}

pub type Weight = i128 where it >= 0

// Both lists have an item for each piece.
pub fn loads(supports: [Support], weights: [Weight]) -> List<Weight> {
  proved require is_tree(supports), weights.size == supports.size
  claim result.size == weights.size and every piece, load in result { load >= weights[piece] }
  claim every piece, load in result { load == load_of(supports, weights, piece) }

  pieces = List<Size>.filled_by(supports.size, piece => piece)
  furthest_first = pieces.sorted_by(piece => -(supports[piece].depth() else 0))
  var totals = copy weights

  // This is the weight at each piece that hasn't been handed on yet.
  spec var rest: [Int] = weights
  for at, piece in furthest_first {
    invariant rest.size == weights.size
    invariant every done in furthest_first[..at] {
      totals[done] == load_of(supports, weights, done)
        and (supports[done] is not :tied(_) or rest[done] == 0)
    }

    invariant every next in furthest_first[at..] {
      totals[next] == rest[next]
        and load_of(supports, rest, next) == load_of(supports, weights, next)
    }

    proof carries_only_itself(supports, rest, piece)
    prove every next in furthest_first[at + 1..] {
      load_of(supports, handed_on(supports, rest, piece), next) == load_of(supports, rest, next)
    } by {
      keeps_other_loads(supports, rest, piece, next)
    }

    spec rest = handed_on(supports, rest, piece)
    if supports[piece] is :tied(tie) { totals[tie.parent] += totals[piece] }
  }

  totals
}

// For each piece, the islands that are tied directly to it.
pub fn children(supports: [Support]) -> List<List<Size>> {
  var found = List.filled(supports.size, List<Size>())
  for island, held in supports {
    if held is :tied(tie) { found[tie.parent].push(island) }
  }

  found
}

// If the island's tie tore, the link would join what came loose to what's still held.
pub spec fn backs_up(supports: [Support], link: Link, island: Int) -> Bool {
  link.0 < supports.size
    and is_held(supports, link.0)
    and link.1 < supports.size
    and is_held(supports, link.1)
    and hangs_from(supports, link.0, island) != hangs_from(supports, link.1, island)
}

// An island on a loop. Its other route to the frame starts with the tie of an island that hangs
// from it, whose link is `through`, or else with the link that closed the loop.
pub data Detour { island: Size, through: Size? = none }

// The islands whose ties would form a loop with a new link between two held pieces. Each of them
// would then stay in if its own tie tore.
pub fn loop_closed_by(supports: [Support], link: Link) -> List<Detour> {
  proved require is_tree(supports)
  claim every detour in result { backs_up(supports, link, detour.island) }

  var detours = List<Detour>()
  var deeper = Detour { island: link.0 }, other = Detour { island: link.1 }
  while deeper.island != other.island {
    // The first step shows that both ends are held, since it would panic otherwise.
    invariant if detours.is_empty() {
      deeper.island == link.0 and other.island == link.1
    } else {
      backs_up(supports, link, detours[0].island)
    }

    invariant every island: Size {
      if hangs_from(supports, deeper.island, island) != hangs_from(supports, other.island, island) {
        hangs_from(supports, link.0, island) != hangs_from(supports, link.1, island)
      }
    }

    if held_depth(supports[deeper.island]) < held_depth(supports[other.island]) {
      swap(edit deeper, edit other)
    }

    :tied(tie) = supports[deeper.island] else panic("only the frame is held with no tie")
    detours.push(deeper)
    deeper = Detour { island: tie.parent, through: tie.link }
  }

  detours
}

fn held_depth(support: Support) -> Int { support.depth() else panic("the piece is held") }
