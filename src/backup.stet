// Gives each large island a backup, as far from its first bridge as it can be.
import ./bridge { Bridge, Placed }
import ./candidate { Candidate, has_right_size, links_of }
import ./job { Job }
import ./spacing { Spacing }
import ./spans { Span }
import ./stencil { Stencil }
import ./support { Support, Tie }

pub spec fn survives_tear(bridges: [Placed], supports: [Support], island: Int) -> Bool {
  any placed in bridges {
    placed.is_second and support.backs_up(supports, placed.bridge.pieces, island)
  }
}

// A bridge on an island that starts another route to the frame. It may have been placed for a
// neighbor. It crosses the corridor of the candidate whose number is `link`.
type Backup { link: Size, band: Span }

// A large island that's held, and its first bridge's tie.
type Large { island: Size, tie: Tie }

// What stays the same from one round to the next. A link is the number of a candidate.
type Search {
  job: read Job,
  stencil: read Stencil,
  candidates: [Candidate],
  supports: [Support],
  links_at: List<List<Size>>,  // There's a list for each piece.
}

// The second bridges that one round has placed, and the backups that they give each piece.
type Round { bridges: List<Placed>, backups: List<List<Backup>> }

// All its bridges are proper second bridges, and each piece that has a backup survives a tear.
spec fn is_sound(round: Round, job: Job, supports: [Support]) -> Bool {
  (every placed in round.bridges { placed.is_second and has_right_size(job, placed.bridge) })
    and every piece, found in round.backups {
      found.is_empty() or survives_tear(round.bridges, supports, piece)
    }
}

// Returns the second bridges, and the large islands that are left with no backup that's clear of
// their first.
pub fn place_seconds(
  job: Job,
  stencil: Stencil,
  candidates: [Candidate],
  supports: [Support],
  is_large: [Bool],  // There's one for each island.
) -> (List<Placed>, Set<Int>) {
  proved require support.is_tree(supports), supports.size == stencil.islands.size + 1
  proved require is_large.size == stencil.islands.size
  claim every placed in result.0 { placed.is_second and has_right_size(job, placed.bridge) }
  claim every i in 0..is_large.size {
    if supports[i + 1] is :tied(_) and is_large[i] {
      result.1.has(i + 1) or survives_tear(result.0, supports, i + 1)
    }
  }

  links_at = support.links_by_piece(supports.size, links_of(candidates))
  search = Search { job, stencil, candidates, supports, links_at }
  large = list_large(supports, is_large)

  // An island that has no room in the chosen direction may yet be served by a neighbor whose turn
  // comes later. So it's only excused from that direction once a whole round has left it lacking.
  var excused = Set<Int>()
  loop {
    round = search.back_up_in_turn(large, excused)
    lacking = search.find_lacking(large, round)
    if job.bridge_direction is :any or excused.has_all(lacking) { return (round.bridges, lacking) }
    excused.add_all(lacking)
  }
}

fn list_large(supports: [Support], is_large: [Bool]) -> List<Large> {
  proved require supports.size == is_large.size + 1
  claim every i in 0..is_large.size {
    if supports[i + 1] is :tied(_) and is_large[i] {
      any each in result { each.island == i + 1 }
    }
  }

  var large = List<Large>()
  for island, held in supports {
    if held is :tied(tie) and is_large[island - 1] { large.push(Large { island, tie }) }
  }

  large
}

// The furthest islands go first, since one's second bridge may also serve those it hangs from.
fn Search.back_up_in_turn(self, large: [Large], excused: Set<Int>) -> Round {
  proved require support.is_tree(@supports)
  claim is_sound(result, @job, @supports)

  var round = Round { bridges: [], backups: List.filled(@supports.size, List<Backup>()) }
  for next in large.sorted_by(each => -each.tie.depth) {
    (link, second) =
      @choose_second(next, round.backups[next.island], excused.has(next.island)) else continue
    @record(edit round, next.island, link, second)
  }

  round
}

// A bridge that's better spaced than the island's backups so far, and the link that it takes. It
// runs against the chosen direction only if the island is excused, and would otherwise be lacking.
fn Search.choose_second(
  self,
  large: Large,
  backups: [Backup],
  is_excused: Bool,
) -> (Size, Bridge)? {
  proved require support.is_tree(@supports)
  claim if result is some((_, second)) { has_right_size(@job, second) }

  spacings = @spacings_for(large)
  kept = @find_kept(spacings, backups)
  wider = spacings[..kept else spacings.size]
  if wider.is_empty() { return none }

  links = @other_routes(large.island)
  matching = links.filter(link => not @candidates[link].runs_against(@job))
  best = @best_spaced(matching, wider, backups)
  if best is none and kept is none and is_excused {
    @best_spaced(links, wider, backups)
  } else {
    best
  }
}

// The island's links that would keep it in if its first bridge tore.
fn Search.other_routes(self, island: Size) -> List<Size> {
  proved require support.is_tree(@supports)

  @links_at[island].filter(link => {
    detours = support.loop_closed_by(@supports, @candidates[link].bridge.pieces)
    detours.any(detour => detour.island == island)
  })
}

// The best bridge for the first spacing that leaves room for one, and which of the links it takes.
// It keeps a unit from any backup in the same corridor, so that they don't merge into one.
fn Search.best_spaced(
  self,
  links: [Size],
  spacings: [Spacing],
  backups: [Backup],
) -> (Size, Bridge)? {
  claim if result is some((_, second)) { has_right_size(@job, second) }

  for apart in spacings {
    found = links.filter_map(link => {
      across = @candidates[link].corridor
      taken = backups.filter(backup => backup.link == link).map(backup => backup.band.grown(1))
      blocked = apart.blocked_in(across) + taken
      (link, try bridge.shortest(across, @job.bridge_width, @job.max_bridge_length, blocked))
    })

    if not found.is_empty() { return found.min_by(((_, second)) => second.rank()) }
  }

  none
}

// A second bridge backs up every island on the loop that it closes.
fn Search.record(self, edit round: Round, island: Size, link: Size, take second: Bridge) {
  proved require support.is_tree(@supports), has_right_size(@job, second)
  proved require is_sound(round, @job, @supports)
  claim is_sound(round, @job, @supports)

  (pieces, band) = (second.pieces, second.band)
  round.bridges.push(Placed { bridge: second, island, is_second: true })
  for detour in support.loop_closed_by(@supports, pieces) {
    round.backups[detour.island].push_unique(match detour.through {
      some(first) => Backup { link: first, band: @candidates[first].bridge.band }
      none => Backup { link, band }
    })
  }
}

fn Search.find_lacking(self, large: [Large], round: Round) -> Set<Int> {
  proved require is_sound(round, @job, @supports)
  claim every each in large {
    result.has(each.island) or survives_tear(round.bridges, @supports, each.island)
  }

  var lacking = Set<Int>()
  for next in large {
    if @find_kept(@spacings_for(next), round.backups[next.island]) is none {
      lacking.add(next.island)
    }
  }

  lacking
}

fn Search.spacings_for(self, large: Large) -> List<Spacing> {
  spacing.widest_first(@stencil.island(large.island), @candidates[large.tie.link].bridge)
}

// The position of the first spacing that any of the backups keeps.
fn Search.find_kept(self, spacings: [Spacing], backups: [Backup]) -> Int? {
  claim if backups.is_empty() { result is none }

  spacings.find_where(
    apart => backups.any(backup => apart.allows(@candidates[backup.link].corridor, backup.band))
  )
}
