// Turns a job into bridges and revised outlines.
import ./backup { survives_tear }
import ./bridge { Bridge, Placed }
import ./candidate { Candidate, find_candidates, has_right_size, has_room, links_of }
import ./contact
import ./corridor { Corridor, Direction }
import ./fraction { Fraction }
import ./job { Job }
import ./load
import ./region { Region, Ring }
import ./stencil { Island, Stencil, frame, frees_only }
import ./support { Support }

pub type Status = supported | no_second_bridge | unsupported

pub data Areas { before: Fraction, after: Fraction, lost: Fraction }

// Other modules can only get one from `Plan.new`, so whatever they print has passed its checks.
pub type Plan {
  pub readonly islands: List<Island>,
  pub readonly bridges: List<Placed>,
  pub readonly revised: Region,
  pub readonly areas: Areas,
  supports: List<Support>,   // There's one for each piece.
  lacking_second: Set<Int>,  // These are the large islands that are held at one spot.
}

// The piece has a bridge to the frame, or to an island that's held and is one step nearer the
// frame.
spec fn is_bridged(bridges: [Placed], supports: [Support], piece: Int) -> Bool {
  supports[piece] is :tied(tie)
    and support.leads_to_frame(supports, tie)
    and any placed in bridges { support.joins(placed.bridge.pieces, piece, tie.parent) }
}

// The bridge crosses a split of the pieces, and none of the corridors that has room does. So no
// chain of bridges across those could join its ends.
spec fn has_no_substitute(
  job: Job,
  placed: Bridge,
  piece_count: Int,
  corridors: [Corridor],
) -> Bool {
  any split: List<Support> {
    split.size == piece_count
      and support.divides(split, placed.pieces)
      and every across in corridors {
        if has_room(job, across) {
          not support.divides(split, (across.left_piece, across.right_piece))
        }
      }
  }
}

spec fn is_chosen(job: Job, direction: Direction) -> Bool {
  match direction {
    :horizontal => job.bridge_direction is :horizontal
    :vertical => job.bridge_direction is :vertical
  }
}

pub fn Plan.new(job: Job) -> Plan {
  // No island falls out unannounced.
  claim result.supports.size == result.islands.size + 1
  claim every piece in 1..result.supports.size {
    result.status(piece) is :unsupported or is_bridged(result.bridges, result.supports, piece)
  }

  // No island is given up while there's room for a bridge from it to the frame, or to an island
  // that's held.
  claim result.status(frame) is not :unsupported
  claim every direction: Direction {
    every across in corridor.find(Stencil(job.open), job.protected, direction) {
      if has_room(job, across) {
        (result.status(across.left_piece) is :unsupported)
          == (result.status(across.right_piece) is :unsupported)
      }
    }
  }

  // A first bridge runs against the chosen direction only if no chain of bridges in that direction,
  // however long, could do its job.
  claim every direction: Direction {
    corridors = corridor.find(Stencil(job.open), job.protected, direction)
    every placed in result.bridges {
      if is_chosen(job, direction)
          and placed.bridge.direction != direction
          and not placed.is_second {
        has_no_substitute(job, placed.bridge, result.supports.size, corridors)
      }
    }
  }

  // An island that gets no warning has a route to the frame without its first bridge if it's large
  // by itself, or if all that the bridge holds is.
  claim every i, island in result.islands {
    if island.area.is_at_least(job.large_island_area) and result.status(i + 1) is :supported {
      survives_tear(result.bridges, result.supports, i + 1)
    }
  }

  claim every island in 1..result.supports.size {
    held = support.load_of(result.supports, load.rounded_areas(result.islands), island)
    if held >= job.large_island_area * load.parts_per_unit and result.status(island) is :supported {
      survives_tear(result.bridges, result.supports, island)
    }
  }

  claim every placed in result.bridges { has_right_size(job, placed.bridge) }

  // Nothing else comes loose when the revised outlines are cut, and each bridge meets material
  // across its full width at both ends. These are checked on every run.
  claim frees_only(result.revised, result.unsupported_outlines())
  claim every placed in result.bridges {
    contact.has_full_contact(placed.bridge, Stencil(job.open))
  }

  // So are these: the open areas differ by just the material added, and none of that is protected.
  spec added = material_of(result.bridges)
  claim result.revised == job.open.without(added)
  claim result.areas.before == job.open.area() and result.areas.after == result.revised.area()
  claim result.areas.lost == added.area()
    and result.areas.after.plus(result.areas.lost) == result.areas.before
  claim added.without(job.protected).area() == added.area()

  stencil = Stencil(job.open)
  candidates = find_candidates(job, stencil)
  supports = support.connect(stencil.islands.size + 1, links_of(candidates))

  // Every corridor with room has a candidate, so this is why no island is given up needlessly.
  prove every candidate in candidates {
    (one, other) = candidate.bridge.pieces
    (supports[one] is :unsupported) == (supports[other] is :unsupported)
  }

  is_large = load.find_large(stencil.islands, supports, job.large_island_area)
  (seconds, lacking_second) = backup.place_seconds(job, stencil, candidates, supports, is_large)
  bridges = first_bridges(candidates, supports) + seconds
  if not contact.all_land(bridges.map(placed => placed.bridge), stencil) {
    panic("a bridge doesn't meet material across its full width")
  }

  (revised, areas) = revise(job, bridges)
  plan = Plan { islands: stencil.islands, supports, lacking_second, bridges, revised, areas }
  if not frees_only(plan.revised, plan.unsupported_outlines()) {
    panic("a piece would fall out that isn't named as unsupported")
  }

  plan
}

pub fn Plan.status(self, piece: Int) -> Status {
  if @supports[piece] is :unsupported { return :unsupported }
  if @lacking_second.has(piece) { :no_second_bridge } else { :supported }
}

// There's one for each island.
pub fn Plan.statuses(self) -> List<Status> {
  claim result.size == @islands.size and every i, status in result { status == @status(i + 1) }

  List.filled_by(@islands.size, i => @status(i + 1))
}

pub fn Plan.unsupported_outlines(self) -> List<Ring> {
  claim every outline in result {
    any i, island in @islands {
      island.outline == outline and @supports[i + 1] is :unsupported
    }
  }

  var outlines = List<Ring>()
  for i, island in @islands {
    if @status(i + 1) is :unsupported { outlines.push(island.outline) }
  }

  outlines
}

spec fn is_built(held: Support, candidates: [Candidate], bridges: [Placed]) -> Bool {
  :tied(tie) = held else return true
  tie.link < candidates.size
    and any placed in bridges { placed.bridge.pieces == candidates[tie.link].bridge.pieces }
}

fn first_bridges(candidates: [Candidate], supports: [Support]) -> List<Placed> {
  claim every held in supports { is_built(held, candidates, result) }
  claim every placed in result {
    any held in supports {
      held is :tied(tie)
        and tie.link < candidates.size
        and placed.bridge == candidates[tie.link].bridge
    }
  }

  var bridges = List<Placed>()
  for island, held in supports {
    if held is :tied(tie) {
      bridges.push(Placed { bridge: candidates[tie.link].bridge, island })
    }
  }

  bridges
}

fn material_of(bridges: [Placed]) -> Region {
  Region.enclosed_by(bridges.flat_map(placed => placed.bridge.outline))
}

// Takes the bridges out of the openings. A spoiled sheet costs more than a crash, so this measures
// each area from its own outlines, and stops if they disagree or if a detail is covered.
fn revise(job: Job, bridges: [Placed]) -> (Region, Areas) {
  added = material_of(bridges)
  revised = job.open.without(added)
  areas = Areas { before: job.open.area(), after: revised.area(), lost: added.area() }
  if areas.after.plus(areas.lost) != areas.before {
    panic("the open area lost isn't the material added")
  }

  if added.without(job.protected).area() != areas.lost {
    panic("a bridge covers a protected detail")
  }

  (revised, areas)
}
