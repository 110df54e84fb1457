// Turns a job into bridges and revised outlines.
import ./bridge { Bridge }
import ./corridor { Corridor, Direction }
import ./fraction { Fraction }
import ./job { Job }
import ./region { Region }
import ./stencil { Stencil }
import ./support { Support }

// A bridge, and the island that it was placed to hold.
pub data Placed { bridge: Bridge, island: Size }

pub data Areas { before: Fraction, after: Fraction, lost: Fraction }

pub data Plan {
  stencil: Stencil,
  supports: List<Support>,  // There's one for each piece.
  bridges: List<Placed>,
  revised: Region,
  areas: Areas,
}

// A corridor, and the best bridge across it.
type Candidate { corridor: Corridor, bridge: Bridge }

pub fn Plan.new(job: Job) -> Plan {
  stencil = Stencil(job.open)
  candidates = find_candidates(job, stencil)
  links = candidates.map(candidate => candidate.bridge.pieces)
  supports = support.connect(stencil.islands.size + 1, links)
  var bridges = List<Placed>()
  for island, held in supports {
    if held is :tied(tie) {
      bridges.push(Placed { bridge: candidates[tie.link].bridge, island })
    }
  }

  (revised, areas) = revise(job, bridges)
  Plan { stencil, supports, bridges, revised, areas }
}

// Shortest first. Of two that are as short, the one with more room is further from any corner.
fn find_candidates(job: Job, stencil: Stencil) -> List<Candidate> {
  var candidates = List<Candidate>()
  for direction in Direction.all {
    for across in take corridor.find(stencil, job.protected, direction) {
      best = bridge.shortest(across, job.bridge_width, job.max_bridge_length) else continue
      candidates.push(Candidate { corridor: across, bridge: best })
    }
  }

  candidates.sorted_by(candidate => (candidate.bridge.length, -candidate.bridge.room))
}

// Takes the bridges out of the openings. A spoiled sheet costs more than a crash, so this measures
// each area from its own outlines, and stops if they disagree or if a detail is covered.
fn revise(job: Job, bridges: [Placed]) -> (Region, Areas) {
  added = Region.enclosed_by(bridges.flat_map(placed => placed.bridge.outline))
  revised = job.open.without(added)
  areas = Areas { before: job.open.area(), after: revised.area(), lost: added.area() }
  if areas.after.plus(areas.lost) != areas.before {
    panic("the open area lost isn't the material added")
  }

  if added.without(job.protected).area() != areas.lost {
    panic("a bridge covers a protected detail")
  }

  (revised, areas)
}

pub fn Placed.other_piece(self) -> Size {
  (first, second) = @bridge.pieces
  if first == @island { second } else { first }
}

pub fn Plan.unsupported(self) -> List<Int> {
  claim every piece, held in @supports { result.has(piece) == (held is :unsupported) }

  var pieces = List<Int>()
  for piece, held in @supports {
    if held is :unsupported { pieces.push(piece) }
  }

  pieces
}
