// Finds the best bridge across each corridor, for a plan to choose from.
import ./bridge { Bridge }
import ./corridor { Corridor, Direction }
import ./job { Job }
import ./spans { Span }
import ./stencil { Stencil }
import ./support { Link }

// A corridor, and the best bridge across it.
pub data Candidate { corridor: Corridor, bridge: Bridge }

// Whether the job chooses a direction, and this isn't it.
pub fn Candidate.runs_against(self, job: Job) -> Bool {
  match @bridge.direction {
    :horizontal => job.bridge_direction is :vertical
    :vertical => job.bridge_direction is :horizontal
  }
}

pub spec fn has_right_size(job: Job, placed: Bridge) -> Bool {
  placed.band.high - placed.band.low == job.bridge_width and placed.length <= job.max_bridge_length
}

pub spec fn has_room(job: Job, across: Corridor) -> Bool {
  any band: Span {
    band.high - band.low == job.bridge_width and bridge.fits(across, band, job.max_bridge_length)
  }
}

pub spec fn is_offered(job: Job, across: Corridor, candidates: [Candidate]) -> Bool {
  not has_room(job, across) or any candidate in candidates {
    candidate.bridge.pieces == (across.left_piece, across.right_piece)
      and candidate.bridge.direction == across.direction
  }
}

// The best come first. Those that run against the chosen direction come last, so they tie only what
// no others can.
pub fn find_candidates(job: Job, stencil: Stencil) -> List<Candidate> {
  claim every candidate in result { has_right_size(job, candidate.bridge) }
  claim every direction: Direction {
    every across in corridor.find(stencil, job.protected, direction) {
      is_offered(job, across, result)
    }
  }

  claim every i, candidate in result {
    every earlier in 0..i {
      if result[earlier].runs_against(job) { candidate.runs_against(job) }
    }
  }

  horizontal = candidates_in(job, corridor.find(stencil, job.protected, :horizontal))
  vertical = candidates_in(job, corridor.find(stencil, job.protected, :vertical))
  (horizontal + vertical).sorted_by(
    candidate => (candidate.runs_against(job), candidate.bridge.rank())
  )
}

fn candidates_in(job: Job, take corridors: List<Corridor>) -> List<Candidate> {
  claim every candidate in result { has_right_size(job, candidate.bridge) }
  claim every across in old corridors { is_offered(job, across, result) }

  var candidates = List<Candidate>()
  for across in take corridors {
    best = bridge.shortest(across, job.bridge_width, job.max_bridge_length) else continue
    candidates.push(Candidate { corridor: across, bridge: best })
  }

  candidates
}

pub fn links_of(candidates: [Candidate]) -> List<Link> {
  candidates.map(candidate => candidate.bridge.pieces)
}
