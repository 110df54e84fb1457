import ./shapes { box }

fn job_for(open: Region, details: [Region] = []) -> Job {
  Job {
    bridge_width: 2,
    max_bridge_length: 1000,
    large_island_area: 1_000_000,
    open,
    protected: Region.union(details),
    opening_names: [],
  }
}

// Lists each bridge's island, its other piece and its length.
fn ties(plan: Plan) -> List<(Int, Int, Int)> {
  plan.bridges.map(placed => (placed.island, placed.other_piece(), placed.bridge.length))
}

fn letter_o() -> Region { box(0, 0, 20, 30).without(box(3, 6, 15, 24)) }

test "an island is tied across its narrowest gap" {
  plan = Plan(job_for(letter_o()))
  expect ties(plan) == [(1, 0, 3)]
  expect plan.areas == Areas { before: Fraction(384), after: Fraction(378), lost: Fraction(6) }
  expect Stencil(plan.revised).islands.is_empty()
}

test "a detail sends the bridge elsewhere, or leaves the island unsupported" {
  expect ties(Plan(job_for(letter_o(), [box(1, 0, 2, 30)]))) == [(1, 0, 5)]
  plan = Plan(job_for(letter_o(), [box(0, 0, 20, 30)]))
  expect plan.unsupported() == [1] and plan.areas.lost == Fraction(0)
}

test "an island may hang from another" {
  open = box(0, 0, 50, 50).without(Region.union([box(2, 20, 10, 30), box(13, 20, 20, 30)]))
  expect ties(Plan(job_for(open))) == [(1, 0, 2), (2, 1, 3)]
}

test "a stencil with no openings needs nothing" {
  plan = Plan(job_for(Region.union([])))
  expect plan.bridges.is_empty() and plan.unsupported().is_empty() and plan.revised.is_empty()
}
