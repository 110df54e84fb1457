import sim
import tasks
import ./shapes { box, polygon }
import ./spans { Span }

fn job_for(open: Region, details: [Region] = []) -> Job {
  Job {
    bridge_width: 2,
    max_bridge_length: 1000,
    large_island_area: 1_000_000,
    open,
    protected: Region.union(details),
    opening_names: [],
  }
}

// Lists each bridge's island, its other piece and its length.
fn ties(plan: Plan) -> List<(Int, Int, Int)> {
  plan.bridges.map(
    placed => (placed.island, placed.bridge.other_end(placed.island), placed.bridge.length)
  )
}

// Its strokes are 3 thick on the left, 5 on the right, and 6 above and below.
fn uneven_o() -> Region { box(0, 0, 20, 30).without(box(3, 6, 15, 24)) }

test "an island is tied across its narrowest gap" {
  plan = Plan(job_for(uneven_o()))
  expect ties(plan) == [(1, 0, 3)]
  expect plan.areas == Areas { before: Fraction(384), after: Fraction(378), lost: Fraction(6) }
  expect Stencil(plan.revised).islands.is_empty()
}

test "of equally short bridges, the one with the most room is chosen" {
  tall = Plan(job_for(box(0, 0, 20, 30).without(box(3, 3, 17, 27))))
  wide = Plan(job_for(box(0, 0, 30, 20).without(box(3, 3, 27, 17))))
  middle = Span { low: 14, high: 16 }
  expect (tall.bridges + wide.bridges).map(placed => (placed.bridge.direction, placed.bridge.band))
    == [(Direction.horizontal, middle), (Direction.vertical, middle)]
}

test "a detail sends the bridge elsewhere, or leaves the island unsupported" {
  expect ties(Plan(job_for(uneven_o(), [box(1, 0, 2, 30)]))) == [(1, 0, 5)]
  plan = Plan(job_for(uneven_o(), [box(0, 0, 20, 30)]))
  expect plan.statuses() == [Status.unsupported] and plan.areas.lost == Fraction(0)
}

test "an island may hang from another" {
  open = box(0, 0, 50, 50).without(Region.union([box(2, 20, 10, 30), box(13, 20, 20, 30)]))
  expect ties(Plan(job_for(open))) == [(1, 0, 2), (2, 1, 3)]
}

test "a stencil with no openings needs nothing" {
  plan = Plan(job_for(Region.union([])))
  expect plan.bridges.is_empty() and plan.statuses().is_empty() and plan.revised.is_empty()
}

fn plan_with_large(area: Int, open: Region, details: [Region] = []) -> Plan {
  Plan(Job { ..job_for(open, details), large_island_area: area })
}

test "an island of at least the large area gets a second bridge, on its far side" {
  expect ties(plan_with_large(216, uneven_o())) == [(1, 0, 3), (1, 0, 5)]
  expect ties(plan_with_large(217, uneven_o())) == [(1, 0, 3)]
}

test "two bridges share a side if they must, but don't touch" {
  plan = plan_with_large(1, uneven_o(), [box(0, 0, 20, 30).without(box(0, 6, 3, 14))])
  expect plan.bridges.map(placed => placed.bridge.band.low) == [9, 6]

  cramped = plan_with_large(1, uneven_o(), [box(0, 0, 20, 30).without(box(0, 6, 3, 10))])
  expect cramped.bridges.size == 1 and cramped.statuses() == [Status.no_second_bridge]
}

// Only the two slanted sides of this island can take a bridge, and their boxes overlap.
fn plan_for_italic(thickness: Int) -> Plan {
  island = polygon([(10, 10), (10 + thickness, 10), (18 + thickness, 12), (18, 12)])
  plan_with_large(1, box(0, 0, 50, 30).without(island), [box(0, 0, 50, 5), box(0, 20, 50, 25)])
}

test "a second bridge fits if it's a unit from the first, even inside the box around that" {
  expect ties(plan_for_italic(5)) == [(1, 0, 18), (1, 0, 35)]
  expect plan_for_italic(4).statuses() == [Status.no_second_bridge]
}

test "an island inside a large one is no second support for it" {
  inner_ring = box(6, 18, 12, 23).without(box(7, 19, 11, 22))
  plan = plan_with_large(100, Region.union([uneven_o(), inner_ring]))
  expect ties(plan) == [(1, 0, 3), (2, 1, 1), (1, 0, 5)]
}

test "one second bridge serves a whole chain of large islands" {
  open = box(0, 0, 26, 50).without(Region.union([box(1, 20, 10, 30), box(12, 20, 23, 30)]))
  plan = plan_with_large(1, open)
  expect ties(plan) == [(1, 0, 1), (2, 1, 2), (2, 0, 3)]
  expect plan.statuses() == [Status.supported, :supported]
}

// The first island is tied down by its foot. The second hangs from the side of that foot, at this
// height, and has a second bridge to the frame on the right.
fn plan_for_neighbors(height: Int, max_bridge_length: Int) -> Plan {
  first = polygon([(97, 1), (99, 1), (99, 6), (80, 60), (60, 60)])
  second = polygon([(101, height), (120, 50), (197, 50), (197, 60), (110, 60), (101, height + 2)])
  open = box(0, 0, 200, 100).without(Region.union([first, second]))
  Plan(Job { ..job_for(open), large_island_area: 400, max_bridge_length })
}

test "a neighbor's bridge beside the first doesn't stand in for a second on the far side" {
  plan = plan_for_neighbors(each(1, 4), 1000)
  expect plan.bridges.filter(placed => placed.is_second).map(placed => placed.island) == [2, 1]
  expect plan.statuses() == [Status.supported, :supported]
}

test "if no second bridge fits, a neighbor's will do unless it touches the first" {
  expect plan_for_neighbors(2, 3).statuses() == [Status.supported, :supported]
  expect plan_for_neighbors(1, 3).statuses() == [Status.no_second_bridge, :supported]
}

test "two second bridges in one corridor don't merge" {
  islands = [polygon([(14, 17), (26, 17), (26, 5)]), polygon([(15, 5), (21, 6), (26, 11), (17, 2)])]
  plan = plan_with_large(1, box(0, 0, 30, 30).without(Region.union(islands)))
  expect plan.bridges[2..].map(placed => (placed.bridge.direction, placed.bridge.band.low))
    == [(Direction.vertical, 19), (Direction.vertical, 16)]
}

fn is_stopped(job: Job, bridges: [Placed]) -> Bool {
  tasks.isolated(() => { _ = revise(job, bridges) }) catch _ { return true }
  false
}

test "a bridge that's over a detail or over material stops the plan" {
  bridges = Plan(job_for(uneven_o())).bridges
  speck = box(1, 14, 2, 15)
  expect not is_stopped(job_for(uneven_o()), bridges)

  sim.allow_panics(2)
  expect is_stopped(job_for(uneven_o(), [speck]), bridges)
  expect is_stopped(job_for(uneven_o().without(speck)), bridges)
}

fn vertical_plan(open: Region, details: [Region] = [], large_area: Int = 1_000_000) -> Plan {
  Plan(Job { ..job_for(open, details), bridge_direction: :vertical, large_island_area: large_area })
}

fn directions(plan: Plan) -> List<Direction> { plan.bridges.map(placed => placed.bridge.direction) }

test "an island with no room in the chosen direction is tied against it, and not given up" {
  covered = vertical_plan(uneven_o(), [box(0, 0, 20, 6), box(0, 24, 20, 30)])
  too_far = Plan(Job { ..job_for(uneven_o()), bridge_direction: :vertical, max_bridge_length: 5 })
  too_thin = vertical_plan(box(0, 0, 20, 30).without(box(3, 6, 4, 24)))
  for plan in [covered, too_far, too_thin] {
    expect ties(plan) == [(1, 0, 3)] and directions(plan) == [Direction.horizontal]
  }
}

test "two islands that can be joined in the chosen direction share one bridge against it" {
  letter_b = box(0, 0, 20, 40).without(Region.union([box(2, 5, 16, 15), box(1, 25, 16, 35)]))
  plan = vertical_plan(letter_b, [box(0, 0, 20, 5), box(0, 35, 20, 40)])
  expect ties(plan) == [(1, 2, 10), (2, 0, 1)]
  expect directions(plan) == [Direction.vertical, :horizontal]
}

test "a second bridge runs against the chosen direction if none fits in it" {
  plan = vertical_plan(uneven_o(), [box(5, 0, 20, 6), box(0, 24, 20, 30)], large_area: 1)
  expect directions(plan) == [Direction.vertical, :horizontal]
  expect plan.statuses() == [Status.supported]
}

// The islands share one opening, all of which is protected but the lanes.
fn plan_with_lanes(islands: [Region], lanes: [Region]) -> Plan {
  opening = box(0, 0, 40, 40)
  details = [opening.without(Region.union(lanes))]
  vertical_plan(opening.without(Region.union(islands)), details, large_area: 100)
}

test "a neighbor's bridge that's near the first beats a further one against the direction" {
  islands = [box(5, 5, 35, 10).without(box(8, 6, 12, 10)), box(5, 15, 35, 30)]
  lanes = [box(5, 0, 7, 5), box(9, 6, 11, 15), box(30, 30, 32, 40), box(35, 8, 40, 10)]
  plan = plan_with_lanes(islands, lanes)
  expect ties(plan) == [(1, 0, 5), (2, 1, 9), (2, 0, 10)]
  expect plan.statuses() == [Status.supported, :supported]
}

test "no second bridge runs against the direction if a later neighbor's bridge serves" {
  islands = [box(2, 2, 12, 12), box(20, 2, 30, 12), box(10, 15, 22, 18)]
  lanes = [box(2, 0, 4, 2), box(28, 0, 30, 2), box(10, 12, 22, 15), box(0, 10, 2, 12)]
  plan = plan_with_lanes(islands, lanes)
  expect ties(plan) == [(1, 0, 2), (2, 0, 2), (3, 1, 3), (2, 3, 3)]
  expect not directions(plan).has(:horizontal) and not plan.statuses().has(:no_second_bridge)
}

test "a second bridge that runs against the direction also serves the island that it hangs from" {
  islands = [box(2, 2, 12, 12), box(2, 13, 12, 23)]
  plan = plan_with_lanes(islands, [box(2, 0, 12, 2), box(6, 12, 8, 13), box(0, 20, 2, 22)])
  expect ties(plan) == [(1, 0, 2), (2, 1, 1), (2, 0, 2)]
  expect plan.statuses() == [Status.supported, :supported]
}
