// Compares the planner with a slow model, on stencils that are drawn on a small grid of squares.
import random
import ./bounds { Bounds }
import ./bridge { Placed }
import ./fraction { Fraction }
import ./geometry { Edge }
import ./job { BridgeDirection, Job }
import ./plan { Plan }
import ./region { Region }
import ./shapes { box }

const side = 14

type Square = (Int, Int)
type Join { a: Int, b: Int, is_vertical: Bool, length: Int, squares: Set<Square> }

fn Join.is_against(self, chosen: BridgeDirection) -> Bool {
  chosen is not :any and @is_vertical != (chosen is :vertical)
}

fn squares_in(place: Bounds) -> List<Square> {
  var squares = List<Square>()
  for y in place.bottom..place.top {
    for x in place.left..place.right { squares.push((x, y)) }
  }

  squares
}

// The squares around the grid's rim are never drawn on, so they're part of the frame.
fn random_patch(edit rng: random.Rng, max_size: Int) -> Set<Square> {
  (width, height) = (1 + rng.below(max_size), 1 + rng.below(max_size))
  (left, bottom) = (1 + rng.below(side - 1 - width), 1 + rng.below(side - 1 - height))
  Set.of(squares_in(Bounds { left, bottom, right: left + width, top: bottom + height }))
}

fn region_of(squares: Set<Square>) -> Region {
  Region.union(squares.map(((x, y)) => box(x, y, x + 1, y + 1)))
}

// Floods each piece of material with its number, starting from the bottom left.
fn number_pieces(open: Set<Square>) -> Map<Square, Int> {
  var pieces = Map<Square, Int>(), count = 0
  for start in squares_in(Bounds { left: 0, bottom: 0, right: side, top: side }) {
    if open.has(start) or pieces.has(start) { continue }
    var waiting: List<Square> = [start]
    while waiting.pop() is some((x, y)) {
      if not (0 <= x < side and 0 <= y < side) or open.has((x, y)) or pieces.has((x, y)) {
        continue
      }

      pieces[(x, y)] = count
      waiting.extend([(x - 1, y), (x + 1, y), (x, y - 1), (x, y + 1)])
    }

    count += 1
  }

  pieces
}

// The grid as bridges of one direction see it: rows run along them.
type View { is_vertical: Bool, pieces: Map<Square, Int>, free: Set<Square> }
type Run { row: Int, from: Int, to: Int }

fn View.squares(self, row: Int, from: Int, to: Int) -> List<Square> {
  List.filled_by(max(to - from, 0), i => if @is_vertical {
    (row, from + i)
  } else {
    (from + i, row)
  })
}

// A join of width 1, if the run is free and has material at both ends.
fn View.join(self, run: Run) -> Join? {
  with_ends = @squares(run.row, run.from - 1, run.to + 1)
  a = try @pieces.get(try with_ends.first())
  b = try @pieces.get(try with_ends.last())
  squares = Set.of(@squares(run.row, run.from, run.to))
  if @free.has_all(squares) {
    Join { a, b, is_vertical: @is_vertical, length: run.to - run.from, squares }
  } else {
    none
  }
}

// Wherever one run sticks out past its neighbor, it has to lie against material. So does the square
// at its end, or the wall would be split at that corner.
fn View.is_backed(self, run: Run, neighbor: Run) -> Bool {
  beside = @squares(neighbor.row, run.from - 1, neighbor.from)
    + @squares(neighbor.row, neighbor.to, run.to + 1)
  run.from <= neighbor.to and beside.all(square => @pieces.has(square))
}

// Every join that's a stack of `width` runs, starting with this one.
fn View.stacks(self, run: Run, width: Int, runs: [Run]) -> List<Join> {
  join = @join(run) else return []
  if width == 1 { return [join] }
  runs
    .filter(next => next.row == run.row + 1 and @is_backed(run, next) and @is_backed(next, run))
    .flat_map(next => @stacks(next, width - 1, runs))
    .filter(rest => rest.a == join.a and rest.b == join.b)
    .map(rest => Join {
      ..join,
      length: max(join.length, rest.length),
      squares: join.squares.union(rest.squares),
    })
}

// Tries a bridge of every length in every place.
fn View.possible_joins(self, job: Job) -> List<Join> {
  var runs = List<Run>()
  for (x, y) in @free {
    (row, from) = if @is_vertical { (x, y) } else { (y, x) }
    for length in 1..=job.max_bridge_length { runs.push(Run { row, from, to: from + length }) }
  }

  runs.retain(run => @join(run) is not none)
  runs.flat_map(run => @stacks(run, job.bridge_width, runs))
}

// A square is inside an outline if an odd number of its edges pass to the square's right.
fn squares_inside(outline: [Edge]) -> Set<Square> {
  Set.of(squares_in(Bounds.around(outline)).filter(((x, y)) => {
    outline.count(edge => edge.from.x > x and (edge.from.y > y) != (edge.to.y > y)) % 2 == 1
  }))
}

// No saving in length makes up for one more join against the chosen direction.
fn Join.cost(self, chosen: BridgeDirection) -> Int {
  if @is_against(chosen) { 1_000_000 + @length } else { @length }
}

// The pieces that joins can tie to the frame, and the least total cost that does it.
fn reach(joins: [Join], chosen: BridgeDirection = :any) -> (Set<Int>, Int) {
  var held = Set.of([0]), total = 0
  while joins.filter(join => held.has(join.a) != held.has(join.b)).min_by(join => join.cost(chosen))
      is some(next) {
    held.extend([next.a, next.b])
    total += next.cost(chosen)
  }

  (held, total)
}

test "a plan agrees with a search of every square" (seed: u64) { compare_with_model(seed) }

test "they agree where many islands share an opening, and hang from one another" (seed: u64) {
  var rng = random.new(seed)
  var open = Set.of(squares_in(Bounds { left: 1, bottom: 1, right: side - 1, top: side - 1 }))
  for _ in 0..12 { open = open.difference(random_patch(edit rng, 3)) }
  compare_openings(edit rng, open, max_width: 1)
}

test "they agree where another opening splits a wall at a corner" {
  compare_with_model(15483932293388579965)
}

test "they agree where a second bridge only fits beside a step in the first" {
  compare_with_model(7730256952472075186)
}

// The joins that are furthest from an island's first bridge. None is within a unit of it.
fn best_spaced(joins: [Join], island: [Square], first: Join) -> List<Join> {
  (extent, taken) = (box_around(island), box_around(first.squares.keys()))
  for parts in [2, 4, 8, 16] {
    near = taken.grown(extent.width().ceil_div(parts), extent.height().ceil_div(parts))
    apart = clear_of(joins, squares_in(near))
    if not apart.is_empty() { return apart }
  }

  clear_of(joins, squares_near(first))
}

fn squares_near(join: Join) -> List<Square> {
  join.squares.keys().flat_map(one => squares_in(box_around([one]).grown(1, 1)))
}

fn clear_of(joins: [Join], squares: [Square]) -> List<Join> {
  joins.filter(join => not squares.any(square => join.squares.has(square)))
}

fn box_around(squares: [Square]) -> Bounds {
  (xs, ys) = (squares.map(square => square.0).sorted(), squares.map(square => square.1).sorted())
  Bounds { left: xs[0], bottom: ys[0], right: xs[xs.size - 1] + 1, top: ys[ys.size - 1] + 1 }
}

fn Join.ties(self, piece: Int, anchors: Set<Int>) -> Bool {
  (@a == piece and anchors.has(@b)) or (@b == piece and anchors.has(@a))
}

fn join_of(placed: Placed) -> Join {
  (a, b) = placed.bridge.pieces
  is_vertical = placed.bridge.direction is :vertical
  Join {
    a,
    b,
    is_vertical,
    length: placed.bridge.length,
    squares: squares_inside(placed.bridge.outline),
  }
}

// The joins that could be an island's second bridge. It needn't go beside a neighbor's second
// bridge that already ties it to an anchor.
fn open_choices(plan: Plan, possible: [Join], piece: Int, anchors: Set<Int>) -> List<Join> {
  seconds = plan.bridges.filter(each => each.is_second and join_of(each).ties(piece, anchors))
  taken = seconds.filter(each => each.island != piece).flat_map(each => squares_near(join_of(each)))
  own = seconds.filter(each => each.island == piece).map(join_of)
  clear_of(possible.filter(join => join.ties(piece, anchors)), taken) + own
}

// The other bridges on an island that lead to the frame, by first bridges and one second bridge.
fn backups_of(bridges: [Placed], piece: Int) -> List<Join> {
  firsts = bridges.filter(each => each.island != piece and not each.is_second).map(join_of)
  bridges.filter(each => each.is_second).flat_map(second => {
    route = firsts + [join_of(second)]
    anchors = reach(route.filter(join => join.a != piece and join.b != piece)).0
    route.filter(join => join.ties(piece, anchors))
  })
}

fn area_of(chosen: Set<Int>, pieces: Map<Square, Int>) -> Int {
  pieces.values().count(piece => chosen.has(piece))
}

// Whichever bridge tears, little comes loose, or else the island that it holds has a warning.
fn check_tears(job: Job, plan: Plan, pieces: Map<Square, Int>) {
  placed = plan.bridges.map(join_of)
  for at, torn in plan.bridges {
    loose = reach(placed).0.difference(reach(placed[..at] + placed[at + 1..]).0)
    expect loose.is_empty()
      or area_of(loose, pieces) < job.large_island_area
      or plan.status(torn.island) is :no_second_bridge
  }
}

fn compare_with_model(seed: u64) {
  var rng = random.new(seed), open = Set<Square>()
  for _ in 0..10 { open.add_all(random_patch(edit rng, side - 2)) }
  for _ in 0..rng.below(12) { open = open.difference(random_patch(edit rng, 4)) }
  for _ in 0..rng.below(6) { open.add_all(random_patch(edit rng, 2)) }
  compare_openings(edit rng, open, max_width: 3)
}

fn compare_openings(edit rng: random.Rng, open: Set<Square>, max_width: Int) {
  var protected = Set<Square>()
  for _ in 0..rng.below(6) { protected.add_all(random_patch(edit rng, 5)) }
  job = Job {
    bridge_width: 1 + rng.below(max_width),
    max_bridge_length: 1 + rng.below(8),
    large_island_area: rng.below(10),
    open: region_of(open),
    protected: region_of(protected),
    opening_names: [],
  }

  pieces = number_pieces(open)
  free = open.difference(protected)
  possible =
    [false, true].flat_map(is_vertical => View { is_vertical, pieces, free }.possible_joins(job))
  for bridge_direction in BridgeDirection.all {
    compare_plan(Job { ..job, bridge_direction }, open, pieces, possible)
  }
}

fn compare_plan(job: Job, open: Set<Square>, pieces: Map<Square, Int>, possible: [Join]) {
  plan = Plan(job)
  placed = plan.bridges.map(join_of)
  chosen = job.bridge_direction
  (reachable, least_cost) = reach(possible, chosen)
  expect placed.all(join => possible.has(join))
  expect reach(placed).0 == reachable
  expect plan.bridges.filter(each => not each.is_second).sum(each => join_of(each).cost(chosen))
    == least_cost

  check_tears(job, plan, pieces)

  expect plan.islands.size == pieces.values().max()
  for piece in 1..=plan.islands.size {
    area = pieces.values().count(each => each == piece)
    expect plan.islands[piece - 1].area == Fraction(area)
    expect (plan.status(piece) is :unsupported) == not reachable.has(piece)

    first =
      plan.bridges.find_where(each => each.island == piece and not each.is_second) else continue
    survives_tear = reach(placed[..first] + placed[first + 1..]).0.has(piece)

    // These are the pieces that don't hang from this one.
    anchors =
      reach(plan.bridges.filter(each => each.island != piece and not each.is_second).map(join_of)).0
    is_large = area_of(reachable.difference(anchors), pieces) >= job.large_island_area
    squares = pieces.keys().filter(square => pieces.get(square) == piece)
    either_way = open_choices(plan, possible, piece, anchors)
    choices = best_spaced(either_way, squares, placed[first])
    matching =
      best_spaced(either_way.filter(join => not join.is_against(chosen)), squares, placed[first])
    backups = best_spaced(backups_of(plan.bridges, piece), squares, placed[first])
    expect (plan.status(piece) is :no_second_bridge) == (is_large and backups.is_empty())
    if plan.status(piece) is :no_second_bridge { expect choices.is_empty() }

    // Whichever bridge is its second support, no new one in the chosen direction could be further
    // from its first.
    if is_large and plan.status(piece) is :supported {
      expect survives_tear
      expect best_spaced(backups + matching, squares, placed[first]).any(join => backups.has(join))
    }

    second = plan.bridges.find_where(each => each.island == piece and each.is_second) else continue
    expect is_large and survives_tear
    best = if matching.is_empty() { choices } else { matching }
    expect best.has(placed[second]) and best.all(join => join.length >= placed[second].length)
    if placed[second].is_against(chosen) {
      expect best_spaced(backups_of(plan.bridges[..second], piece), squares, placed[first])
        .is_empty()
    }

    for (x, y) in placed[first].squares {
      around = squares_in(Bounds { left: x - 1, bottom: y - 1, right: x + 2, top: y + 2 })
      expect not around.any(square => placed[second].squares.has(square))
    }
  }

  added = Set.of(placed.flat_map(join => join.squares.keys()))
  still_open = region_of(open.difference(added))
  expect plan.areas.before == Fraction(open.size) and plan.areas.lost == Fraction(added.size)
  expect plan.revised.without(still_open).is_empty() and still_open.without(plan.revised).is_empty()
}
