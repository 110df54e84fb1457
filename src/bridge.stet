// Places the shortest bridge that a corridor has room for.
part proofs/bridge

import ./bounds { Bounds }
import ./corridor { Corridor, Direction, Section }
import ./geometry { Coordinate, Edge, Length, Line, Vertex }
import ./region { Ring }
import ./spans { Span }

pub data Bridge {
  direction: Direction,
  pieces: (Size, Size),  // The first is at its left or lower end.
  band: Span,  // Its sides are at these values of y if it's horizontal, and of x if it's vertical.
  length: Length,  // This is the longest line along it, rounded up.
  room: Int,  // This is how wide it could be at that length.
  outline: Ring,  // This is the material that it adds. Its ends follow the walls that it meets.
}

// A bridge, and the island that it was placed to hold.
pub data Placed { bridge: Bridge, island: Size, is_second: Bool = false }

// Lower is better. Of two bridges that are as short, the one with more room is further from a
// corner.
pub fn Bridge.rank(self) -> (Int, Int) { (@length, -@room) }

pub fn Bridge.other_end(self, piece: Size) -> Size {
  if @pieces.0 == piece { @pieces.1 } else { @pieces.0 }
}

// The corridor has room for a bridge between these sides, and no line along it is over this long.
pub spec fn fits(corridor: Corridor, band: Span, length: Int) -> Bool {
  corridor.covers(band) and every section in corridor.sections {
    not is_apart_in(section, section.left.line, section.right.line, length, band)
  }
}

// Two lines are furthest apart at the top or the bottom of what the section and the band share.
spec fn is_apart_in(section: Section, left: Line, right: Line, distance: Int, band: Span) -> Bool {
  opaque
  Section { bottom, top, .. } = section
  if band.high * bottom.w <= bottom.y or top.y <= band.low * top.w { return false }
  at_bottom = if band.low * bottom.w <= bottom.y {
    is_apart_at(left, right, distance, bottom.y, bottom.w)
  } else {
    is_apart_at(left, right, distance, band.low, 1)
  }

  at_top = if top.y <= band.high * top.w {
    is_apart_at(left, right, distance, top.y, top.w)
  } else {
    is_apart_at(left, right, distance, band.high, 1)
  }

  at_bottom or at_top
}

// At the height y / w, a rising line's x is (offset * w + dx * y) / (dy * w).
spec fn is_apart_at(left: Line, right: Line, distance: Int, y: Int, w: Int) -> Bool {
  (right.offset * w + right.dx * y) * left.dy - (left.offset * w + left.dx * y) * right.dy
    > distance * left.dy * right.dy * w
}

spec fn is_free(corridor: Corridor, band: Span, length: Int, blocked: [Span]) -> Bool {
  fits(corridor, band, length) and every span in blocked { not span.overlaps(band) }
}

// Of the shortest bridges that stay out of `blocked`, returns the one in the middle of the most
// room.
pub fn shortest(
  corridor: Corridor,
  width: Length,
  max_length: Length,
  blocked: [Span] = [],
) -> Bridge? {
  claim if result is some(bridge) { bridge.band.width() == width and bridge.length <= max_length }
  claim if result is some(bridge) { bridge.direction == corridor.direction }
  claim if result is some(bridge) {
    bridge.pieces == (corridor.left_piece, corridor.right_piece)
      and is_free(corridor, bridge.band, bridge.length, blocked)
  }

  // It finds a bridge if any fits, and no other is a unit shorter.
  claim every band: Span {
    if band.high - band.low == width and is_free(corridor, band, max_length, blocked) {
      result is not none
    }
  }

  claim every band: Span {
    if result is some(bridge) and bridge.length > 1 and band.high - band.low == width {
      not is_free(corridor, band, bridge.length - 1, blocked)
    }
  }

  var room = try find_room(corridor, width, max_length, blocked)
  var length = max_length, too_short = 0
  while length - too_short > 1 {
    invariant every band: Span {
      if room.includes(band) { is_free(corridor, band, length, blocked) }
    }

    // The search has ruled out every place at this length.
    invariant every band: Span {
      if too_short > 0 and band.high - band.low == width {
        not is_free(corridor, band, too_short, blocked)
      }
    }

    trial = (too_short + length) / 2
    if find_room(corridor, width, trial, blocked) is some(found) {
      room = found
      length = trial
    } else {
      too_short = trial
    }
  }

  band = room.middle(width)
  Bridge {
    direction: corridor.direction,
    pieces: (corridor.left_piece, corridor.right_piece),
    band,
    length,
    room: room.width(),
    outline: trace_outline(corridor, band),
  }
}

fn find_room(corridor: Corridor, width: Length, length: Int, blocked: [Span]) -> Span? {
  claim every band: Span {
    if result is some(room) and room.includes(band) { is_free(corridor, band, length, blocked) }
  }

  claim every band: Span {
    if band.high - band.low == width and is_free(corridor, band, length, blocked) {
      result is not none
    }
  }

  too_long = corridor.sections.filter_map(
    section => where_apart(section, section.left.line, section.right.line, length)
  )
  room = try spans.widest_clear(try corridor.span(), too_long + blocked)
  if room.width() >= width { room } else { none }
}

// The heights at which a line across the corridor would enter the box.
pub fn where_overlapping(corridor: Corridor, avoided: Bounds) -> List<Span> {
  box = if corridor.direction is :vertical { avoided.transposed() } else { avoided }
  y_axis = Line.through((0, 0), (0, 1))
  corridor.sections.filter_map(section => {
    ends_past_left = try where_apart(section, y_axis, section.right.line, box.left)
    starts_before_right = try where_apart(section, section.left.line, y_axis, -box.right)
    low = max(box.bottom, max(ends_past_left.low, starts_before_right.low))
    high = min(box.top, min(ends_past_left.high, starts_before_right.high))
    if low < high { Span { low, high } } else { none }
  })
}

// The heights in a section at which one rising line is more than `distance` to the right of
// another, widened to whole numbers.
fn where_apart(section: Section, left: Line, right: Line, distance: Int) -> Span? {
  claim every band: Span {
    is_apart_in(section, left, right, distance, band)
      == (result is some(span) and span.overlaps(band))
  } by {
    is_apart_where_solved(section, left, right, distance, band)
  }

  // At height y, the excess over `distance` is (base + slope * y) / (left.dy * right.dy).
  base: i128 = right.offset * left.dy - left.offset * right.dy - distance * left.dy * right.dy
  slope: i128 = right.turn(left)
  at_bottom = base * section.bottom.w + slope * section.bottom.y > 0
  at_top = base * section.top.w + slope * section.top.y > 0
  if not at_bottom and not at_top { return none }
  Span {
    low: if at_bottom { Bounds.of(section.bottom).bottom } else { Int((-base).floor_div(slope)) },
    high: if at_top { Bounds.of(section.top).top } else { -Int(base.floor_div(slope)) },
  }
}

// Goes up the right wall and down the left one, with level edges wherever those don't join.
fn trace_outline(corridor: Corridor, band: Span) -> Ring {
  up = clip_wall(corridor.sections.map(section => section.right), band)
  down = clip_wall(corridor.sections.map(section => section.left), band).reversed()
  ends = up + down.map(edge => edge.reversed())
  var outline = List<Edge>()
  for i, edge in ends {
    outline.push(edge)
    next = ends[(i + 1) % ends.size].from
    if next == edge.to { continue }
    line = level_line(Bounds.of(next).bottom)
    outline.push(Edge {
      from: edge.to,
      to: next,
      line: if edge.to.is_before(next) { line } else { line.reversed() },
    })
  }

  // Transposing reverses each edge, so their order has to be reversed too.
  if corridor.direction is :vertical { outline.reverse() }
  corridor.direction.orient(outline)
}

fn clip_wall(take wall: List<Edge>, band: Span) -> List<Edge> {
  wall.dedup()
  wall.filter_map(edge => {
    (low, high) = (at_height(edge.line, band.low), at_height(edge.line, band.high))
    from = if edge.from.is_below(low) { low } else { edge.from }
    to = if high.is_below(edge.to) { high } else { edge.to }
    if from.is_below(to) { Edge { ..edge, from, to } } else { none }
  })
}

fn level_line(y: Coordinate) -> Line { Line.through((0, y), (1, y)) }

fn at_height(wall: Line, y: Coordinate) -> Vertex {
  wall.crossing(level_line(y)) else panic("a section's walls aren't level")
}
