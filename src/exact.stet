// Describes a plan as JSON, with nothing rounded.
import json { Json }
import ./bridge { Placed }
import ./corridor { Direction }
import ./fraction { Fraction }
import ./geometry { Edge, Vertex }
import ./job { Job }
import ./plan { Plan, Status }

// A whole number is written as a number, and any other as a string, such as "7/3".
type Number = whole(Int) | fraction(Text)

Number is Json { tag = :untagged }

type Corner = (Number, Number)

data IslandEntry { number: Int, opening: Text, lowest_corner: Corner, area: Number, status: Status }

data BridgeEntry {
  island: Int,
  to: Int,
  is_second: Bool,
  direction: Direction,
  length: Int,
  outline: List<Corner>,
}

data OpenArea { before: Number, after: Number, lost: Number }

data Document is Json {
  outlines: List<List<Corner>>,
  islands: List<IslandEntry>,
  bridges: List<BridgeEntry>,
  open_area: OpenArea,
}

pub fn write(job: Job, plan: Plan) -> Text {
  areas = plan.areas
  document = Document {
    outlines: plan.revised.rings.map(ring => corners(ring)),
    islands: List.filled_by(plan.islands.size, i => island_entry(job, plan, i + 1)),
    bridges: plan.bridges.map(bridge_entry),
    open_area: OpenArea {
      before: number(areas.before),
      after: number(areas.after),
      lost: number(areas.lost),
    },
  }

  json.encode(document) + "\n"
}

fn island_entry(job: Job, plan: Plan, piece: Int) -> IslandEntry {
  island = plan.islands[piece - 1]
  IslandEntry {
    number: piece,
    opening: job.opening_around(island),
    lowest_corner: corner(island.lowest_corner()),
    area: number(island.area),
    status: plan.status(piece),
  }
}

fn bridge_entry(placed: Placed) -> BridgeEntry {
  BridgeEntry {
    island: placed.island,
    to: placed.bridge.other_end(placed.island),
    is_second: placed.is_second,
    direction: placed.bridge.direction,
    length: placed.bridge.length,
    outline: corners(placed.bridge.outline),
  }
}

fn corners(ring: [Edge]) -> List<Corner> { ring.map(edge => corner(edge.from)) }

fn corner(vertex: Vertex) -> Corner {
  (number(Fraction(vertex.x, vertex.w)), number(Fraction(vertex.y, vertex.w)))
}

fn number(value: Fraction) -> Number {
  if value.to_int() is some(whole) { :whole(whole) } else { :fraction(value.exact_text()) }
}
