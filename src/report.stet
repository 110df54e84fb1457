// Describes a plan for a person to read.
import printf
import ./bounds { Bounds }
import ./fraction { Fraction }
import ./geometry { Vertex }
import ./job { Job }
import ./plan { Placed, Plan }
import ./stencil { frame }

pub fn write(job: Job, plan: Plan) -> Text {
  outlines = plan.revised.rings.map(ring => ring.map(edge => point(edge.from)).join(" "))
  islands = List.filled_by(plan.stencil.islands.size, i => island_line(job, plan, i + 1))
  areas = [
    "before: {area(plan.areas.before)}",
    "after: {area(plan.areas.after)}",
    "lost: {area(plan.areas.lost)}",
  ]

  [
    section("Cutting outlines", outlines),
    section("Islands", islands),
    section("Bridges", plan.bridges.map(bridge_line)),
    section("Open area", areas),
  ].join("\n")
}

// A line for each island that needs the sign maker's attention.
pub fn warnings(job: Job, plan: Plan) -> List<Text> {
  plan.unsupported().map(piece => island_line(job, plan, piece))
}

fn section(title: Str, lines: [Text]) -> Text {
  body: Text = if lines.is_empty() { "none" } else { lines.join("\n  ") }
  "{title}\n  {body}\n"
}

fn island_line(job: Job, plan: Plan, piece: Int) -> Text {
  island = plan.stencil.island(piece)
  opening = printf.replace_control_chars(job.opening_around(island))
  status = if plan.supports[piece] is :unsupported { "UNSUPPORTED" } else { "supported" }
  "island {piece} in {opening} at {point(island.lowest_corner)}, area {area(island.area)}: {status}"
}

fn bridge_line(placed: Placed) -> Text {
  bridge = placed.bridge
  other = placed.other_piece()
  anchor: Text = if other == frame { "the frame" } else { "island {other}" }
  box = Bounds.around(bridge.outline)
  place = "x {box.left} to {box.right}, y {box.bottom} to {box.top}"
  "island {placed.island} to {anchor}: {bridge.direction.name}, length {bridge.length}, {place}"
}

fn point(vertex: Vertex) -> Text {
  "({Fraction(vertex.x, vertex.w).decimal_text()}, {Fraction(vertex.y, vertex.w).decimal_text()})"
}

fn area(value: Fraction) -> Text {
  if value.has_exact_decimal_text() { value.decimal_text() } else { "about {value.decimal_text()}" }
}
