// Describes a plan for a person to read.
import printf
import ./bounds { Bounds }
import ./fraction { Fraction }
import ./geometry { Vertex }
import ./job { Job }
import ./plan { Placed, Plan, Status }
import ./stencil { frame }

pub fn write(job: Job, plan: Plan) -> Text {
  outlines = plan.revised.rings.map(ring => ring.map(edge => point(edge.from)).join(" "))
  islands = List.filled_by(plan.islands.size, i => island_line(job, plan, i))
  areas = [
    "before: {area(plan.areas.before)}",
    "after: {area(plan.areas.after)}",
    "lost: {area(plan.areas.lost)}",
  ]

  [
    section("Cutting outlines", outlines),
    section("Islands", islands),
    section("Bridges", plan.bridges.map(bridge_line)),
    section("Open area", areas),
  ].join("\n")
}

// A line for each island that needs the sign maker's attention.
pub fn warnings(job: Job, plan: Plan) -> List<Text> {
  var lines = List<Text>()
  for i, status in plan.statuses() {
    if status is not :supported { lines.push(island_line(job, plan, i)) }
  }

  lines
}

fn section(title: Str, lines: [Text]) -> Text {
  body: Text = if lines.is_empty() { "none" } else { lines.join("\n  ") }
  "{title}\n  {body}\n"
}

fn island_line(job: Job, plan: Plan, index: Int) -> Text {
  island = plan.islands[index]
  opening = printf.replace_control_chars(job.opening_around(island))
  status = describe(plan.status(index + 1))
  corner = point(island.lowest_corner())
  "island {index + 1} in {opening} at {corner}, area {area(island.area)}: {status}"
}

table describe(status: Status) -> Str {
  :supported        => "supported"
  :no_second_bridge => "supported, but a second bridge doesn't fit"
  :unsupported      => "UNSUPPORTED"
}

fn bridge_line(placed: Placed) -> Text {
  bridge = placed.bridge
  other = bridge.other_end(placed.island)
  anchor: Text = if other == frame { "the frame" } else { "island {other}" }
  box = Bounds.around(bridge.outline)
  size = "length {bridge.length}, x {box.left} to {box.right}, y {box.bottom} to {box.top}"
  role = if placed.is_second { " (second bridge)" } else { "" }
  "island {placed.island} to {anchor}{role}: {bridge.direction.name}, {size}"
}

fn point(vertex: Vertex) -> Text {
  "({Fraction(vertex.x, vertex.w).decimal_text()}, {Fraction(vertex.y, vertex.w).decimal_text()})"
}

fn area(value: Fraction) -> Text {
  if value.has_exact_decimal_text() { value.decimal_text() } else { "about {value.decimal_text()}" }
}
