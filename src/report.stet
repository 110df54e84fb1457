// Describes a plan for a person to read.
import printf
import ./bounds { Bounds }
import ./bridge { Placed }
import ./fraction { Fraction }
import ./geometry { Vertex }
import ./job { Job }
import ./plan { Plan, Status }
import ./stencil { frame }

pub fn write(job: Job, plan: Plan) -> Text {
  outlines = plan.revised.rings.map(ring => ring.map(edge => point(job, edge.from)).join(" "))
  islands = List.filled_by(plan.islands.size, i => island_line(job, plan, i))
  areas = [
    "before: {area(job, plan.areas.before)}",
    "after: {area(job, plan.areas.after)}",
    "lost: {area(job, plan.areas.lost)}",
  ]

  [
    section("Cutting outlines", outlines),
    section("Islands", islands),
    section("Bridges", plan.bridges.map(placed => bridge_line(job, placed))),
    section("Open area", areas),
  ].join("\n")
}

// A line for each island that needs the sign maker's attention.
pub fn warnings(job: Job, plan: Plan) -> List<Text> {
  var lines = List<Text>()
  for i, status in plan.statuses() {
    if status is not :supported { lines.push(island_line(job, plan, i)) }
  }

  lines
}

fn section(title: Str, lines: [Text]) -> Text {
  body: Text = if lines.is_empty() { "none" } else { lines.join("\n  ") }
  "{title}\n  {body}\n"
}

fn island_line(job: Job, plan: Plan, index: Int) -> Text {
  island = plan.islands[index]
  opening = printf.replace_control_chars(job.opening_around(island))
  status = describe(plan.status(index + 1))
  corner = point(job, island.lowest_corner())
  "island {index + 1} in {opening} at {corner}, area {area(job, island.area)}: {status}"
}

table describe(status: Status) -> Str {
  :supported        => "supported"
  :no_second_bridge => "supported, but a second bridge doesn't fit"
  :unsupported      => "UNSUPPORTED"
}

fn bridge_line(job: Job, placed: Placed) -> Text {
  bridge = placed.bridge
  other = bridge.other_end(placed.island)
  anchor: Text = if other == frame { "the frame" } else { "island {other}" }
  box = Bounds.around(bridge.outline)
  x = "{job.length_text(box.left)} to {job.length_text(box.right)}"
  y = "{job.length_text(box.bottom)} to {job.length_text(box.top)}"
  size = "length {job.length_text(bridge.length)}, x {x}, y {y}"
  role = if placed.is_second { " (second bridge)" } else { "" }
  "island {placed.island} to {anchor}{role}: {bridge.direction.name}, {size}"
}

fn point(job: Job, vertex: Vertex) -> Text {
  "({job.length_text(vertex.x, vertex.w)}, {job.length_text(vertex.y, vertex.w)})"
}

fn area(job: Job, units: Fraction) -> Text {
  value = units.over(job.scale().pow(2))
  if value.has_exact_decimal_text() { value.decimal_text() } else { "about {value.decimal_text()}" }
}
