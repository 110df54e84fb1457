// Draws a plan as SVG, whose y axis points down.
import markup
import ./bounds { Bounds }
import ./fraction { Fraction }
import ./geometry { Edge, Vertex }
import ./job { Job }
import ./plan { Plan }
import ./region { Ring }

// Just the paths to cut, as hairlines. Inner ones come first, before what they're in can move.
pub fn cutting_file(job: Job, plan: Plan) -> Text {
  view = view_of(job)
  var paths = List<Html>()
  for ring in plan.revised.rings.reversed() { paths.push("<path d='{path_data(ring)}'/>\n") }
  document(view, "<g fill='none' stroke='black' stroke-width='{hairline(view)}'>\n{paths}</g>\n")
}

// The finished stencil, with its bridges, protected details and unsupported islands in color.
pub fn preview(job: Job, plan: Plan) -> Text {
  view = view_of(job)
  layers: List<Html> = [
    "<rect x='{view.left}' y='{-view.top}' width='100%' height='100%' fill='#d9c7a3'/>\n",
    layer("unsupported", plan.unsupported_outlines(), "#d62828"),
    layer("open", plan.revised.rings, "#ffffff"),
    layer("bridges", plan.bridges.map(placed => placed.bridge.outline), "#1d5fbf"),
    layer("protected", job.protected.rings, "#2a9d5c", opacity: "0.4"),
  ]

  document(view, "{layers}")
}

// The openings, with a margin of frame around them.
fn view_of(job: Job) -> Bounds {
  edges = job.open.edges()
  drawn = if edges.is_empty() { Bounds.of(Vertex.at((0, 0))) } else { Bounds.around(edges) }
  margin = min(drawn.width(), drawn.height()) / 10 + 1
  drawn.grown(margin, margin)
}

fn document(view: Bounds, content: Html) -> Text {
  box = "{view.left} {-view.top} {view.width()} {view.height()}"
  page: Html = """
    <svg xmlns='http://www.w3.org/2000/svg' viewBox='{box}'>
    {content}</svg>

    """
  page.text()
}

fn layer(name: Str, rings: [Ring], color: Str, opacity: Str = "1") -> Html {
  paths = rings.map(ring => path_data(ring)).join(" ")
  "<path id='{name}' fill='{color}' opacity='{opacity}' d='{paths}'/>\n"
}

fn hairline(view: Bounds) -> Text {
  Fraction(max(view.width(), view.height()), 1000).decimal_text()
}

fn path_data(ring: [Edge]) -> Text {
  corners = ring.map(edge => {
    at = edge.from
    "{Fraction(at.x, at.w).decimal_text()},{Fraction(-at.y, at.w).decimal_text()}"
  })

  "M{corners.join(" L")} Z"
}
