// Draws a plan as SVG, whose y axis points down.
import markup
import ./bounds { Bounds }
import ./fraction { Fraction }
import ./geometry { Edge, Vertex }
import ./job { Job }
import ./plan { Plan }
import ./region { Ring }

// Just the paths to cut, as hairlines. Inner ones come first, before what they're in can move.
pub fn cutting_file(job: Job, plan: Plan) -> Text {
  view = view_of(job)
  var paths = List<Html>()
  for ring in plan.revised.rings.reversed() { paths.push("<path d='{path_data(job, ring)}'/>\n") }
  document(
    job,
    view,
    "<g fill='none' stroke='black' stroke-width='{hairline(job, view)}'>\n{paths}</g>\n",
  )
}

// The finished stencil, with its bridges, protected details and unsupported islands in color.
pub fn preview(job: Job, plan: Plan) -> Text {
  view = view_of(job)
  (left, top) = top_left(job, view)
  layers: List<Html> = [
    "<rect x='{left}' y='{top}' width='100%' height='100%' fill='#d9c7a3'/>\n",
    layer(job, "unsupported", plan.unsupported_outlines(), "#d62828"),
    layer(job, "open", plan.revised.rings, "#ffffff"),
    layer(job, "bridges", plan.bridges.map(placed => placed.bridge.outline), "#1d5fbf"),
    layer(job, "protected", job.protected.rings, "#2a9d5c", opacity: "0.4"),
  ]

  document(job, view, "{layers}")
}

// The page, or else the openings with a margin of frame around them.
fn view_of(job: Job) -> Bounds {
  if job.page is some(page) {
    return Bounds { left: 0, bottom: 0, right: page.width, top: page.height }
  }

  edges = job.open.edges()
  drawn = if edges.is_empty() { Bounds.of(Vertex.at((0, 0))) } else { Bounds.around(edges) }
  margin = min(drawn.width(), drawn.height()) / 10 + 1
  drawn.grown(margin, margin)
}

// The height in the plan at which the drawing's y is 0.
fn origin_height(job: Job) -> Int { job.page?.height else 0 }

fn top_left(job: Job, view: Bounds) -> (Text, Text) {
  (job.length_text(view.left), job.length_text(origin_height(job) - view.top))
}

fn document(job: Job, view: Bounds, content: Html) -> Text {
  (left, top) = top_left(job, view)
  (width, height) = (job.length_text(view.width()), job.length_text(view.height()))
  box = "{left} {top} {width} {height}"
  page: Html = if job.page is none {
    """
      <svg xmlns='http://www.w3.org/2000/svg' viewBox='{box}'>
      {content}</svg>

      """
  } else {
    """
      <svg xmlns='http://www.w3.org/2000/svg' width='{width}mm' height='{height}mm' viewBox='{box}'>
      {content}</svg>

      """
  }

  page.text()
}

fn layer(job: Job, name: Str, rings: [Ring], color: Str, opacity: Str = "1") -> Html {
  paths = rings.map(ring => path_data(job, ring)).join(" ")
  "<path id='{name}' fill='{color}' opacity='{opacity}' d='{paths}'/>\n"
}

fn hairline(job: Job, view: Bounds) -> Text {
  if job.page is not none { return job.length_text(1) }
  Fraction(max(view.width(), view.height()), 1000).decimal_text()
}

fn path_data(job: Job, ring: [Edge]) -> Text {
  corners = ring.map(edge => {
    at = edge.from
    down = i128(origin_height(job)) * at.w - at.y
    "{job.length_text(at.x, at.w)},{job.length_text(down, at.w)}"
  })

  "M{corners.join(" L")} Z"
}
