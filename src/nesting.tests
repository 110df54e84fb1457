// Compares the refusals of nested openings and holes with a slow model, on a small grid of squares.
import json
import random
import ./bounds { Bounds }
import ./job

type Square = (Int, Int)
type Drawn { outline: Bounds, holes: List<Bounds> }

fn Bounds.covers(self, square: Square) -> Bool {
  @left <= square.0 < @right and @bottom <= square.1 < @top
}

fn Drawn.cuts(self, square: Square) -> Bool {
  @outline.covers(square) and not @holes.any(hole => hole.covers(square))
}

fn Drawn.squares(self) -> List<Square> {
  Bounds { left, bottom, right, top } = @outline
  List
    .filled_by(right - left, x => List.filled_by(top - bottom, y => (left + x, bottom + y)))
    .flat_map(column => column.filter(square => @cuts(square)))
}

// A square keeps off the other's border if the other cuts the eight around it too.
fn Drawn.lies_inside(self, other: Drawn) -> Bool {
  steps = [-1, 0, 1]
  @squares().all(((x, y)) => steps.all(dx => steps.all(dy => other.cuts((x + dx, y + dy)))))
}

fn hole_refusal(shapes: [Drawn], field: Str) -> Text? {
  for i, shape in shapes {
    holes = shape.holes.map(outline => Drawn { outline, holes: [] })
    for inner, hole in holes {
      outer = holes.find_where(other => hole.lies_inside(other)) else continue
      advice = "list it as a shape of its own, or remove it"
      return "\"{field}[{i}].holes[{inner}]\": lies inside holes[{outer}]; {advice}"
    }
  }

  none
}

fn expected_answer(openings: [Drawn], details: [Drawn]) -> Text {
  if hole_refusal(openings, "openings") is some(message) { return message }
  if hole_refusal(details, "protected") is some(message) { return message }
  for inner, opening in openings {
    outer = openings.find_where(other => opening.lies_inside(other)) else continue
    advice = "list it in that shape's holes, or remove it"
    return "\"openings[{inner}]\": lies inside openings[{outer}]; {advice}"
  }

  "accepted"
}

fn polygon_text(edit rng: random.Rng, box: Bounds) -> Text {
  Bounds { left, bottom, right, top } = box
  var corners: List<List<Int>> = [[left, bottom], [right, bottom], [right, top], [left, top]]
  if rng.below(2) == 0 { corners.reverse() }
  json.encode(corners)
}

fn shapes_text(edit rng: random.Rng, shapes: [Drawn]) -> Text {
  shapes
    .map(shape => {
      holes = shape.holes.map(hole => polygon_text(edit rng, hole)).join(",")
      "\{\"outline\": {polygon_text(edit rng, shape.outline)}, \"holes\": [{holes}]}"
    })
    .join(",")
}

fn answer(edit rng: random.Rng, openings: [Drawn], details: [Drawn]) -> Text {
  (open, protected) = (shapes_text(edit rng, openings), shapes_text(edit rng, details))
  source = "\{\"bridge_width\": 1, \"openings\": [{open}], \"protected\": [{protected}]}"
  _ = job.parse(source) catch e { return e.message }
  "accepted"
}

fn box_within(edit rng: random.Rng, around: Bounds) -> Bounds {
  left = around.left + rng.below(around.width().ceil_div(2))
  bottom = around.bottom + rng.below(around.height().ceil_div(2))
  right = around.right - rng.below((around.right - left).ceil_div(2))
  Bounds { left, bottom, right, top: around.top - rng.below((around.top - bottom).ceil_div(2)) }
}

// Each is drawn within the sheet or an earlier outline, so they often nest or just fail to. Holes
// may overlap, open to the outside, or cut their shape in two.
fn random_shapes(edit rng: random.Rng) -> List<Drawn> {
  var openings = List<Drawn>()
  var places: List<Bounds> = [Bounds { left: 0, bottom: 0, right: 16, top: 16 }]
  for _ in 0..2 + rng.below(4) {
    outline = box_within(edit rng, places[rng.below(places.size)])
    holes = List.filled_by(rng.below(3), _ => {
      roomy = box_within(edit rng, outline)
      if rng.below(2) == 0 { roomy } else { box_within(edit rng, roomy) }
    })

    places.push(outline)
    opening = Drawn { outline, holes }
    if not opening.squares().is_empty() { openings.push(opening) }
  }

  rng.shuffle(edit openings)
  openings
}

test "a job is refused just if an opening or a hole is nested, and names the first" (seed: u64) {
  var rng = random.new(seed)
  for _ in 0..15 {
    (openings, details) = (random_shapes(edit rng), random_shapes(edit rng))
    expect answer(edit rng, openings, details) == expected_answer(openings, details)
  }
}
