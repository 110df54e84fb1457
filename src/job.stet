// Reads what the sign maker asks for.
import json { Json }
import ./geometry { Length, Point }
import ./nesting { Layers, Nested }
import ./page { Page }
import ./region { Region }
import ./stencil { Island }
import ./fraction { Fraction }

// Unless the job says otherwise, a load is large from a square of this many bridge widths.
const large_island_widths = 10

pub fn usual_large_area(bridge_width: Length) -> Int { (large_island_widths * bridge_width).pow(2) }

// No bridge could be longer.
pub const any_length = 2 * geometry.max_coordinate

type Polygon = List<Point> where it.size >= 3, "needs at least three corners"
type Area = Int where it >= 0

pub type BridgeDirection = vertical | horizontal | any

data Shape is Json { name: Text?, outline: Polygon, holes: List<Polygon> = [] }

data JobFile is Json {
  bridge_width: Length,
  max_bridge_length: Length = any_length,
  large_island_area: Area?,
  bridge_direction: BridgeDirection = :any,
  openings: List<Shape>,
  protected: List<Shape> = [],
}

pub data Job {
  bridge_width: Length,
  max_bridge_length: Length,
  large_island_area: Int,
  bridge_direction: BridgeDirection = :any,
  open: Region,
  protected: Region,
  opening_names: List<Text>,  // They're indexed by the `shape` of an edge of `open`.
  page: Page? = none,         // Only artwork has one.
}

pub fn Job.opening_around(self, island: Island) -> Str {
  @opening_names[island.outline[0].shape else panic("every edge of a job's openings has a shape")]
}

// How many of the plan's units make one of those that people are shown.
pub fn Job.scale(self) -> Int {
  if @page is none { 1 } else { page.units_per_mm }
}

pub fn Job.length_text(self, numerator: i128, denominator: i128 = 1) -> Text {
  Fraction(numerator, denominator * @scale()).decimal_text()
}

pub data InvalidJob { message: Text }

pub fn parse(source: [u8]) -> Job {
  file = json.decode_strict<JobFile>(source) catch e { fail InvalidJob { message: "{e}" } }
  cuts = fill_shapes(file.openings, "openings")
  details = fill_shapes(file.protected, "protected")
  refuse_nested_holes(cuts, "openings")
  refuse_nested_holes(details, "protected")
  openings = Layers(cuts.map(filled => filled.region))
  refuse_nested(openings)
  Job {
    bridge_width: file.bridge_width,
    max_bridge_length: file.max_bridge_length,
    large_island_area: file.large_island_area else usual_large_area(file.bridge_width),
    bridge_direction: file.bridge_direction,
    open: openings.union(),
    protected: Region.union(details.map(filled => filled.region)),
    opening_names: List.filled_by(
      file.openings.size,
      i => file.openings[i].name else "openings[{i}]",
    ),
  }
}

// Such an opening would cut nothing more, and may be the middle of a letter that was meant to stay.
fn refuse_nested(openings: Layers) {
  Nested { inner, outer } = openings.first_nested() else return
  advice = "list it in that shape's holes, or remove it"
  fail InvalidJob { message: "\"openings[{inner}]\": lies inside openings[{outer}]; {advice}" }
}

// Such a hole would leave nothing more, and may be a shape that was meant to stand in the other.
fn refuse_nested_holes(shapes: [Filled], field: Str) {
  for i, shape in shapes {
    Nested { inner, outer } = shape.nested_hole else continue
    advice = "list it as a shape of its own, or remove it"
    fail InvalidJob {
      message: "\"{field}[{i}].holes[{inner}]\": lies inside holes[{outer}]; {advice}",
    }
  }
}

type Filled { region: Region, nested_hole: Nested? }

fn fill_shapes(shapes: [Shape], field: Str) -> List<Filled> {
  List.filled_by(shapes.size, i => fill_shape(shapes[i], i, "{field}[{i}]"))
}

fn fill_shape(shape: Shape, number: Int, path: Str) -> Filled {
  // No letter or detail is dropped without a word.
  claim if succeeds { not result.region.is_empty() }

  outline = fill_polygon(shape.outline, number, "{path}.outline")
  layers = Layers(
    List.filled_by(shape.holes.size, i => fill_polygon(shape.holes[i], number, "{path}.holes[{i}]"))
  )
  holes = layers.union()

  // A hole that's listed under the wrong shape would otherwise be cut away with no warning.
  if not holes.is_empty() and not holes.without(outline).is_empty() {
    fail InvalidJob { message: "\"{path}.holes\": must lie within the outline" }
  }

  filled = outline.without(holes)
  if filled.is_empty() {
    fail InvalidJob { message: "\"{path}.holes\": leave nothing of the outline" }
  }

  Filled { region: filled, nested_hole: layers.first_nested() }
}

// A polygon with no area is refused, since as a detail it would protect nothing.
fn fill_polygon(corners: Polygon, number: Int, path: Str) -> Region {
  filled = Region.of_polygon(corners, number)
  if filled.is_empty() { fail InvalidJob { message: "\"{path}\": encloses no area" } }
  filled
}
