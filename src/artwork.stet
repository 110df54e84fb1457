// Makes a job from SVG artwork, in hundredths of a mm.
import printf
import ./geometry { Length }
import ./job { BridgeDirection, InvalidJob, Job }
import ./nesting { Layers, Nested }
import ./page { Page, units_per_mm }
import ./region { Region }
import ./rounding { Joined }
import ./specks
import ./svg/encoding
import ./svg/picture { Picture, Shape }
import ./svg/xml

// The options as they were typed. Sizes are in mm or mm².
pub data Settings {
  bridge_width: Text? = none,
  max_bridge_length: Text? = none,
  large_island_area: Text? = none,
  bridge_direction: BridgeDirection? = none,
}

pub fn Settings.first_given(self) -> Text? {
  if @bridge_width is not none { return "--bridge-width" }
  if @max_bridge_length is not none { return "--max-bridge-length" }
  if @large_island_area is not none { return "--large-island-area" }
  if @bridge_direction is not none { return "--bridge-direction" }
  none
}

pub fn parse(source: [u8], settings: Settings) -> Job {
  bridge_width = read_length("--bridge-width", settings.bridge_width) else fail InvalidJob {
    message: "--bridge-width: artwork needs this; give it in mm, such as 2.5",
  }

  max_bridge_length =
    read_length("--max-bridge-length", settings.max_bridge_length) else job.any_length
  large_island_area = read_area(settings.large_island_area) else job.usual_large_area(bridge_width)

  Picture { page: sheet, shapes } = read_picture(source)
  joined = Joined(shapes, sheet)
  var black = List<Region>(), red = List<Region>(), opening_names = List<Text>()
  for position, shape in shapes {
    match shape.ink {
      :black => {
        opening = with_area(shape, joined.fill(position, number: opening_names.size))
        refuse_off_page(shape, opening, sheet)
        black.push(opening)
        opening_names.push(shape.name)
      }
      :red => red.push(with_area(shape, rounding.fill_plainly(shape, red.size, sheet)))
    }
  }

  // This lets go of the shapes, before the step that needs the most memory.
  drawn = joined.into_linework()
  openings = Layers(black)
  refuse_nested(openings, opening_names)
  Job {
    bridge_width,
    max_bridge_length,
    large_island_area,
    bridge_direction: settings.bridge_direction else :any,
    open: specks.cut_away(openings.union(), drawn, sheet),
    protected: Region.union(red),
    opening_names,
    page: sheet,
  }
}

fn read_length(option: Str, given: Text?) -> Length? {
  if hundredths(try given) is some(units) and Length.of(units) is some(length) { return length }
  longest = job.any_length / units_per_mm
  fail InvalidJob { message: "{option}: give 0.01 to {longest} mm, with two decimals at most" }
}

fn read_area(given: Text?) -> Int? {
  // A hundredth of a mm² is a strip that's 1 mm long and one unit wide.
  if hundredths(try given) is some(strips) and strips.checked_mul(units_per_mm) is some(area) {
    return area
  }

  fail InvalidJob { message: "--large-island-area: give an area in mm², with two decimals at most" }
}

fn hundredths(text: Str) -> Int? {
  (whole, rest) = text.cut('.')
  places = rest else ""
  if places.size > 2 { return none }
  digits = try Int.of(try "{whole}{places}".parse_digits(10))
  digits.checked_mul(Int(10).pow(2 - places.size))
}

fn read_picture(source: [u8]) -> Picture {
  text = encoding.decode(source)
    else fail InvalidJob { message: "the XML isn't in UTF-8; save the artwork as plain SVG" }
  document = xml.parse(text) catch e {
    fail InvalidJob {
      message: "the XML is broken at line {e.line}, column {e.column}: {e.message}; mend it, or save the artwork as plain SVG",
    }
  }

  Picture(document) catch e { fail refusal(e.name, e.fault.text) }
}

fn with_area(shape: Shape, take filled: Region) -> Region {
  // No letter or detail is dropped without a word.
  claim if succeeds { not result.is_empty() }

  if filled.is_empty() {
    fail refusal(shape.name, "encloses no area; give it some, or remove it")
  }

  filled
}

// The plan takes all that's around the openings for one frame, which it isn't if they cut the
// sheet's edge.
fn refuse_off_page(shape: Shape, opening: Region, sheet: Page) {
  if not opening.rings.all(ring => ring.all(edge => sheet.surrounds(edge.from))) {
    fail refusal(shape.name, "touches or crosses the page's edge; move it in, or enlarge the page")
  }
}

fn refuse_nested(openings: Layers, names: [Text]) {
  Nested { inner, outer } = openings.first_nested() else return
  fail refusal(names[inner], "lies inside {names[outer]}; combine them into one path, or remove it")
}

fn refusal(name: Str, reason: Str) -> InvalidJob {
  InvalidJob { message: printf.replace_control_chars("\"{name}\": {reason}") }
}
