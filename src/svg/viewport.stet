// Reads the page's size, and where the drawing's coordinates fall on it.
import vectors { vec2 }
import ../page { Dimension, Page }
import ./fault { Fault }
import ./numbers { Measure }
import ./transform { Transform, Vector }
import ./xml { Element }

const units_per_pixel = 25.4 * F64(page.units_per_mm) / numbers.pixels_per_inch

pub data Viewport {
  page: Page,
  to_page: Transform,  // It gives hundredths of a mm, with y down.
  size: Vector,        // Percentages are shares of this, in the drawing's coordinates.
}

pub fn Viewport.new(root: Element) -> Viewport {
  pixels = vec2(pixels_of(root, "width"), pixels_of(root, "height"))
  units = pixels * units_per_pixel
  sheet = Page { width: dimension_of(units.x, "width"), height: dimension_of(units.y, "height") }
  view_box = root.attributes.get("viewBox") else return Viewport {
    page: sheet,
    to_page: transform.scale(units_per_pixel, units_per_pixel),
    size: pixels,
  }

  (corner, size) = read_box(view_box)
    else fail fault.broken("viewBox", "four numbers, with a width and a height above 0")
  fitted = fit(size, units, root.attributes.get("preserveAspectRatio") else "xMidYMid")
    else fail fault.broken("preserveAspectRatio", "one such as xMidYMid meet, or none")
  Viewport { page: sheet, to_page: fitted.after(transform.translate(-corner.x, -corner.y)), size }
}

fn pixels_of(root: Element, name: Str) -> F64 {
  if root.attributes.get(name) is some(text)
      and Measure.read(text) is some(measure)
      and measure.unit != "pc"
      and measure.pixels() is some(pixels) {
    return pixels
  }

  fail Fault("the page's {name} is unknown", "give it in mm, cm, in, pt or px")
}

fn dimension_of(units: F64, name: Str) -> Dimension {
  if page.nearest_unit(units) is some(whole) and Dimension.of(whole) is some(size) { return size }
  fail Fault("the page's {name} is out of range", "make it from 0.01 mm to 100 m")
}

// Its top left corner and its size.
fn read_box(text: Str) -> (Vector, Vector)? {
  [x, y, width, height] = try numbers.list(text) else return none
  if width > 0.0 and height > 0.0 { (vec2(x, y), vec2(width, height)) } else { none }
}

fn fit(size: Vector, room: Vector, aspect_rule: Str) -> Transform? {
  (alignment, mode) = match aspect_rule.trim().trim_prefix("defer ").words().list() {
    [first] => (first, "meet")
    [first, second] => (first, second)
    else => return none
  }

  factors = room.over(size)
  factor = match mode {
    "meet" => min(factors.x, factors.y)
    "slice" => max(factors.x, factors.y)
    else => return none
  }

  if alignment == "none" { return transform.scale(factors.x, factors.y) }
  (across, down) = (try alignment.strip_prefix("x")).cut('Y')
  margin = (room - size * factor).times(vec2(try share_before(across), try share_before(try down)))
  transform.translate(margin.x, margin.y).after(transform.scale(factor, factor))
}

// How much of the spare room comes before the drawing.
table share_before(alignment: Str) -> F64? {
  "Min" => 0.0
  "Mid" => 0.5
  "Max" => 1.0
  else  => none
}
