// Draws the outline of a path or a basic shape.
import vectors { vec2 }
import ./fault
import ./numbers { Measure }
import ./path
import ./pen { Arc, Pen }
import ./transform { Vector }
import ./xml { Element }

// These are named as their elements are.
pub type Figure = path | rect | circle | ellipse | polygon | polyline

// Percentages are shares of `view`.
pub fn draw(figure: Figure, element: Element, view: Vector, edit pen: Pen) {
  match figure {
    :path => path.draw(element.attributes.get("d") else "", edit pen)
    :polygon | :polyline => draw_points(element.attributes.get("points") else "", edit pen)
    :rect => {
      size = extents(element, "width", "height", view)
      draw_box(position(element, "x", "y", view), size, corner_radii(element, size, view), edit pen)
    }
    :circle => {
      radius = extent(element, "r", view.x.hypot(view.y) / F64(2).sqrt()) else 0.0
      draw_ellipse(position(element, "cx", "cy", view), vec2(radius, radius), edit pen)
    }
    :ellipse => {
      draw_ellipse(
        position(element, "cx", "cy", view),
        extents(element, "rx", "ry", view),
        edit pen,
      )
    }
  }
}

fn draw_points(text: Str, edit pen: Pen) {
  mistake = fault.broken("points", "pairs of numbers")
  for i, pair in (numbers.list(text) else fail mistake).chunks(2) {
    [x, y] = pair else fail mistake
    if i == 0 { pen.move_to(vec2(x, y)) } else { pen.line_to(vec2(x, y)) }
  }
}

fn draw_ellipse(center: Vector, radii: Vector, edit pen: Pen) {
  draw_box(center - radii, radii * 2.0, radii, edit pen)
}

fn draw_box(corner: Vector, size: Vector, radii: Vector, edit pen: Pen) {
  pen.move_to(corner + vec2(size.x - radii.x, 0.0))
  pen.arc(Arc { radii, chord: radii })
  pen.line_to(corner + vec2(size.x, size.y - radii.y))
  pen.arc(Arc { radii, chord: vec2(-radii.x, radii.y) })
  pen.line_to(corner + vec2(radii.x, size.y))
  pen.arc(Arc { radii, chord: vec2(-radii.x, -radii.y) })
  pen.line_to(corner + vec2(0.0, radii.y))
  pen.arc(Arc { radii, chord: vec2(radii.x, -radii.y) })
}

// Either radius stands in for the other, and each is then cut down to half its side.
fn corner_radii(rect: Element, size: Vector, view: Vector) -> Vector {
  (rx, ry) = (extent(rect, "rx", view.x), extent(rect, "ry", view.y))
  vec2(min(rx else ry else 0.0, size.x / 2.0), min(ry else rx else 0.0, size.y / 2.0))
}

fn position(element: Element, x: Str, y: Str, view: Vector) -> Vector {
  vec2(length(element, x, view.x) else 0.0, length(element, y, view.y) else 0.0)
}

fn extents(element: Element, x: Str, y: Str, view: Vector) -> Vector {
  vec2(extent(element, x, view.x) else 0.0, extent(element, y, view.y) else 0.0)
}

fn extent(element: Element, name: Str, whole: F64) -> F64? {
  value = try length(element, name, whole)
  if value < 0.0 { fail fault.broken(name, "a length that isn't negative") }
  value
}

// This is none if the attribute is left out.
fn length(element: Element, name: Str, whole: F64) -> F64? {
  if Measure.read(try element.attributes.get(name)) is some(measure) {
    if measure.unit == "%" { return measure.amount / 100.0 * whole }
    if measure.pixels() is some(pixels) { return pixels }
  }

  fail fault.broken(name, "a number, bare or in mm, cm, in, pt, pc, px or %")
}
