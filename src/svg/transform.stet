// Affine transforms, and SVG's lists of them.
import scan
import vectors { Vec2, vec2 }
import ./numbers

pub type Vector = Vec2<F64>

// It takes (x, y) to across * x + down * y + origin.
type Matrix { across: Vector, down: Vector, origin: Vector }

fn Matrix.stretch(self, step: Vector) -> Vector { @across * step.x + @down * step.y }
fn Matrix.apply(self, point: Vector) -> Vector { @stretch(point) + @origin }

fn Matrix.after(self, inner: Matrix) -> Matrix {
  Matrix {
    across: @stretch(inner.across),
    down: @stretch(inner.down),
    origin: @apply(inner.origin),
  }
}

// `unsigned` is the same product with no minus signs, so that nothing in it cancels. It tells how
// large the terms of a result were, and so how far off that may be.
pub type Transform { matrix: Matrix, unsigned: Matrix }

// A float of this size is good to about a ten-thousandth.
const max_term = 1e12

// The arguments are those of SVG's matrix().
pub fn Transform.new(a: F64, b: F64, c: F64, d: F64, e: F64, f: F64) -> Transform {
  (across, down, origin) = (vec2(a, b), vec2(c, d), vec2(e, f))
  Transform {
    matrix: Matrix { across, down, origin },
    unsigned: Matrix {
      across: across.map(F64.abs),
      down: down.map(F64.abs),
      origin: origin.map(F64.abs),
    },
  }
}

pub fn translate(x: F64, y: F64) -> Transform { Transform(1.0, 0.0, 0.0, 1.0, x, y) }
pub fn scale(x: F64, y: F64) -> Transform { Transform(x, 0.0, 0.0, y, 0.0, 0.0) }

fn rotate(degrees: F64) -> Transform {
  (sin, cos) = (radians(degrees).sin(), radians(degrees).cos())
  Transform(cos, sin, -sin, cos, 0.0, 0.0)
}

pub fn radians(degrees: F64) -> F64 {
  degrees.abs().floor_mod(360.0).copysign(degrees).to_radians()
}

pub fn Transform.after(self, inner: Transform) -> Transform {
  Transform { matrix: @matrix.after(inner.matrix), unsigned: @unsigned.after(inner.unsigned) }
}

pub fn Transform.moves_anything(self) -> Bool { @matrix != scale(1.0, 1.0).matrix }

// What becomes of the step between two points.
pub fn Transform.stretch(self, step: Vector) -> Vector { @matrix.stretch(step) }

// This is none if the numbers are too large for the answer to be trusted.
pub fn Transform.apply(self, point: Vector) -> Vector? {
  terms = @unsigned.apply(point.map(F64.abs))
  if terms.x <= max_term and terms.y <= max_term { @matrix.apply(point) } else { none }
}

pub fn parse(text: Str) -> Transform? {
  var input = scan.new(text.trim()), whole = scale(1.0, 1.0)
  if input.rest == "none" { return whole }
  while not input.is_at_end() {
    if input.offset() > 0 { _ = numbers.eat_separator(edit input) }
    (name, arguments) = input.eat_until(')').cut('(')
    if not input.eat(")") { return none }
    whole = whole.after(try named(name.trim_end(), try numbers.list(try arguments)))
  }

  whole
}

fn named(name: Str, arguments: [F64]) -> Transform? {
  match (name, arguments) {
    ("matrix", [a, b, c, d, e, f]) => Transform(a, b, c, d, e, f)
    ("translate", [x]) => translate(x, 0.0)
    ("translate", [x, y]) => translate(x, y)
    ("scale", [factor]) => scale(factor, factor)
    ("scale", [x, y]) => scale(x, y)
    ("rotate", [degrees]) => rotate(degrees)
    ("rotate", [degrees, x, y]) => translate(x, y).after(rotate(degrees)).after(translate(-x, -y))
    ("skewX", [degrees]) => Transform(1.0, 0.0, radians(degrees).tan(), 1.0, 0.0, 0.0)
    ("skewY", [degrees]) => Transform(1.0, radians(degrees).tan(), 0.0, 1.0, 0.0, 0.0)
    else => none
  }
}
