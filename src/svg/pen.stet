// Draws lines and curves as outlines. It's given a shape's own coordinates, and works out how many
// stretches a curve needs on the page, in hundredths of a mm, so that any scale is as accurate.
import math { pi, tau }
import vectors { vec2 }
import ../geometry
import ../tolerance
import ./stretch { Outline, Oval, Stretch, is_straight }
import ./transform { Transform, Vector }

// A curve that gets this far is out of range on any page, so there's no use in following it.
const max_reach = 3.0 * F64(geometry.max_coordinate)

pub data TooFar {}

pub type Pen {
  to_page: Transform,
  pub readonly here: Vector = vec2(0.0, 0.0),
  start: Vector = vec2(0.0, 0.0),  // This is where the last move went.
  drawn: List<Outline> = [],       // Each move starts one.
}

// It has to be moved before it draws.
pub fn Pen.new(to_page: Transform) -> Pen { Pen { to_page } }

// This leaves out stray points and lines, to which rounding might give some area.
pub fn Pen.outlines(self) -> List<Outline> {
  @drawn.filter(outline => not is_straight(outline.flat_map(each => each.points())))
}

pub fn Pen.move_to(edit self, point: Vector) {
  corner = @place(point)
  @drawn.push([Stretch { from: corner, to: corner }])
  @start = point
  @here = point
}

pub fn Pen.line_to(edit self, point: Vector) { @stretch_to(point, none, none) }

// An outline's first stretch is the line that closes it.
fn Pen.stretch_to(edit self, point: Vector, thirds: (Vector, Vector)?, oval: Oval?) {
  corner = @place(point)
  edit outline = @drawn[@drawn.size - 1]
  from = replace(edit outline[0].from, corner)
  outline.push(Stretch { from, to: corner, thirds, oval })
  @here = point
}

pub fn Pen.close(edit self) { @move_to(@start) }

fn Pen.place(self, point: Vector) -> Vector { @to_page.apply(point) else fail TooFar {} }

// Follows a curve from t = 0 to t = 1, with a corner at each of the turns between. Over a step of
// h, a chord strays by at most h² / 8 times the longest second derivative on the page. `bend`
// bounds that, and has to be largest at one end of any stretch.
fn Pen.follow(
  edit self,
  oval: Oval?,
  turns: [F64],
  bend: fn(F64) -> F64,
  curve: fn(F64) -> Vector,
) {
  var from = 0.0
  for to in turns.filter(t => 0.0 < t < 1.0).sorted_by(t => t) + [1.0] {
    needed = (to - from) * (max(bend(from), bend(to)) / (8.0 * tolerance.bulge)).sqrt()
    steps = max(1, needed.ceil().to_int() else fail TooFar {})
    third = (to - from) / F64(steps) / 3.0
    for step in 1..=steps {
      t = to - (to - from) * F64(steps - step) / F64(steps)
      thirds = (@place(curve(t - 2.0 * third)), @place(curve(t - third)))
      @stretch_to(curve(t), if needed > 0.0 { thirds } else { none }, oval)
      if @place(@here).length() > max_reach { fail TooFar {} }
    }

    from = to
  }
}

pub fn Pen.quadratic_to(edit self, control: Vector, end: Vector) {
  @cubic_to(@here.mix(control, 2.0 / 3.0), end.mix(control, 2.0 / 3.0), end)
}

pub fn Pen.cubic_to(edit self, first: Vector, second: Vector, end: Vector) {
  start = @here
  (p, q, r, s) = (@place(start), @place(first), @place(second), @place(end))

  // On the page, the derivative is 3 (a t² + 2 b t + c).
  (a, b, c) = (s - p + (q - r) * 3.0, (r - q) - (q - p), q - p)
  turns = roots(a.x, b.x, c.x) + roots(a.y, b.y, c.y)
  is_line = is_straight([p, q, r, s])
  @follow(
    none,
    turns,
    t => if is_line { 0.0 } else { 6.0 * (a * t + b).length() },
    t => {
      u = 1.0 - t
      start * (u * u * u)
        + first * (3.0 * u * u * t)
        + second * (3.0 * u * t * t)
        + end * (t * t * t)
    },
  )
}

// Solves a t² + 2 b t + c = 0. If a is 0, one answer is still right, and the other isn't finite.
fn roots(a: F64, b: F64, c: F64) -> List<F64> {
  discriminant = b * b - a * c
  if discriminant < 0.0 { return [] }
  larger = -(b + discriminant.sqrt().copysign(b))
  [larger / a, c / larger]
}

// Part of an ellipse, as in SVG's path data. `chord` leads from its start to its end.
pub data Arc {
  radii: Vector,
  degrees: F64 = 0.0,
  is_large: Bool = false,
  is_clockwise: Bool = true,
  chord: Vector,
}

// Points are measured from the arc's start, since a nearly straight arc has a very distant center.
pub fn Pen.arc(edit self, arc: Arc) {
  start = @here
  if arc.chord == vec2(0.0, 0.0) { return }
  if arc.radii.x == 0.0 or arc.radii.y == 0.0 { return @line_to(start + arc.chord) }
  Swing { spoke, tangent, angle } = arc.swing(start)
  (u, v) = (@to_page.stretch(spoke), @to_page.stretch(tangent))
  widest_radius = ((u.x + v.y).hypot(u.y - v.x) + (u.x - v.y).hypot(u.y + v.x)) / 2.0
  (x_turn, y_turn) = (v.x.atan2(u.x).floor_mod(pi), v.y.atan2(u.y).floor_mod(pi))
  turns = [x_turn, x_turn + pi, y_turn, y_turn + pi].map(turn => turn / angle)
  (center, reach) = (@place(start) - u, vec2(u.x.hypot(v.x), u.y.hypot(v.y)))
  @follow(
    [center - reach, center + reach],
    turns,
    _ => widest_radius * angle * angle,
    t => {
      start + tangent * (t * angle).sin() - spoke * (2.0 * (t * angle / 2.0).sin().powi(2))
    },
  )

  @here = start + arc.chord
}

// At each angle a up to this one, an arc is at its center + spoke * cos a + tangent * sin a.
type Swing { spoke: Vector, tangent: Vector, angle: F64 }

// This works where the ellipse is a circle of radius 1.
fn Arc.swing(self, start: Vector) -> Swing {
  tilt = transform.radians(@degrees)
  radii = @radii.map(F64.abs)
  half_chord = turned(@chord * 0.5, -tilt).over(radii)
  reach = half_chord.x.hypot(half_chord.y)
  heading = half_chord * (1.0 / reach)

  // Radii that are too small grow until the chord is a diameter. A chord that falls short only by
  // the rounding of its ends is one too, since even that little would move the center visibly.
  doubt = 4.0 * F64.epsilon() * start.length() / @chord.length()
  sine = if reach >= 1.0 or reach * (1.0 + doubt) >= 1.0 { 1.0 } else { reach }
  grown = radii * max(reach, 1.0)
  cosine = (1.0 - sine * sine).sqrt() * if @is_large { -1.0 } else { 1.0 }
  side = vec2(-heading.y, heading.x) * if @is_clockwise { 1.0 } else { -1.0 }
  Swing {
    spoke: turned((heading * -sine - side * cosine).times(grown), tilt),
    tangent: turned((heading * cosine - side * sine).times(grown), tilt),
    angle: 2.0 * sine.atan2(cosine),
  }
}

fn turned(step: Vector, angle: F64) -> Vector {
  step * angle.cos() + vec2(-step.y, step.x) * angle.sin()
}
