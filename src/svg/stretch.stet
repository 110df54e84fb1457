// A short part of an outline as it's drawn, on the page, in hundredths of a mm.
import ../tolerance { chords_per_stretch, noise }
import ./transform { Vector }

// A curved one also has the points that are one and two thirds of the way along it.
pub data Stretch { from: Vector, to: Vector, thirds: (Vector, Vector)? = none, oval: Oval? = none }

// Opposite corners of the box around the ellipse that an arc is part of.
pub type Oval = [Vector; 2]

// Each stretch starts where the one before it ends, and the first where the last does.
pub type Outline = List<Stretch>

pub fn Stretch.step(self) -> Vector { @to - @from }

pub fn Stretch.points(self) -> List<Vector> {
  if @thirds is some((first, second)) { [@from, first, second, @to] } else { [@from, @to] }
}

// This follows the cubic through its points, from t = 0 to t = 1.
pub fn Stretch.at(self, t: F64) -> Vector {
  (first, second) = @thirds else return @from.mix(@to, t)
  bulge = (first - @from.mix(@to, 1.0 / 3.0)).mix(second - @from.mix(@to, 2.0 / 3.0), 3.0 * t - 1.0)
  @from.mix(@to, t) + bulge * (4.5 * t * (1.0 - t))
}

pub fn Stretch.chords(self) -> List<Stretch> {
  if @thirds is none { return [self] }
  List.filled_by(chords_per_stretch, i => Stretch {
    from: @at(F64(i) / F64(chords_per_stretch)),
    to: @at(F64(i + 1) / F64(chords_per_stretch)),
  })
}

// The spot on a run of chords that's nearest to a point. `t` goes from 0 to 1 along the whole run.
pub data Foot { chord: Int, t: F64, distance: F64 }

pub fn foot_on(chords: [Stretch], point: Vector) -> Foot {
  var best = Foot { chord: 0, t: 0.0, distance: F64.infinity() }
  for i, chord in chords {
    (step, offset) = (chord.step(), point - chord.from)
    reach = step.length_squared()
    share = if reach == 0.0 { 0.0 } else { (offset.dot(step) / reach).clamp(0.0, 1.0) }
    distance = (offset - step * share).length()
    if distance < best.distance {
      best = Foot { chord: i, t: (F64(i) + share) / F64(chords.size), distance }
    }
  }

  best
}

// Whether both are on one line or one ellipse, or are the same curve in either direction.
pub fn Stretch.runs_along(self, other: Stretch) -> Bool {
  if @oval is some(a) and other.oval is some(b) and are_same(a, b) { return true }
  (own, others) = (@points(), other.points())
  if @thirds is none and other.thirds is none { return is_straight(own + others) }
  are_same(own, others) or are_same(own, others.reversed())
}

fn are_same(a: [Vector], b: [Vector]) -> Bool {
  a.size == b.size and every i in 0..a.size { (a[i] - b[i]).length() <= noise }
}

pub fn is_straight(points: [Vector]) -> Bool {
  steps = points.map(point => point - points[0])
  longest = steps.max_by(step => step.length_squared()) else return true
  allowed = noise * longest.length()
  steps.all(step => step.cross(longest).abs() <= allowed)
}
