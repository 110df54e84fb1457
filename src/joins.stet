// Finds where the outlines of black shapes meet as they're drawn, so that rounding can't part them.
//
// Both outlines get a corner at each such point, and so still meet once they're rounded. An
// island's border is a chain of stretches that meet, so it stays closed.
import ./linework { Linework, Place }
import ./svg/stretch { Stretch, foot_on }
import ./svg/transform { Vector }
import ./tolerance { clear_gap, plain_overshoot, steep_sine, touching }

// A point that a stretch's polygon has to pass through, and how far along the stretch that is.
pub data Pin { t: F64, point: Vector }

fn Pin.is_at_end(self) -> Bool { @t == 0.0 or @t == 1.0 }

pub type Pins = Map<Place, List<Pin>>

pub fn find(drawn: Linework) -> Pins {
  var pins = Map<Place, List<Pin>>()
  for i, outline in drawn.outlines {
    starts = distances_along(outline)
    for at, own in outline {
      for place in drawn.near(own, touching) {
        if place <= (i, at) or (place.0 == i and are_neighbors(starts, at, place.1)) { continue }
        for point in meetings(own, drawn.at(place)) {
          for (owner, pin) in pins_for(point, (i, at), place, drawn) {
            pins.get_or_insert(owner, []).push(pin)
          }
        }
      }
    }
  }

  pins
}

// If the point is just past one outline's corner, pinning the other to that corner is enough.
fn pins_for(point: Vector, a: Place, b: Place, drawn: Linework) -> List<(Place, Pin)> {
  both: List<(Place, Pin)> = [pin_near(point, a, drawn), pin_near(point, b, drawn)]
  for i, (place, pin) in both {
    if not pin.is_at_end() { continue }
    (other, moved) = pin_near(drawn.at(place).at(pin.t), both[1 - i].0, drawn)
    if not moved.is_at_end() { return [(other, moved)] }
  }

  both
}

// A point by a corner may be beside a later or an earlier stretch. It goes to the nearest, or the
// polygon would double back.
fn pin_near(point: Vector, place: Place, drawn: Linework) -> (Place, Pin) {
  (i, start) = place
  outline = drawn.outlines[i]
  var best = start, foot = foot_on(outline[start].chords(), point)
  for way in [1, -1] {
    for steps in 1..outline.size {
      at = (start + way * steps).floor_mod(outline.size)
      corner = if way > 0 { outline[at].from } else { outline[at].to }
      if (corner - point).length() > touching { break }
      other = foot_on(outline[at].chords(), point)
      if other.distance < foot.distance {
        best = at
        foot = other
      }
    }
  }

  ((i, best), Pin { t: foot.t, point })
}

// How far along the outline each stretch starts, and then its whole length.
fn distances_along(outline: [Stretch]) -> List<F64> {
  var distances: List<F64> = [0.0]
  for i, each in outline { distances.push(distances[i] + each.step().length()) }
  distances
}

// Whether two stretches are near just because the outline leads straight from one to the other.
fn are_neighbors(starts: [F64], earlier: Int, later: Int) -> Bool {
  onward = starts[later] - starts[earlier + 1]
  around = starts[starts.size - 1] - starts[later + 1] + starts[earlier]
  min(onward, around) <= 2.0 * touching
}

// The first and the last point where they meet. Whatever lies between those is too thin to keep.
fn meetings(a: Stretch, b: Stretch) -> List<Vector> {
  if is_clear_of(a, b) or is_clear_of(b, a) or cross_plainly(a, b) { return [] }

  (along_a, along_b) = (a.chords(), b.chords())
  var points = (along_a + along_b).map(chord => chord.from) + [a.to, b.to]
  for chord in along_a {
    points.append(along_b.filter_map(other => crossing(chord, other)))
  }

  points.retain(point => {
    max(foot_on(along_a, point).distance, foot_on(along_b, point).distance) <= touching
  })

  points.sort_by(point => foot_on(along_a, point).t)
  if points.size > 2 { points.remove_range(1, points.size - 1) }
  points.dedup()
  points
}

// How far each end of one stretch is to the side of the line between the other's ends.
fn offsets(ends: Stretch, line: Stretch) -> (F64, F64) {
  heading = line.step().normalize_or_zero()
  (heading.cross(ends.from - line.from), heading.cross(ends.to - line.from))
}

fn is_clear_of(ends: Stretch, line: Stretch) -> Bool {
  (start, end) = offsets(ends, line)
  min(start, end) > clear_gap or max(start, end) < -clear_gap
}

fn straddles(ends: Stretch, line: Stretch, margin: F64) -> Bool {
  (start, end) = offsets(ends, line)
  min(start, end) < -margin and max(start, end) > margin
}

fn crossing(a: Stretch, b: Stretch) -> Vector? {
  if not straddles(a, b, 0.0) or not straddles(b, a, 0.0) { return none }
  (start, end) = offsets(a, b)
  a.at(start / (start - end))
}

// Whether their polygons will cross cleanly with no pin.
fn cross_plainly(a: Stretch, b: Stretch) -> Bool {
  is_steep = a.step().cross(b.step()).abs() > steep_sine * a.step().length() * b.step().length()
  is_steep and straddles(a, b, plain_overshoot) and straddles(b, a, plain_overshoot)
}
