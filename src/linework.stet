// The outlines of all the black shapes as they're drawn, kept so that they can be found by place.
import vectors { Vec3 }
import extra/space
import extra/space/bvh
import ./svg/picture { Shape }
import ./svg/stretch { Outline, Stretch }
import ./tolerance

pub type Linework {
  pub readonly outlines: List<Outline>,
  shapes: List<List<Int>>,  // Each of the picture's shapes has a list of its outlines' numbers.
  places: List<Place>,
  tree: bvh.Tree,  // It has a box for each place.
}

// An outline, and the position of a stretch in it.
pub type Place = (Int, Int)

// An outline that's repeated is kept once, or each copy would be tried against all the others.
pub fn Linework.new(painted: [Shape]) -> Linework {
  var outlines = List<Outline>()
  var shapes = List.filled(painted.size, List<Int>())
  var by_start = Map<(u64, u64), List<Int>>()
  for position, shape in painted {
    if shape.ink is not :black { continue }
    shapes[position] = shape.outlines.map(outline => {
      start = outline[0].to
      edit alike = by_start.get_or_insert((start.x.bits(), start.y.bits()), [])
      if alike.first_where(i => outlines[i] == outline) is some(same) { return same }
      alike.push(outlines.size)
      outlines.push(outline)
      outlines.size - 1
    })
  }

  var places = List<Place>()
  for i, outline in outlines { places.append(List.filled_by(outline.size, at => (i, at))) }
  tree = bvh.new(places.map(((i, at)) => box_around(outlines[i][at])))
  Linework { outlines, shapes, places, tree }
}

pub fn Linework.at(self, place: Place) -> Stretch { @outlines[place.0][place.1] }

// All the stretches of the shape at this position in the picture.
pub fn Linework.places_of(self, position: Int) -> List<Place> {
  @shapes[position].flat_map(i => List.filled_by(@outlines[i].size, at => (i, at)))
}

// Every stretch within this reach of the given one, and perhaps some others.
pub fn Linework.near(self, given: Stretch, reach: F64) -> List<Place> {
  var found = List<Int>()
  @tree.query_box(box_around(given).expand(reach), edit found)
  found.map(i => @places[i])
}

fn box_around(drawn: Stretch) -> space.Bounds<F64> {
  space.Bounds.from_points([Vec3.of(drawn.from, 0.0), Vec3.of(drawn.to, 0.0)])
    .expand(tolerance.bulge)
}
