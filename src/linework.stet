// The outlines of all the black shapes as they're drawn, kept so that they can be found by place.
import vectors { Vec3 }
import extra/space
import extra/space/bvh
import ./svg/stretch { Outline, Stretch }

pub type Linework {
  pub readonly outlines: [Outline],
  places: List<Place>,
  tree: bvh.Tree,  // It has a box for each place.
}

// An outline, and the position of a stretch in it.
pub type Place = (Int, Int)

pub fn Linework.new(outlines: [Outline]) -> Linework {
  var places = List<Place>()
  for i, outline in outlines { places.append(List.filled_by(outline.size, at => (i, at))) }
  tree = bvh.new(places.map(((i, at)) => box_around(outlines[i][at])))
  Linework { outlines, places, tree }
}

pub fn Linework.at(self, place: Place) -> Stretch { @outlines[place.0][place.1] }

// Every stretch within this reach of the given one, and perhaps some others.
pub fn Linework.near(self, given: Stretch, reach: F64) -> List<Place> {
  var found = List<Int>()
  @tree.query_box(box_around(given).expand(reach), edit found)
  found.map(i => @places[i])
}

fn box_around(drawn: Stretch) -> space.Bounds<F64> {
  space.Bounds.from_points([Vec3.of(drawn.from, 0.0), Vec3.of(drawn.to, 0.0)])
    .expand(stretch.tolerance)
}
