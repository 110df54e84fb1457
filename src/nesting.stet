// Finds a region that lies inside another, from the same sweep that finds their union.
import ./geometry { Edge }
import ./region { Overlay, Region }
import ./sweep { Segment }

// The borders of a list of regions, cut into segments wherever they meet.
pub type Layers {
  overlay: Overlay,
  edge_regions: List<Int>,   // This is the region that each edge borders.
  borders: List<List<Int>>,  // These are all the segments of each region.
  samples: List<List<Int>>,  // Each region has one segment from each of its rings.
  meeting: List<List<Int>>,  // These are the segments that start or end at each vertex.
}

pub fn Layers.new(regions: [Region]) -> Layers {
  var edges = List<Edge>(), edge_regions = List<Int>(), needs_sample = List<Bool>()
  for i, region in regions {
    for ring in region.rings {
      edges.extend(ring)
      edge_regions.grow_by(ring.size, i)
      needs_sample.append(List.filled_by(ring.size, position => position == 0))
    }
  }

  overlay = Overlay(edges)
  var borders = List.filled(regions.size, List<Int>())
  var samples = List.filled(regions.size, List<Int>())
  var meeting = List.filled(overlay.arrangement.vertices.size, List<Int>())
  for i, segment in overlay.arrangement.segments {
    meeting[segment.low].push(i)
    meeting[segment.high].push(i)
    for edge in segment.sources {
      borders[edge_regions[edge]].push(i)
      if replace(edit needs_sample[edge], false) { samples[edge_regions[edge]].push(i) }
    }
  }

  Layers { overlay, edge_regions, borders, samples, meeting }
}

pub fn Layers.union(self) -> Region { @overlay.region() }

pub data Nested { inner: Int, outer: Int }

// The first region that's within another and doesn't touch its border, and the first such other.
// No region may be empty.
//
// If two borders never meet, each ring of one is wholly in or out of the other region, so a sample
// tells which. All the inner region's rings have to be in the outer one. None of the outer one's
// may be in the inner, since that would be the edge of a hole that it covers.
pub fn Layers.first_nested(self) -> Nested? {
  covers = @find_covers()
  for inner, samples in @samples {
    var outers = Set.of(covers[samples[0]])
    for sample in samples[1..] { outers = outers.intersection(Set.of(covers[sample])) }
    @remove_touching(edit outers, inner)
    for outer in outers.keys().sorted() {
      if not @samples[outer].any(sample => covers[sample].has(inner)) {
        return Nested { inner, outer }
      }
    }
  }

  none
}

// For each segment that's a sample, the regions that are on both sides of it.
//
// Each segment knows its neighbor to the left, so they form trees. A walk up and down those crosses
// one segment at a time, and so only has to keep one set of the regions that it's in.
fn Layers.find_covers(self) -> List<List<Int>> {
  segments = @overlay.arrangement.segments
  samples = Set.of(@samples.flat_map(each => each))
  var to_right = List.filled(segments.size, List<Int>()), waiting = List<Int>()
  for i, segment in reverse segments {
    // Most segments aren't on the way to any sample.
    if to_right[i].is_empty() and not samples.has(i) { continue }
    if segment.left is some(neighbor) { to_right[neighbor].push(i) } else { waiting.push(i) }
  }

  var covers = List.filled(segments.size, List<Int>())
  var inside = Set<Int>(), crossed: Int? = none
  while waiting.pop() is some(next) {
    while crossed != segments[next].left and crossed is some(last) {
      toggle(edit inside, @regions_along(last))
      crossed = segments[last].left
    }

    along = @regions_along(next)
    if samples.has(next) { covers[next] = inside.difference(Set.of(along)).keys() }
    toggle(edit inside, along)
    crossed = next
    waiting.extend(to_right[next])
  }

  covers
}

fn toggle(edit inside: Set<Int>, regions: [Int]) {
  for region in regions {
    if inside.has(region) { inside.swap_remove(region) } else { inside.add(region) }
  }
}

fn Layers.regions_along(self, segment: Int) -> List<Int> {
  @overlay.arrangement.segments[segment].sources.map(edge => @edge_regions[edge])
}

// Removes the regions whose borders meet this one's anywhere.
fn Layers.remove_touching(self, edit others: Set<Int>, region: Int) {
  for segment in @borders[region] {
    if others.is_empty() { return }
    Segment { low, high, .. } = @overlay.arrangement.segments[segment]
    for near in @meeting[low] + @meeting[high] {
      for other in @regions_along(near) { others.swap_remove(other) }
    }
  }
}
