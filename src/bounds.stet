// Boxes with whole-number sides.
import ./geometry { Edge, Vertex }

pub data Bounds { left: Int, bottom: Int, right: Int, top: Int }

// The smallest box around a closed path.
pub fn Bounds.around(path: [Edge]) -> Bounds {
  require not path.is_empty()

  var bounds = Bounds.of(path[0].from)
  for edge in path {
    corner = Bounds.of(edge.from)
    bounds = Bounds {
      left: min(bounds.left, corner.left),
      bottom: min(bounds.bottom, corner.bottom),
      right: max(bounds.right, corner.right),
      top: max(bounds.top, corner.top),
    }
  }

  bounds
}

// The whole numbers on each side of the vertex.
pub fn Bounds.of(vertex: Vertex) -> Bounds {
  Bounds {
    left: Int(vertex.x.floor_div(vertex.w)),
    bottom: Int(vertex.y.floor_div(vertex.w)),
    right: Int(-(-vertex.x).floor_div(vertex.w)),
    top: Int(-(-vertex.y).floor_div(vertex.w)),
  }
}

// A whole number compares with a fraction as it does with the fraction rounded down.
pub proof fn rounds_down(numerator: Int, denominator: Int, whole: Int) {
  claim if denominator > 0 {
    (whole <= numerator.floor_div(denominator)) == (whole * denominator <= numerator)
  }

  claim if denominator < 0 {
    (whole <= numerator.floor_div(denominator)) == (whole * denominator >= numerator)
  }
}

pub fn Bounds.width(self) -> Int { @right - @left }
pub fn Bounds.height(self) -> Int { @top - @bottom }

pub fn Bounds.grown(self, x: Int, y: Int) -> Bounds {
  Bounds { left: @left - x, bottom: @bottom - y, right: @right + x, top: @top + y }
}

pub fn Bounds.transposed(self) -> Bounds {
  Bounds { left: @bottom, bottom: @left, right: @top, top: @right }
}
