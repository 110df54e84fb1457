// Keeps a large island's second support away from its first bridge. Two bridges at one spot would
// leave the island free to twist, and could tear together.
import ./bounds { Bounds }
import ./bridge { Bridge }
import ./clearance
import ./corridor { Corridor }
import ./region { Ring }
import ./spans { Span }
import ./stencil { Island }

pub type Spacing = outside(Bounds) | a_unit_from(Ring)

// Half the island's width or height, and then a quarter, and so on down to one unit.
pub fn widest_first(island: Island, first: Bridge) -> List<Spacing> {
  (extent, box) = (Bounds.around(island.outline), Bounds.around(first.outline))
  var spacings = List<Spacing>(), x = extent.width(), y = extent.height()
  loop {
    x = x.ceil_div(2)
    y = y.ceil_div(2)
    spacings.push(:outside(box.grown(x, y)))
    if x == 1 and y == 1 { break }
  }

  // If the first bridge's ends slant or step, there may still be room in a corner of its box.
  spacings.push(:a_unit_from(first.outline))
  spacings
}

pub fn Spacing.blocked_in(self, across: Corridor) -> List<Span> {
  match self {
    :outside(box) => bridge.where_overlapping(across, box)
    :a_unit_from(outline) => clearance.where_near(across, outline)
  }
}

pub fn Spacing.allows(self, across: Corridor, band: Span) -> Bool {
  @blocked_in(across).all(span => span.high <= band.low or band.high <= span.low)
}
