// Why `where_apart` is exact, whichever way the walls slant.
part of bridge

// The excess at the height y / w is positive.
spec fn is_over(base: Int, slope: Int, y: Int, w: Int) -> Bool { base * w + slope * y > 0 }

proof fn is_apart_if_over(
  left: Line,
  right: Line,
  distance: Int,
  base: Int,
  slope: Int,
  y: Int,
  w: Int,
) {
  require base == right.offset * left.dy - left.offset * right.dy - distance * left.dy * right.dy
  require slope == right.dx * left.dy - right.dy * left.dx
  claim is_apart_at(left, right, distance, y, w) == is_over(base, slope, y, w)
}

// If the excess is positive at just one of two heights, that's the one that it grows toward.
proof fn grows_one_way(base: Int, slope: Int, y: Int, w: Int, other_y: Int, other_w: Int) {
  require w > 0, other_w > 0

  spec rise = other_y * w - y * other_w
  claim if is_over(base, slope, y, w) != is_over(base, slope, other_y, other_w) {
    slope != 0
      and rise != 0
      and is_over(base, slope, other_y, other_w) == ((slope > 0) == (rise > 0))
  }

  // Between the two heights, the excess changes by the slope times the rise.
  prove (base * other_w + slope * other_y) * w - (base * w + slope * y) * other_w == slope * rise
}

proof fn is_apart_where_solved(
  section: Section,
  left: Line,
  right: Line,
  distance: Int,
  band: Span,
) {
  spec bottom = section.bottom
  spec top = section.top
  spec base = right.offset * left.dy - left.offset * right.dy - distance * left.dy * right.dy
  spec slope = right.dx * left.dy - right.dy * left.dx
  spec at_bottom = is_over(base, slope, bottom.y, bottom.w)
  spec at_top = is_over(base, slope, top.y, top.w)
  claim at_bottom == at_top or slope != 0
  claim is_apart_in(section, left, right, distance, band)
    == ((at_bottom or at_top)
      and band.high
        > (if at_bottom { bottom.y.floor_div(bottom.w) } else { (-base).floor_div(slope) })
      and band.low < (if at_top { -(-top.y).floor_div(top.w) } else { -base.floor_div(slope) }))

  is_apart_if_over(left, right, distance, base, slope, bottom.y, bottom.w)
  is_apart_if_over(left, right, distance, base, slope, top.y, top.w)

  grows_one_way(base, slope, bottom.y, bottom.w, top.y, top.w)
  grows_one_way(base, slope, bottom.y, bottom.w, band.low, 1)
  grows_one_way(base, slope, bottom.y, bottom.w, band.high, 1)
  grows_one_way(base, slope, band.low, 1, top.y, top.w)
  grows_one_way(base, slope, band.high, 1, top.y, top.w)

  // Each rounded end of the span compares with a side of the band as the exact end does.
  prove (band.high > bottom.y.floor_div(bottom.w)) == (band.high * bottom.w > bottom.y)

  prove (band.low < -(-top.y).floor_div(top.w)) == (band.low * top.w < top.y)

  prove if slope > 0 {
    (band.high > (-base).floor_div(slope)) == is_over(base, slope, band.high, 1)
  } by {
    bounds.rounds_down(-base, slope, band.high)
  }

  prove if slope < 0 {
    (band.low < -base.floor_div(slope)) == is_over(base, slope, band.low, 1)
  } by {
    bounds.rounds_down(base, slope, -band.low)
  }
}
