// Fits a bridge's width between the places where it may not go.

// The stretch between two whole numbers. Spans that only share an end don't overlap.
pub data Span { low: Int, high: Int } where low < high

pub fn Span.width(self) -> Int { @high - @low }
pub fn Span.grown(self, margin: Size) -> Span { Span { low: @low - margin, high: @high + margin } }

pub spec fn Span.includes(self, other: Span) -> Bool { @low <= other.low and other.high <= @high }
pub spec fn Span.overlaps(self, other: Span) -> Bool { @low < other.high and other.low < @high }

spec fn is_clear(low: Int, high: Int, whole: Span, blocked: [Span]) -> Bool {
  whole.low <= low < high <= whole.high
    and every span in blocked { span.high <= low or high <= span.low }
}

// The widest part of `whole` that overlaps nothing blocked, or the lowest if several tie.
pub fn widest_clear(whole: Span, blocked: [Span]) -> Span? {
  claim if result is some(found) { is_clear(found.low, found.high, whole, blocked) }

  // No room is overlooked.
  claim every room: Span {
    if is_clear(room.low, room.high, whole, blocked) {
      result is some(found) and found.high - found.low >= room.high - room.low
    }
  }

  var best: Span? = none, from = whole.low
  in_order = blocked.sorted_by(span => span.low)
  for at, span in in_order {
    invariant from >= whole.low and every passed in in_order[..at] { passed.high <= from }
    invariant if best is some(found) { is_clear(found.low, found.high, whole, in_order) }
    invariant every room: Span {
      if is_clear(room.low, room.high, whole, in_order) and room.low < from {
        best is some(found) and found.high - found.low >= room.high - room.low
      }
    }

    best = wider(best, from, min(span.low, whole.high))
    from = max(from, span.high)
  }

  wider(best, from, whole.high)
}

fn wider(best: Span?, low: Int, high: Int) -> Span? {
  if low >= high or (best is some(span) and span.width() >= high - low) { return best }
  Span { low, high }
}

pub fn Span.middle(self, width: Int) -> Span {
  require 0 < width <= @width()
  claim result.high - result.low == width and @low <= result.low and result.high <= @high

  low = @low + (@width() - width) / 2
  Span { low, high: low + width }
}
