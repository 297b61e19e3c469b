// Finding the channel that's nearest to a float, by a search if its arithmetic has no quicker way.

part of composite

// The channel whose `widen()` is nearest to a float.
internal inline fn nearest_to_float<C: Channel>(value: F64) -> C {
  if value <= 0.0 { return C.zero }
  if value >= F64(C.full.widen()) { return C.full }
  (numerator, denominator) =
    C.Wide.quotient_to_round(value) else return at_most_full(search_for<C>(value))
  at_most_full(C.nearest(numerator, denominator))
}

// Takes what `nearest` gave. The test is constant, and keeps the supplied floats quick: if full
// widens to 1, and that comes back as full, then nothing overshoots.
inline fn at_most_full<C: Channel>(rounded: C) -> C {
  full = C.full.widen()
  if full.times(full) == full and C.nearest(full, full) == C.full { return rounded }
  min(rounded, C.full)
}

fn search_for<C: Channel>(value: F64) -> C {
  gap = Gap<C>.around(value)
  (under, over) = (value - F64(gap.below.widen()), F64(gap.above.widen()) - value)
  if under < over { gap.below } else if over < under { gap.above } else { gap.middle() }
}

data Gap<C: Channel> { below: C, above: C }

// The two neighbouring channels that a float is between, once they're widened. Generic code can't
// turn a float into a `Wide`, but it can halve the gap between two channels.
fn Gap.around(value: F64) -> Gap<C> {
  var gap = Gap { below: C.zero, above: C.full }
  loop {
    middle = gap.middle()
    if not (gap.below.widen() < middle.widen() < gap.above.widen()) { return gap }
    if F64(middle.widen()) <= value { gap.below = middle } else { gap.above = middle }
  }
}

inline fn Gap.middle(self) -> C {
  full = C.full.widen()
  saturating_nearest<C>((@below.widen() + @above.widen()).times(full), full + full)
}

fn Gap.width(self) -> F64 { F64(@above.widen() - @below.widen()) }
