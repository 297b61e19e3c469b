// What a stack puts down to rounding. Colour burn spares only white, and colour dodge only black,
// so the least error at either end could become the whole range.
//
// Each allowance says which channels need it, and findings.stet tells those apart. For any other
// channel, it only holds where the formula does exactly.

part of composite

// For integers: whether a dodge takes this base for black.
inline fn counts_as_black<C: Channel>(base: Precise) -> Bool { is_spared<C>(base) }

// For integers: whether a burn takes this base for white.
inline fn counts_as_white<C: Channel>(base: Precise) -> Bool { is_spared<C>(inverted<C>(base)) }

// An integer is spared within a thousandth of a step of an end, which is when 500 times the
// distance still rounds to either end.
inline fn is_spared<C: Channel>(distance: Precise) -> Bool {
  if distance == precise.zero { return true }
  (magnified, full) = (distance.high * 500.0, level_of(C.full).high)
  magnified < full
    and nearest_to_float<C>(magnified) == C.zero
    and nearest_to_float<C>(full - magnified) == C.full
    and is_spared_as_integer<C>()
}

// The part of full by which `widen`'s rounding can part two levels.
const widening_error = 2.0 * F64.epsilon()

// For integers whose steps widen to fractions, as they do if it divides by 255, and for floats
// whose zero isn't 0: whether a dodge or a burn clips, though its base is this far short of that.
inline fn counts_as_clipping<C: Channel>(shortfall: Precise, base: Precise) -> Bool {
  if shortfall == precise.zero or is_offset_rounding<C>(shortfall, base, widening_error) {
    return true
  }

  C.findings.inexact_step is not none and shortfall.high <= level_of(C.full).high * widening_error
}

// For floats whose zero isn't 0: whether a difference from this base is nothing.
inline fn counts_as_no_difference<C: Channel>(difference: Precise, base: Precise) -> Bool {
  noise = C.findings.offset_noise else return false

  // Two neighbouring F64s are within `widening_error`, and their difference has to be kept.
  is_offset_rounding<C>(difference, base, min(noise, widening_error))
}

// For floats whose zero isn't 0: whether `:plus` filled this base, though the sum is short of full.
inline fn counts_as_filled<C: Channel>(sum: Precise, base: Precise) -> Bool {
  is_offset_rounding<C>(inverted<C>(sum), base, widening_error)
}

// A layer has only cancelled something if it leaves less than this part of the base's distance from
// an end. That's short of 1, since a layer that does nothing may still round the distance down.
const most_left_by_cancelling = 0.99

// Whether what a layer has left between a base and black, or white, is only the rounding of a float
// whose zero isn't 0. It isn't if the base was that near to begin with. `slack` is a part of full
// that's allowed for `widen`.
inline fn is_offset_rounding<C: Channel>(left: Precise, base: Precise, slack: F64) -> Bool {
  noise = C.findings.offset_noise else return false
  before = min(base, inverted<C>(base)).high
  left.high <= before * noise + level_of(C.full).high * slack
    and left.high < before * most_left_by_cancelling
}
