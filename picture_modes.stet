// The blend modes for a stack. Those in modes.stet work in a channel's `Wide` type, which has to be
// a built-in number, so they can't take a Precise. These take straight levels, from 0 to full's.

part of composite

inline fn Mode.mix<C: Channel>(self, source: Precise, backdrop: Precise) -> Precise {
  level = match self {
    :normal => source
    :multiply => multiplied<C>(source, backdrop)
    :screen => screened<C>(source, backdrop)
    :overlay => hard_lit<C>(backdrop, source)
    :darken => min(source, backdrop)
    :lighten => max(source, backdrop)
    :colour_dodge => dodged<C>(source, backdrop)
    :colour_burn => burnt<C>(source, backdrop)
    :hard_light => hard_lit<C>(source, backdrop)
    :soft_light => soft_lit<C>(source, backdrop)
    :difference => {
      left = max(source, backdrop).excess_over(min(source, backdrop))
      if cancels<C>(left, backdrop, is_difference: true) { precise.zero } else { left }
    }
    :exclusion => multiplied<C>(source, inverted<C>(backdrop))
      .plus(multiplied<C>(backdrop, inverted<C>(source)))
  }

  // A sum or a quotient that should be white can round to either side of it.
  if inverted<C>(level) == precise.zero { level_of(C.full) } else { level }
}

inline fn inverted<C: Channel>(level: Precise) -> Precise { level_of(C.full).excess_over(level) }

inline fn multiplied<C: Channel>(light: Precise, base: Precise) -> Precise {
  light.times(base).divided_by(level_of(C.full))
}

inline fn screened<C: Channel>(light: Precise, base: Precise) -> Precise {
  base.plus(multiplied<C>(light, inverted<C>(base)))
}

// base / (1 - light), up to 1. Black stays black under any light.
fn dodged<C: Channel>(light: Precise, base: Precise) -> Precise {
  if is_spared<C>(base) { return precise.zero }
  headroom = inverted<C>(light)
  if clips<C>(headroom.excess_over(base), base) { return level_of(C.full) }
  base.times(level_of(C.full)).divided_by(headroom)
}

// 1 - (1 - base) / light, down to 0. White stays white under any light.
fn burnt<C: Channel>(light: Precise, base: Precise) -> Precise {
  if is_spared<C>(inverted<C>(base)) { return level_of(C.full) }
  left = base.excess_over(inverted<C>(light))
  if clips<C>(left, base) { return precise.zero }
  left.times(level_of(C.full)).divided_by(light)
}

// Whether a base that's this far from white or black counts as that. In an integer channel, it
// does within a thousandth of a step, which is when 500 times as far still rounds to either end.
inline fn is_spared<C: Channel>(distance: Precise) -> Bool {
  if distance == precise.zero { return true }
  (magnified, full) = (distance.high * 500.0, level_of(C.full).high)
  magnified < full
    and nearest_to_float<C>(magnified) == C.zero
    and nearest_to_float<C>(full - magnified) == C.full
    and is_spared_as_integer<C>()
}

// The part of full by which `widen`'s rounding can part two levels.
const widening_error = 2.0 * F64.epsilon()

// Whether a base that's this far short of clipping does. If an integer's steps widen to fractions,
// as they do if it divides by 255, then the last digit of a shortfall is only that rounding.
inline fn clips<C: Channel>(shortfall: Precise, base: Precise) -> Bool {
  if shortfall == precise.zero or cancels<C>(shortfall, base) { return true }
  C.findings.inexact_step is not none and shortfall.high <= level_of(C.full).high * widening_error
}

// Whether what a layer has left between a base and black, or white, is only the rounding of a float
// whose zero isn't 0. It isn't if the base was that near to begin with.
inline fn cancels<C: Channel>(left: Precise, base: Precise, is_difference: Bool = false) -> Bool {
  noise = C.findings.offset_noise else return false
  before = min(base, inverted<C>(base)).high

  // Two neighbouring F64s are within `widening_error`, and their difference has to be kept.
  least = if is_difference { min(noise, widening_error) } else { widening_error }
  left.high <= before * noise + level_of(C.full).high * least and left.high < before * 0.99
}

fn hard_lit<C: Channel>(light: Precise, base: Precise) -> Precise {
  doubled = light.plus(light)
  if doubled <= level_of(C.full) { return multiplied<C>(doubled, base) }
  screened<C>(doubled.excess_over(level_of(C.full)), base)
}

// A dark light moves the base toward its square, and a bright one toward its square root.
fn soft_lit<C: Channel>(light: Precise, base: Precise) -> Precise {
  (doubled, full) = (light.plus(light), level_of(C.full))
  if doubled <= full { return multiplied<C>(screened<C>(doubled, base), base) }

  // For a dark base b, the standard replaces the root by b plus b * (3 * (1 - 4b) + (4b)²).
  quadrupled = base.times(Precise(4.0))
  rise = if quadrupled > full {
    base.times(full).sqrt().excess_over(base)
  } else {
    linear = inverted<C>(quadrupled).times(Precise(3.0))
    multiplied<C>(linear.plus(multiplied<C>(quadrupled, quadrupled)), base)
  }

  base.plus(multiplied<C>(doubled.excess_over(full), rise))
}
