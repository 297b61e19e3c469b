// The blend modes for a stack. Those in modes.stet work in a channel's `Wide` type, which has to be
// a built-in number, so they can't take a Precise. These take straight levels, from 0 to full's.
//
// Each `counts_as` test is an allowance for rounding, from allowances.stet.

part of composite

inline fn Mode.mix<C: Channel>(self, source: Precise, backdrop: Precise) -> Precise {
  level = match self {
    :normal => source
    :multiply => multiplied<C>(source, backdrop)
    :screen => screened<C>(source, backdrop)
    :overlay => hard_lit<C>(backdrop, source)
    :darken => min(source, backdrop)
    :lighten => max(source, backdrop)
    :colour_dodge => dodged<C>(source, backdrop)
    :colour_burn => burnt<C>(source, backdrop)
    :hard_light => hard_lit<C>(source, backdrop)
    :soft_light => soft_lit<C>(source, backdrop)
    :difference => difference_of<C>(source, backdrop)
    :exclusion => multiplied<C>(source, inverted<C>(backdrop))
      .plus(multiplied<C>(backdrop, inverted<C>(source)))
  }

  // A sum or a quotient that should be white can round to either side of it.
  if inverted<C>(level) == precise.zero { level_of(C.full) } else { level }
}

inline fn inverted<C: Channel>(level: Precise) -> Precise { level_of(C.full).excess_over(level) }

inline fn multiplied<C: Channel>(light: Precise, base: Precise) -> Precise {
  light.times(base).divided_by(level_of(C.full))
}

inline fn screened<C: Channel>(light: Precise, base: Precise) -> Precise {
  base.plus(multiplied<C>(light, inverted<C>(base)))
}

// base / (1 - light), up to 1. Black stays black under any light.
fn dodged<C: Channel>(light: Precise, base: Precise) -> Precise {
  if counts_as_black<C>(base) { return precise.zero }
  headroom = inverted<C>(light)
  if counts_as_clipping<C>(headroom.excess_over(base), base) { return level_of(C.full) }
  base.times(level_of(C.full)).divided_by(headroom)
}

// 1 - (1 - base) / light, down to 0. White stays white under any light.
fn burnt<C: Channel>(light: Precise, base: Precise) -> Precise {
  if counts_as_white<C>(base) { return level_of(C.full) }
  left = base.excess_over(inverted<C>(light))
  if counts_as_clipping<C>(left, base) { return precise.zero }
  left.times(level_of(C.full)).divided_by(light)
}

inline fn difference_of<C: Channel>(light: Precise, base: Precise) -> Precise {
  difference = max(light, base).excess_over(min(light, base))
  if counts_as_no_difference<C>(difference, base) { precise.zero } else { difference }
}

fn hard_lit<C: Channel>(light: Precise, base: Precise) -> Precise {
  doubled = light.plus(light)
  if doubled <= level_of(C.full) { return multiplied<C>(doubled, base) }
  screened<C>(doubled.excess_over(level_of(C.full)), base)
}

// A dark light moves the base toward its square, and a bright one toward its square root.
fn soft_lit<C: Channel>(light: Precise, base: Precise) -> Precise {
  (doubled, full) = (light.plus(light), level_of(C.full))
  if doubled <= full { return multiplied<C>(screened<C>(doubled, base), base) }

  // For a dark base b, the standard replaces the root by b plus b * (3 * (1 - 4b) + (4b)²).
  quadrupled = base.times(Precise(4.0))
  rise = if quadrupled > full {
    base.times(full).sqrt().excess_over(base)
  } else {
    linear = inverted<C>(quadrupled).times(Precise(3.0))
    multiplied<C>(linear.plus(multiplied<C>(quadrupled, quadrupled)), base)
  }

  base.plus(multiplied<C>(doubled.excess_over(full), rise))
}
