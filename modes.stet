// The blend modes.

part of composite

// Says what colour results where the source and the backdrop overlap. The formulas are those of CSS
// and PDF, and work on each channel separately.
pub type Mode =
  | normal
  | multiply
  | screen
  | overlay
  | darken
  | lighten
  | colour_dodge
  | colour_burn
  | hard_light
  | soft_light
  | difference
  | exclusion

// One premultiplied channel of a colour, with that colour's alpha.
type Layer<W: Arithmetic> { value: W, alpha: W }

// How far the channel is from the brightest that its alpha allows.
inline fn Layer.headroom(self) -> W { @alpha - @value }

// Returns the blended channel times both alphas.
//
// The standard gives its formulas for straight colour. These are multiplied through by the alphas,
// so that no colour has to be made straight, and arranged so that a float can't round to below
// zero.
inline fn Mode.overlap<W: Arithmetic>(self, source: Layer<W>, backdrop: Layer<W>) -> W {
  source_alone = source.value.times(backdrop.alpha)
  backdrop_alone = backdrop.value.times(source.alpha)
  match self {
    :normal => source_alone
    :multiply => source.value.times(backdrop.value)
    :screen => backdrop_alone + source.value.times(backdrop.headroom())
    :overlay => hard_light(backdrop, source)
    :darken => min(source_alone, backdrop_alone)
    :lighten => max(source_alone, backdrop_alone)
    :colour_dodge => colour_dodge(source, backdrop)
    :colour_burn => colour_burn(source, backdrop)
    :hard_light => hard_light(source, backdrop)
    :soft_light => soft_light(source, backdrop)
    :difference => max(source_alone, backdrop_alone) - min(source_alone, backdrop_alone)
    :exclusion => source.value.times(backdrop.headroom()) + backdrop.value.times(source.headroom())
  }
}

// In straight colour, this is base / (1 - light), up to 1. Black stays black under any light.
inline fn colour_dodge<W: Arithmetic>(light: Layer<W>, base: Layer<W>) -> W {
  if base.value == 0 { return 0 }
  lit = base.value.times(light.alpha)
  if lit >= light.headroom().times(base.alpha) { return light.alpha.times(base.alpha) }
  light.alpha.times_fraction(lit, light.headroom())
}

// In straight colour, this is 1 - (1 - base) / light, down to 0. White stays white under any light.
inline fn colour_burn<W: Arithmetic>(light: Layer<W>, base: Layer<W>) -> W {
  if base.headroom() == 0 { return light.alpha.times(base.alpha) }
  burnt = base.headroom().times(light.alpha)
  lit = light.value.times(base.alpha)
  if burnt >= lit { return 0 }
  light.alpha.times_fraction(lit - burnt, light.value)
}

// Multiplies if the light is in the darker half of its range, and screens if it's in the brighter.
inline fn hard_light<W: Arithmetic>(light: Layer<W>, base: Layer<W>) -> W {
  doubled = light.value + light.value
  if doubled <= light.alpha { return doubled.times(base.value) }
  base.value.times(light.alpha) + (doubled - light.alpha).times(base.headroom())
}

// A dark light moves the base toward its square, and a bright one toward its square root.
inline fn soft_light<W: Arithmetic>(light: Layer<W>, base: Layer<W>) -> W {
  doubled = light.value + light.value
  if doubled <= light.alpha {
    strength = light.alpha - doubled
    return doubled.times(base.value)
      + strength.times(base.value).times_fraction(base.value, base.alpha)
  }

  strength = doubled - light.alpha
  lift = strength.times(base.value)
  quadrupled = (base.value + base.value) + (base.value + base.value)
  if quadrupled > base.alpha {
    return (light.alpha - strength).times(base.value)
      + lift.geometric_mean(strength.times(base.alpha))
  }

  // For a dark base b, the standard replaces the root by 16b³ - 12b² + 4b, which is b plus
  // b * (3 * (1 - 4b) + (4b)²).
  light.alpha.times(base.value)
    + (lift + lift + lift).times_fraction(base.alpha - quadrupled, base.alpha)
    + lift.times_fraction(quadrupled, base.alpha).times_fraction(quadrupled, base.alpha)
}
