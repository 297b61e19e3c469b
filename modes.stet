// The blend modes.

part of composite

// Says what colour results where the source and the backdrop overlap. The formulas are those of CSS
// and PDF, and work on each channel separately.
pub type Mode =
  | normal
  | multiply
  | screen
  | overlay
  | darken
  | lighten
  | colour_dodge
  | colour_burn
  | hard_light
  | soft_light
  | difference
  | exclusion

// One premultiplied channel of a colour that isn't transparent, with that colour's alpha. The
// formulas read each by a method that widens it, since a `where` on widened floats would be tested
// for every pixel.
internal type Tone<C: Channel> { value: C, alpha: C }
  where C.zero <= value <= alpha <= C.full and alpha != C.zero

internal inline fn Tone.new(value: C, alpha: C) -> Tone<C> { Tone { value, alpha } }

inline fn Tone.value(self) -> C.Wide {
  claim identical(result, @value.widen())
  claim 0 <= result <= C.full.widen() and result <= @alpha()

  @value.widen()
}

inline fn Tone.alpha(self) -> C.Wide {
  claim identical(result, @alpha.widen())
  claim 0 < result <= C.full.widen()

  @alpha.widen()
}

// How far the value is from the brightest that its alpha allows.
inline fn Tone.headroom(self) -> C.Wide { @alpha() - @value() }

// Returns the blended channel times both alphas.
//
// The standard gives its formulas for straight colour. These are multiplied through by the alphas,
// so that no colour has to be made straight, and arranged so that a float can't round to below
// zero. White is always the plain product of the alphas, which is how `blend` knows it.
internal inline fn Mode.overlap<C: Channel>(self, source: Tone<C>, backdrop: Tone<C>) -> C.Wide {
  claim never panics
  claim is_safe_to_sum<C>(result)

  source_alone = source.value().times(backdrop.alpha())
  backdrop_alone = backdrop.value().times(source.alpha())
  match self {
    // These are white, which the formulas below would reach by a sum that rounds.
    :screen | :hard_light if source.headroom() == 0 => source_alone
    :overlay | :soft_light if backdrop.headroom() == 0 => backdrop_alone

    :normal => source_alone
    :multiply => source.value().times(backdrop.value())
    :screen => backdrop_alone + source.value().times(backdrop.headroom())
    :overlay => hard_light(backdrop, source)
    :darken => min(source_alone, backdrop_alone)
    :lighten => max(source_alone, backdrop_alone)
    :colour_dodge => colour_dodge(source, backdrop)
    :colour_burn => colour_burn(source, backdrop)
    :hard_light => hard_light(source, backdrop)
    :soft_light => soft_light(source, backdrop)
    :difference if source_alone < backdrop_alone => backdrop_alone - source_alone
    :difference => source_alone - backdrop_alone
    :exclusion =>
      source.value().times(backdrop.headroom()) + backdrop.value().times(source.headroom())
  }
}

// In straight colour, this is base / (1 - light), up to 1. Black stays black under any light.
inline fn colour_dodge<C: Channel>(light: Tone<C>, base: Tone<C>) -> C.Wide {
  claim never panics
  claim is_safe_to_sum<C>(result)

  if base.value() == 0 { return 0 }
  lit = base.value().times(light.alpha())
  if lit >= light.headroom().times(base.alpha()) or are_inexact_complements(light, base) {
    return light.alpha().times(base.alpha())
  }

  light.alpha().times_fraction_before_rounding(lit, light.headroom(), C.full.widen())
}

// In straight colour, this is 1 - (1 - base) / light, down to 0. White stays white under any light.
inline fn colour_burn<C: Channel>(light: Tone<C>, base: Tone<C>) -> C.Wide {
  claim never panics
  claim is_safe_to_sum<C>(result)

  if base.headroom() == 0 { return light.alpha().times(base.alpha()) }
  burnt = base.headroom().times(light.alpha())
  lit = light.value().times(base.alpha())
  if burnt >= lit or are_inexact_complements(light, base) { return 0 }
  prove base.headroom() >= 0
  prove 0 <= burnt and lit <= light.value().times(C.full.widen())
  prove 0 <= lit - burnt <= lit and light.value() > 0
  light.alpha().times_fraction_before_rounding(lit - burnt, light.value(), C.full.widen())
}

// Two straight levels that add up to 1 only just clip, which a `widen` that rounds can hide. So
// for such an integer, this counts their steps.
inline fn are_inexact_complements<C: Channel>(light: Tone<C>, base: Tone<C>) -> Bool {
  step = C.findings.inexact_step else return false
  count_of(base.value(), step) * count_of(light.alpha(), step)
    == count_of(light.headroom(), step) * count_of(base.alpha(), step)
}

inline fn count_of(wide: any Number, step: F64) -> F64 { (F64(wide) * (1.0 / step) + 0.5).floor() }

// Multiplies if the light is in the darker half of its range, and screens if it's in the brighter.
inline fn hard_light<C: Channel>(light: Tone<C>, base: Tone<C>) -> C.Wide {
  claim never panics
  claim is_safe_to_sum<C>(result)

  doubled = light.value() + light.value()
  if doubled <= light.alpha() { return doubled.times(base.value()) }
  base.value().times(light.alpha()) + (doubled - light.alpha()).times(base.headroom())
}

// A dark light moves the base toward its square, and a bright one toward its square root.
inline fn soft_light<C: Channel>(light: Tone<C>, base: Tone<C>) -> C.Wide {
  claim never panics
  claim is_safe_to_sum<C>(result)

  full = C.full.widen()
  headroom = light.headroom()
  prove 0 <= headroom <= full
  if light.value() <= headroom {
    strength = headroom - light.value()
    prove 0 <= strength <= full
    prove is_product<C>(strength.times(base.value()))
    return (light.value() + light.value()).times(base.value())
      + strength.times(base.value()).times_fraction_within(base.value(), base.alpha(), full)
  }

  strength = light.value() - headroom
  lift = strength.times(base.value())
  quadrupled = (base.value() + base.value()) + (base.value() + base.value())
  prove 0 <= strength <= full
  prove is_product<C>(lift)
  if quadrupled > base.alpha() {
    prove is_product<C>(strength.times(base.alpha()))
    return (headroom + headroom).times(base.value())
      + lift.geometric_mean(strength.times(base.alpha()))
  }

  // For a dark base b, the standard replaces the root by 16b³ - 12b² + 4b, which is b plus
  // b * (3 * (1 - 4b) + (4b)²).
  prove 0 <= base.alpha() - quadrupled <= base.alpha()
  linear = (lift + lift + lift).times_fraction_within(base.alpha() - quadrupled, base.alpha(), full)
  scaled = lift.times_fraction_within(quadrupled, base.alpha(), full)
  squared = scaled.times_fraction_within(quadrupled, base.alpha(), full)
  prove 0 <= linear <= lift + lift + lift and 0 <= squared <= lift
  prove is_product<C>(light.alpha().times(base.value()))
  light.alpha().times(base.value()) + linear + squared
}

// Whether this is in the range of a product of two channels.
spec fn is_product<C: Channel>(wide: C.Wide) -> Bool {
  0 <= wide <= C.full.widen().times(C.full.widen())
}

// Whether this isn't negative or NaN, and is far from overflowing. The bound is loose on purpose,
// since `colour_from_products` keeps the final colour in range.
spec fn is_safe_to_sum<C: Channel>(wide: C.Wide) -> Bool {
  three = C.full.widen() + C.full.widen() + C.full.widen()
  0 <= wide <= three.times(three)
}
