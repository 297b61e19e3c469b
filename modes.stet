// The blend modes.

part of composite

// Says what colour results where the source and the backdrop overlap. The formulas are those of CSS
// and PDF, and work on each channel separately.
pub type Mode =
  | normal
  | multiply
  | screen
  | overlay
  | darken
  | lighten
  | hard_light
  | difference
  | exclusion

// One premultiplied channel of a colour, with that colour's alpha.
type Layer<W: Arithmetic> { value: W, alpha: W }

// How far the channel is from the brightest that its alpha allows.
inline fn Layer.headroom(self) -> W { @alpha - @value }

// Returns the blended channel times both alphas.
//
// The standard gives its formulas for straight colour. These are multiplied through by the alphas,
// so that nothing is rounded on the way, and arranged so that a float can't round to below zero.
inline fn Mode.overlap<W: Arithmetic>(self, source: Layer<W>, backdrop: Layer<W>) -> W {
  source_alone = source.value.times(backdrop.alpha)
  backdrop_alone = backdrop.value.times(source.alpha)
  match self {
    :normal => source_alone
    :multiply => source.value.times(backdrop.value)
    :screen => backdrop_alone + source.value.times(backdrop.headroom())
    :overlay => hard_light(backdrop, source)
    :darken => min(source_alone, backdrop_alone)
    :lighten => max(source_alone, backdrop_alone)
    :hard_light => hard_light(source, backdrop)
    :difference => max(source_alone, backdrop_alone) - min(source_alone, backdrop_alone)
    :exclusion => source.value.times(backdrop.headroom()) + backdrop.value.times(source.headroom())
  }
}

// Multiplies if the light is in the darker half of its range, and screens if it's in the brighter.
inline fn hard_light<W: Arithmetic>(light: Layer<W>, base: Layer<W>) -> W {
  doubled = light.value + light.value
  if doubled <= light.alpha { return doubled.times(base.value) }
  base.value.times(light.alpha) + (doubled - light.alpha).times(base.headroom())
}
