// Alpha compositing and blend modes, one pixel at a time, over any channel type.
//
// This module has no `proved require`, and no claim on a type. A caller would have to prove those
// for its own channels before it could prove anything else.

pub module

import type_parts { Refused }
import ./precise { Precise }

part channel, supplied, nearest, findings, objections
part colour, convert, operators, modes
part layers, picture, picture_modes, allowances

// Lays this colour over the backdrop, as ordinary layers are.
pub fn Premultiplied.over(self, backdrop: Premultiplied<C>) -> Premultiplied<C> {
  claim never panics
  claim if @alpha == C.zero { result == backdrop }
  claim identical(result, @composite(backdrop, :source_over))

  @composite(backdrop, :source_over)
}

// Combines this colour, the source, with the backdrop by a Porter-Duff operator.
pub inline fn Premultiplied.composite(
  self,
  backdrop: Premultiplied<C>,
  operator: Operator,
) -> Premultiplied<C> {
  claim never panics
  claim if @alpha == C.zero { result == under_transparent(backdrop, operator) }

  // This is common in a sparse layer, and is exact however a user's channel rounds.
  if @alpha == C.zero {
    return if operator.is_masking() { Premultiplied<C>.transparent() } else { backdrop }
  }

  weights = operator.weights(@alpha, backdrop.alpha)
  rounded = colour_from_products<C>(
    red: weights.sum(@red, backdrop.red),
    green: weights.sum(@green, backdrop.green),
    blue: weights.sum(@blue, backdrop.blue),
    alpha: weights.sum(@alpha, backdrop.alpha),
  )
  rounded.with_alpha_restored(self, backdrop, operator)
}

// Blends this colour, the source, with the backdrop where they overlap, and then composites them.
// With `:source_atop`, for instance, it tints the backdrop and leaves its alpha alone.
//
// This and `composite` are too large to be inlined unasked, and a call for each pixel is slower.
pub inline fn Premultiplied.blend(
  self,
  backdrop: Premultiplied<C>,
  mode: Mode,
  operator: Operator = :source_over,
) -> Premultiplied<C> {
  claim never panics
  claim if @alpha == C.zero { result == under_transparent(backdrop, operator) }

  shows_overlap =
    operator.source_share is :inside | :whole and @alpha != C.zero and backdrop.alpha != C.zero
  if mode is :normal or not shows_overlap { return @composite(backdrop, operator) }

  // The overlap takes its colour from the mode, so it's left out of the source's weight.
  weights = operator.weights(@alpha, backdrop.alpha)
  rest = Weights<C> { ..weights, source: weights.source - backdrop.alpha.widen() }
  red = rest.sum(@red, backdrop.red)
    + mode.overlap(Tone(@red, @alpha), Tone(backdrop.red, backdrop.alpha))
  green = rest.sum(@green, backdrop.green)
    + mode.overlap(Tone(@green, @alpha), Tone(backdrop.green, backdrop.alpha))
  blue = rest.sum(@blue, backdrop.blue)
    + mode.overlap(Tone(@blue, @alpha), Tone(backdrop.blue, backdrop.alpha))

  // These two are the same, but for a float's rounding. White has to come out as exactly the alpha,
  // or a colour burn that's laid on it later could turn it black.
  white = rest.sum(@alpha, backdrop.alpha) + @alpha.widen().times(backdrop.alpha.widen())
  alpha = weights.sum(@alpha, backdrop.alpha)
  rounded = colour_from_products<C>(
    red: if red < white { red } else { alpha },
    green: if green < white { green } else { alpha },
    blue: if blue < white { blue } else { alpha },
    alpha,
  )
  rounded.with_alpha_restored(self, backdrop, operator)
}

// A float's rounding can move an alpha that the operator keeps. This puts it back, and takes any
// white channel along with it.
inline fn Premultiplied.with_alpha_restored(
  self,
  source: Premultiplied<C>,
  backdrop: Premultiplied<C>,
  operator: Operator,
) -> Premultiplied<C> {
  if C.Wide.is_exact { return self }

  // This keeps `over` quick if full is 1, since rounding never takes a + (1 - a) away from 1.
  full = C.full.widen()
  if full.times(full) == full and operator is :source_over { return self }

  giver = operator.alpha_giver(source, backdrop, source.alpha == C.full, backdrop.alpha == C.full)
    else return self
  if @alpha == giver.alpha { return self }

  // If it all underflowed, there's no telling white from black here, but there is in the giver.
  if @alpha == C.zero { return giver }
  Premultiplied {
    red: if @red == @alpha { giver.alpha } else { min(@red, giver.alpha) },
    green: if @green == @alpha { giver.alpha } else { min(@green, giver.alpha) },
    blue: if @blue == @alpha { giver.alpha } else { min(@blue, giver.alpha) },
    alpha: giver.alpha,
  }
}

// A fully transparent source changes nothing, except with the operators that erase by design.
spec fn under_transparent<C: Channel>(
  backdrop: Premultiplied<C>,
  operator: Operator,
) -> Premultiplied<C> {
  erases =
    operator is :clear | :source | :source_in | :destination_in | :source_out | :destination_atop
  if erases { Premultiplied<C>.transparent() } else { backdrop }
}
