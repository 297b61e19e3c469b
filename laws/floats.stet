// What float channels give. Each law names the very float, so it holds however faint a colour is.

part of proved

// The laws are worded in terms of `widen` and `full`, so these pin them down.
pub proof fn floats_widen_to_themselves(single: F32, double: F64) {
  claim identical(single.widen(), F64(single)) and F32.zero == 0.0 and F32.full == 1.0
  claim identical(double.widen(), double) and F64.zero == 0.0 and F64.full == 1.0
}

// These calls only choose the type. Each law is then proved for any arguments of that type.
pub fn with_float_channels(singles: Inputs<F32>, doubles: Inputs<F64>) {
  premultiplying_floats_multiplies(singles.paint)
  premultiplying_floats_multiplies(doubles.paint)
  straightening_floats_divides(singles.source)
  straightening_floats_divides(doubles.source)
  opaque_floats_convert_exactly(singles.paint)
  opaque_floats_convert_exactly(doubles.paint)
  fading_floats_multiplies(singles.source, singles.paint.alpha)
  fading_floats_multiplies(doubles.source, doubles.paint.alpha)
  operators_follow_the_formula_in_floats(singles.source, singles.backdrop, singles.operator)
  operators_follow_the_formula_in_floats(doubles.source, doubles.backdrop, doubles.operator)
}

trait Floating: Channel of F64 {
  // The language's own conversion, which the package's `nearest` can't affect.
  spec rounded(value: F64) -> Self
}

F32 is Floating {
  spec fn rounded(value: F64) -> F32 { F32(value) }
}

F64 is Floating {
  spec fn rounded(value: F64) -> F64 { value }
}

fn premultiplying_floats_multiplies<C: Floating>(paint: Straight<C>) {
  spec colour = paint.premultiplied()
  spec alpha = paint.alpha.widen()

  claim colour.alpha == paint.alpha
  claim colour.red == C.rounded(paint.red.widen() * alpha)
  claim colour.green == C.rounded(paint.green.widen() * alpha)
  claim colour.blue == C.rounded(paint.blue.widen() * alpha)

  proof multiplied_channel(paint.red, paint.alpha)
  proof multiplied_channel(paint.green, paint.alpha)
  proof multiplied_channel(paint.blue, paint.alpha)
}

// The package's limits, and its shortcuts for full, change nothing.
proof fn multiplied_channel<C: Floating>(channel: C, alpha: C) {
  require C.zero <= channel <= C.full, C.zero <= alpha <= C.full

  spec product = channel.widen() * alpha.widen()

  claim if channel == C.full { C.rounded(product) == alpha }
  claim if alpha == C.full { C.rounded(product) == channel }
  claim saturated<C>(product) == C.rounded(product)
  claim C.zero <= C.rounded(product) <= alpha

  prove 0.0 <= product <= alpha.widen()
  times_one_is_exact(channel)
  times_one_is_exact(alpha)
  saturating_changes_nothing<C>(product)
}

proof fn saturating_changes_nothing<C: Floating>(sum: F64) {
  require 0.0 <= sum <= 1.0

  claim saturated<C>(sum) == C.rounded(sum)
}

// How the package rounds a sum of products.
spec fn saturated<C: Floating>(sum: F64) -> C {
  full = C.full.widen()
  if sum >= full.times(full) { C.full } else { C.nearest(sum, full) }
}

fn straightening_floats_divides<C: Floating>(colour: Premultiplied<C>) {
  spec paint = colour.straight()
  spec alpha = colour.alpha.widen()

  claim paint.alpha == colour.alpha
  claim if alpha > 0.0 { paint.red == C.rounded(colour.red.widen() / alpha) }
  claim if alpha > 0.0 { paint.green == C.rounded(colour.green.widen() / alpha) }
  claim if alpha > 0.0 { paint.blue == C.rounded(colour.blue.widen() / alpha) }

  if colour.alpha == C.zero { return }
  proof divided_channel(colour.red, colour.alpha)
  proof divided_channel(colour.green, colour.alpha)
  proof divided_channel(colour.blue, colour.alpha)
}

// Nor do its shortcuts for an opaque colour and for white.
proof fn divided_channel<C: Floating>(channel: C, alpha: C) {
  require C.zero <= channel <= alpha <= C.full, alpha != C.zero

  spec full = C.full.widen()
  spec quotient = C.rounded(channel.widen() / alpha.widen())

  claim if alpha == C.full { quotient == channel }
  claim if channel.widen().times(full) >= full.times(alpha.widen()) { quotient == C.full }
  claim C.nearest(channel.widen().times(full), alpha.widen()) == quotient

  times_one_is_exact(channel)
  prove channel.widen().times(full) == channel.widen()
    and full.times(alpha.widen()) == alpha.widen()
  prove if channel.widen() >= alpha.widen() { channel.widen() == alpha.widen() }
  prove if channel.widen() == alpha.widen() { channel.widen() / alpha.widen() == 1.0 }
}

fn opaque_floats_convert_exactly<C: Floating>(paint: Straight<C>) {
  claim if paint.alpha == C.full { paint.premultiplied().straight() == paint }
}

proof fn times_one_is_exact<C: Floating>(channel: C) {
  require C.zero <= channel <= C.full
  claim C.rounded(channel.widen() * 1.0) == channel
  claim C.rounded(1.0 * channel.widen()) == channel
  claim C.rounded(channel.widen() / 1.0) == channel
}

fn fading_floats_multiplies<C: Floating>(colour: Premultiplied<C>, opacity: C) {
  require C.zero <= opacity <= C.full

  spec faded = colour.faded(opacity)

  claim faded.alpha == C.rounded(colour.alpha.widen() * opacity.widen())
  claim faded.red == C.rounded(colour.red.widen() * opacity.widen())
  claim faded.green == C.rounded(colour.green.widen() * opacity.widen())
  claim faded.blue == C.rounded(colour.blue.widen() * opacity.widen())

  proof faded_channel(colour.alpha, colour.alpha, opacity)
  proof faded_channel(colour.red, colour.alpha, opacity)
  proof faded_channel(colour.green, colour.alpha, opacity)
  proof faded_channel(colour.blue, colour.alpha, opacity)
}

proof fn faded_channel<C: Floating>(channel: C, alpha: C, opacity: C) {
  require C.zero <= channel <= alpha <= C.full, C.zero <= opacity <= C.full

  spec product = channel.widen() * opacity.widen()

  claim if opacity == C.full { C.rounded(product) == channel }
  claim saturated<C>(product) == C.rounded(product)
  claim C.zero <= C.rounded(product) <= C.rounded(alpha.widen() * opacity.widen()) <= C.full

  multiplied_channel(channel, opacity)
}

// What Porter and Duff multiply the source and the backdrop by.
spec fn fractions(operator: Operator, sa: F64, da: F64) -> (F64, F64) {
  match operator {
    :clear => (0.0, 0.0)
    :source => (1.0, 0.0)
    :destination => (0.0, 1.0)
    :source_over => (1.0, 1.0 - sa)
    :destination_over => (1.0 - da, 1.0)
    :source_in => (da, 0.0)
    :destination_in => (0.0, sa)
    :source_out => (1.0 - da, 0.0)
    :destination_out => (0.0, 1.0 - sa)
    :source_atop => (da, 1.0 - sa)
    :destination_atop => (1.0 - da, sa)
    :xor => (1.0 - da, 1.0 - sa)
    :plus => (1.0, 1.0)
  }
}

// An operator's formula, worked out in F64 and then rounded. Only `:plus` should need the limit.
spec fn weighted<C: Floating>(source: C, backdrop: C, weights: (F64, F64)) -> C {
  sum = source.widen() * weights.0 + backdrop.widen() * weights.1
  if sum > 1.0 { C.full } else { C.rounded(sum) }
}

// Rounding can't take a channel past its alpha, so the package's limit on it changes nothing.
proof fn weighted_channel<C: Floating>(s: C, sa: C, d: C, da: C, weights: (F64, F64)) {
  require C.zero <= s <= sa <= C.full, C.zero <= d <= da <= C.full
  require 0.0 <= weights.0 <= 1.0, 0.0 <= weights.1 <= 1.0

  spec sum = s.widen() * weights.0 + d.widen() * weights.1

  claim saturated<C>(sum) == weighted(s, d, weights)
  claim C.zero <= weighted(s, d, weights) <= weighted(sa, da, weights) <= C.full

  prove 0.0 <= sum <= 3.0
}

// The formula's channel, unless its alpha slipped. Then white stays white, and nothing exceeds it.
spec fn carried<C: Floating>(channel: C, alpha: C, kept_alpha: C) -> C {
  if alpha == kept_alpha { return channel }
  if channel == alpha or channel > kept_alpha { kept_alpha } else { channel }
}

fn operators_follow_the_formula_in_floats<C: Floating>(
  source: Premultiplied<C>,
  backdrop: Premultiplied<C>,
  operator: Operator,
) {
  // `composite` has its own claim about a transparent source.
  require source.alpha != C.zero

  spec weights = fractions(operator, source.alpha.widen(), backdrop.alpha.widen())
  spec colour = source.composite(backdrop, operator)
  spec alpha = weighted(source.alpha, backdrop.alpha, weights)
  spec red = weighted(source.red, backdrop.red, weights)
  spec green = weighted(source.green, backdrop.green, weights)
  spec blue = weighted(source.blue, backdrop.blue, weights)

  // Here the alpha is the one that `operators_keep_alphas` gives, and the formula's may differ.
  spec may_slip = operator is :source_atop | :destination_atop
    or (operator is :destination_over and source.alpha == C.full)

  claim if not may_slip { colour.alpha == alpha } by { cases operator }
  claim if colour.alpha == alpha or alpha != C.zero {
    colour.red == carried(red, alpha, colour.alpha)
      and colour.green == carried(green, alpha, colour.alpha)
      and colour.blue == carried(blue, alpha, colour.alpha)
  } by {
    cases operator
  }

  // This is where the formula underflows.
  claim if colour.alpha != alpha and alpha == C.zero {
    colour == if operator is :source_atop { backdrop } else { source }
  } by {
    cases operator
  }

  spec full = C.full.widen()
  prove identical(full, 1.0) and identical(full * full, 1.0)
  prove 0.0 <= weights.0 <= 1.0 and 0.0 <= weights.1 <= 1.0
  proof weighted_channel(source.alpha, source.alpha, backdrop.alpha, backdrop.alpha, weights)
  proof weighted_channel(source.red, source.alpha, backdrop.red, backdrop.alpha, weights)
  proof weighted_channel(source.green, source.alpha, backdrop.green, backdrop.alpha, weights)
  proof weighted_channel(source.blue, source.alpha, backdrop.blue, backdrop.alpha, weights)
  proof kept_by_the_formula(source.alpha, backdrop.alpha)
}

// With a weight of 1 or 0 for each alpha, the formula gives the one that has to be kept.
proof fn kept_by_the_formula<C: Floating>(sa: C, da: C) {
  require C.zero <= sa <= C.full, C.zero <= da <= C.full

  claim weighted(sa, da, (1.0, 0.0)) == sa and weighted(sa, da, (0.0, 1.0)) == da
  claim if sa == C.full or da == C.full { weighted(sa, da, (1.0, 1.0)) == C.full }

  times_one_is_exact(sa)
  times_one_is_exact(da)
  prove sa.widen() * 1.0 + da.widen() * 0.0 == sa.widen()
  prove sa.widen() * 0.0 + da.widen() * 1.0 == da.widen()
  prove if sa == C.full or da == C.full { sa.widen() * 1.0 + da.widen() * 1.0 >= 1.0 }
}
