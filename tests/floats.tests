// Floats of every size, judged by their relative error, so that a faint colour counts as much as a
// bright one.
import composite { Channel, Mode, Operator, Premultiplied, Straight }
import random { Rng }
import ./exact { Layer, layers, level }
import ./fraction { Fraction }
import ./helpers/channels { Hundredths, UpTo }

trait Floating: Channel {
  // The smallest positive value is 2 to the minus this.
  const depth: Int

  // A result may be off by this part of itself, and by `underflow` more.
  const precision: F64
  const underflow: F64

  rounded(value: F64) -> Self uses nothing
}

// These are half of the gap between two F32s.
F32 is Floating {
  depth = 149
  precision = 6e-8
  underflow = 7.1e-46
  fn rounded(value: F64) -> F32 { F32(value) }
}

F64 is Floating {
  depth = 1074
  precision = 1e-15
  underflow = 1e-307
  fn rounded(value: F64) -> F64 { value }
}

Hundredths<n> is Floating {
  depth = 1074
  precision = 1e-15
  underflow = 1e-307
  fn rounded(value: F64) -> Hundredths<n> { Hundredths<n>(value) }
}

// A channel from zero to full, which is often at an end or very near one.
fn any_level<C: Floating>(edit rng: Rng) -> C {
  part = match rng.below(8) {
    0 => [0.0, 0.25, 0.5, 1.0][rng.below(4)]
    1 => 1.0
    2 => 1.0 - rng.float().ldexp(-rng.below(54))
    3 => rng.float().ldexp(-rng.below(54))
    4 | 5 => rng.float().ldexp(-rng.below(C.depth))
    else => rng.float()
  }

  C.rounded(part * F64(C.full.widen()))
}

fn any_paint<C: Floating>(edit rng: Rng) -> Straight<C> {
  Straight {
    red: any_level<C>(edit rng),
    green: any_level<C>(edit rng),
    blue: any_level<C>(edit rng),
    alpha: any_level<C>(edit rng),
  }
}

fn any_part_of<C: Floating>(alpha: C, edit rng: Rng) -> C {
  C.rounded(level(any_level<C>(edit rng)).float() * F64(alpha.widen()))
}

// This doesn't call `premultiplied`, since a fault there could keep faint colours out of the tests.
fn any_colour<C: Floating>(edit rng: Rng) -> Premultiplied<C> {
  alpha = any_level<C>(edit rng)
  Premultiplied {
    red: any_part_of(alpha, edit rng),
    green: any_part_of(alpha, edit rng),
    blue: any_part_of(alpha, edit rng),
    alpha,
  }
}

fn expect_near<C: Floating>(actual: Fraction, wanted: Fraction, further: F64 = 0.0) {
  allowed = wanted.float() * C.precision + C.underflow + further
  expect actual.minus(wanted).abs().float() <= allowed
}

fn expect_layer<C: Floating>(actual: Layer, wanted: Layer) {
  expect_near<C>(actual.value, wanted.value)
  expect_near<C>(actual.alpha, wanted.alpha)
}

fn expect_straightening<C: Floating>(colour: Premultiplied<C>) {
  // Multiplying by a full that isn't whole can underflow, and dividing by the alpha magnifies that.
  (full, alpha) = (F64(C.full.widen()), F64(colour.alpha.widen()))
  underflow = if full == full.floor() or alpha == 0.0 { 0.0 } else { 5e-324 / alpha }
  paint = colour.straight()
  expect paint.alpha == colour.alpha
  for i, channel in [paint.red, paint.green, paint.blue] {
    expect_near<C>(level(channel), layers(colour)[i].straight(), underflow)
  }
}

fn expect_conversions<C: Floating>(edit rng: Rng) {
  paint = any_paint<C>(edit rng)
  colour = paint.premultiplied()
  expect colour.alpha == paint.alpha
  for i, channel in [paint.red, paint.green, paint.blue] {
    expect_near<C>(layers(colour)[i].value, level(channel).times(level(paint.alpha)))
  }

  expect_straightening(colour)

  opaque = Straight { ..paint, alpha: C.full }
  expect opaque.premultiplied().straight() == opaque
  expect opaque.premultiplied()
    == Premultiplied { red: paint.red, green: paint.green, blue: paint.blue, alpha: C.full }

  // White stays exactly white.
  white = Straight { red: C.full, green: C.full, blue: C.full, alpha: paint.alpha }
  expect white.premultiplied().red == paint.alpha
  if paint.alpha != C.zero { expect white.premultiplied().straight() == white }
}

test "floats of any size convert both ways" (seed: u64) {
  var rng = random.new(seed)
  expect_conversions<F32>(edit rng)
  expect_conversions<F64>(edit rng)
}

fn expect_fading<C: Floating>(edit rng: Rng) {
  (colour, opacity) = (any_colour<C>(edit rng), any_level<C>(edit rng))
  faded = layers(colour.faded(opacity))
  for i, layer in layers(colour) {
    expect_near<C>(faded[i].value, layer.value.times(level(opacity)))
    expect_near<C>(faded[i].alpha, layer.alpha.times(level(opacity)))
  }
}

test "floats of any size fade" (seed: u64) {
  var rng = random.new(seed)
  expect_fading<F32>(edit rng)
  expect_fading<F64>(edit rng)
}

fn expect_operators<C: Floating>(edit rng: Rng) {
  (source, backdrop) = (any_colour<C>(edit rng), any_colour<C>(edit rng))
  (tops, bottoms) = (layers(source), layers(backdrop))
  for operator in Operator.all {
    for i, layer in layers(source.composite(backdrop, operator)) {
      expect_layer<C>(layer, exact.composited(tops[i], bottoms[i], operator))
    }
  }
}

test "each operator follows the standard for floats of any size" (seed: u64) {
  var rng = random.new(seed)
  expect_operators<F32>(edit rng)
  expect_operators<F64>(edit rng)
}

fn expect_mode<C: Floating>(
  source: Premultiplied<C>,
  backdrop: Premultiplied<C>,
  mode: Mode,
  operator: Operator,
) {
  // These two subtract, so a channel can be far smaller than the terms that were rounded.
  overlap = level(source.alpha).times(level(backdrop.alpha)).float()
  cancellation = if mode is :colour_burn | :difference { overlap * F64.precision } else { 0.0 }
  (tops, bottoms) = (layers(source), layers(backdrop))
  for i, layer in layers(source.blend(backdrop, mode, operator)) {
    wanted = exact.blended(tops[i], bottoms[i], mode, operator)
    expect_near<C>(layer.value, wanted.value, cancellation)
    expect_near<C>(layer.alpha, wanted.alpha)
  }
}

test "each mode follows the standard for floats of any size" (seed: u64) {
  var rng = random.new(seed)
  for mode in Mode.all {
    // With source-in, nothing but the overlap is left to hide an error.
    for operator in [:source_in, Operator.all[rng.below(Operator.all.size)]] {
      expect_mode(any_colour<F32>(edit rng), any_colour<F32>(edit rng), mode, operator)
      expect_mode(any_colour<F64>(edit rng), any_colour<F64>(edit rng), mode, operator)
    }
  }
}

fn expect_own_float<C: Floating>(edit rng: Rng) {
  expect_conversions<C>(edit rng)
  expect_straightening(any_colour<C>(edit rng))
  expect_fading<C>(edit rng)
  expect_operators<C>(edit rng)
  for mode in Mode.all {
    operator = Operator.all[rng.below(Operator.all.size)]
    expect_mode(any_colour<C>(edit rng), any_colour<C>(edit rng), mode, operator)
  }
}

// Rounding takes 1.42 * 1.42 / 1.42 above 1.42, and does the opposite for 1.46.
test "a user's float follows the standard, whatever its full is" (seed: u64) {
  var rng = random.new(seed)
  expect_own_float<Hundredths<142>>(edit rng)
  expect_own_float<Hundredths<146>>(edit rng)
  expect_own_float<UpTo<100>>(edit rng)
  expect_own_float<UpTo<255>>(edit rng)
}

// Its channels are white, black and a grey, in any order.
fn any_contrast<C: Floating>(edit rng: Rng) -> Premultiplied<C> {
  alpha = any_level<C>(edit rng)
  var channels = [alpha, C.zero, C.rounded(rng.float() * F64(alpha.widen()))]
  rng.shuffle(edit channels)
  [red, green, blue] = channels
  Premultiplied { red, green, blue, alpha }
}

fn expect_ends_are_exact<C: Floating>(edit rng: Rng, mode: Mode, operator: Operator) {
  (source, backdrop) = (any_contrast<C>(edit rng), any_contrast<C>(edit rng))
  (tops, bottoms) = (layers(source), layers(backdrop))
  for i, layer in layers(source.blend(backdrop, mode, operator)) {
    wanted = exact.blended(tops[i], bottoms[i], mode, operator)
    if wanted.alpha.float() < C.underflow { continue }
    if wanted.value.is_zero() { expect layer.value.is_zero() }

    // A sum that only just saturates is as near to white as any other result is to its answer.
    is_saturated = operator is :plus and wanted.value.complement().is_zero()
    if wanted.alpha.is_at_most(wanted.value) and not is_saturated {
      expect layer.alpha.is_at_most(layer.value)
    }
  }
}

// Colour dodge spares exactly black, and colour burn exactly white. So the least error at either
// end of the range can become the whole range when the next layer is laid.
test "a float that the standard makes white or black is exactly that" (seed: u64) {
  var rng = random.new(seed)
  for mode in Mode.all {
    for operator in [:source_in, :source_over, Operator.all[rng.below(Operator.all.size)]] {
      expect_ends_are_exact<F32>(edit rng, mode, operator)
      expect_ends_are_exact<F64>(edit rng, mode, operator)
      expect_ends_are_exact<UpTo<255>>(edit rng, mode, operator)
    }
  }
}

fn expect_kept<C: Floating>(faint: C) {
  paint = Straight { red: C.full, green: C.zero, blue: C.full, alpha: faint }
  colour = Premultiplied { red: faint, green: C.zero, blue: faint, alpha: faint }
  black = Premultiplied { red: C.zero, green: C.zero, blue: C.zero, alpha: C.full }
  expect paint.premultiplied() == colour and colour.straight() == paint
  expect colour.faded(C.full) == colour
  expect colour.over(black) == Premultiplied { ..colour, alpha: C.full }
}

test "a faint colour isn't lost, down to the smallest float" {
  for depth in 0..=F32.depth { expect_kept(F32(F64.ldexp(1.0, -depth))) }
  for depth in 0..=F64.depth { expect_kept(F64.ldexp(1.0, -depth)) }
}

test "soft light doesn't turn a faint white black" {
  white = Premultiplied<F64> { red: 1.0, green: 1.0, blue: 1.0, alpha: 1.0 }
  faint = white.faded(F64.ldexp(1.0, -700))
  expect white.blend(faint, :soft_light, :source_atop) == faint
  expect faint.blend(white, :soft_light, :source_in) == faint
}

test "two translucent whites that were multiplied aren't then burnt to black" {
  white = Premultiplied<F64> { red: 1.0, green: 1.0, blue: 1.0, alpha: 1.0 }
  black = Premultiplied<F64> { red: 0.0, green: 0.0, blue: 0.0, alpha: 1.0 }
  glaze = white.faded(0.2).blend(white.faded(0.5), :multiply)
  expect black.blend(glaze, :colour_burn, :source_atop) == glaze
}
