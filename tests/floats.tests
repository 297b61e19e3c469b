// Floats of every size, judged by their relative error, so that a faint colour counts as much as a
// bright one.
import composite { Mode, Operator, Premultiplied, Straight }
import random { Rng }
import ./helpers/channels { Drawn, Hundredths, UpTo, at_fraction }
import ./models/exact { Tone, level, tones }
import ./models/fraction { Fraction }

// A float's result may be off by `precision` of itself, and by `underflow` more.
trait Accurate: Drawn {
  const precision: F64 = 1e-15
  const underflow: F64 = 1e-307
}

F64 is Accurate
Hundredths<n> is Accurate

// These are half of the gap between two F32s.
F32 is Accurate {
  precision = 6e-8
  underflow = 7.1e-46
}

// A channel from zero to full, which is often at an end or very near one.
fn channel_of_any_size<C: Drawn>(edit rng: Rng) -> C {
  part = match rng.below(8) {
    0 => [0.0, 0.25, 0.5, 1.0][rng.below(4)]
    1 => 1.0
    2 => 1.0 - rng.float().ldexp(-rng.below(54))
    3 => rng.float().ldexp(-rng.below(54))
    4 | 5 => rng.float().ldexp(-rng.below(C.underflow_depth))
    else => rng.float()
  }

  at_fraction<C>(part)
}

fn paint_of_any_size<C: Drawn>(edit rng: Rng) -> Straight<C> {
  Straight {
    red: channel_of_any_size<C>(edit rng),
    green: channel_of_any_size<C>(edit rng),
    blue: channel_of_any_size<C>(edit rng),
    alpha: channel_of_any_size<C>(edit rng),
  }
}

fn any_part_of<C: Drawn>(alpha: C, edit rng: Rng) -> C {
  C.at(level(channel_of_any_size<C>(edit rng)).float() * F64(alpha.widen()))
}

// This doesn't call `premultiplied`, since a fault there could keep faint colours out of the tests.
fn colour_of_any_size<C: Drawn>(edit rng: Rng) -> Premultiplied<C> {
  alpha = channel_of_any_size<C>(edit rng)
  Premultiplied {
    red: any_part_of(alpha, edit rng),
    green: any_part_of(alpha, edit rng),
    blue: any_part_of(alpha, edit rng),
    alpha,
  }
}

fn expect_near<C: Accurate>(actual: Fraction, wanted: Fraction, further: F64 = 0.0) {
  allowed = wanted.float() * C.precision + C.underflow + further
  expect actual.minus(wanted).abs().float() <= allowed
}

fn expect_tone<C: Accurate>(actual: Tone, wanted: Tone) {
  expect_near<C>(actual.value, wanted.value)
  expect_near<C>(actual.alpha, wanted.alpha)
}

fn expect_straightening<C: Accurate>(colour: Premultiplied<C>) {
  // Multiplying by a full that isn't whole can underflow, and dividing by the alpha magnifies that.
  (full, alpha) = (F64(C.full.widen()), F64(colour.alpha.widen()))
  underflow = if full == full.floor() or alpha == 0.0 { 0.0 } else { 5e-324 / alpha }
  paint = colour.straight()
  expect paint.alpha == colour.alpha
  for i, channel in [paint.red, paint.green, paint.blue] {
    expect_near<C>(level(channel), tones(colour)[i].straight(), underflow)
  }
}

fn expect_conversions<C: Accurate>(edit rng: Rng) {
  paint = paint_of_any_size<C>(edit rng)
  colour = paint.premultiplied()
  expect colour.alpha == paint.alpha
  for i, channel in [paint.red, paint.green, paint.blue] {
    expect_near<C>(tones(colour)[i].value, level(channel).times(level(paint.alpha)))
  }

  expect_straightening(colour)

  opaque = Straight { ..paint, alpha: C.full }
  expect opaque.premultiplied().straight() == opaque
  expect opaque.premultiplied()
    == Premultiplied { red: paint.red, green: paint.green, blue: paint.blue, alpha: C.full }

  // White stays exactly white.
  white = Straight { red: C.full, green: C.full, blue: C.full, alpha: paint.alpha }
  expect white.premultiplied().red == paint.alpha
  if paint.alpha != C.zero { expect white.premultiplied().straight() == white }
}

test "floats of any size convert both ways" (seed: u64) {
  var rng = random.new(seed)
  expect_conversions<F32>(edit rng)
  expect_conversions<F64>(edit rng)
}

fn expect_fading<C: Accurate>(edit rng: Rng) {
  (colour, opacity) = (colour_of_any_size<C>(edit rng), channel_of_any_size<C>(edit rng))
  faded = tones(colour.faded(opacity))
  for i, tone in tones(colour) {
    expect_near<C>(faded[i].value, tone.value.times(level(opacity)))
    expect_near<C>(faded[i].alpha, tone.alpha.times(level(opacity)))
  }
}

test "floats of any size fade" (seed: u64) {
  var rng = random.new(seed)
  expect_fading<F32>(edit rng)
  expect_fading<F64>(edit rng)
}

fn expect_operators<C: Accurate>(edit rng: Rng) {
  (source, backdrop) = (colour_of_any_size<C>(edit rng), colour_of_any_size<C>(edit rng))
  (tops, bottoms) = (tones(source), tones(backdrop))
  for operator in Operator.all {
    for i, tone in tones(source.composite(backdrop, operator)) {
      expect_tone<C>(tone, exact.composited(tops[i], bottoms[i], operator))
    }
  }
}

test "each operator follows the standard for floats of any size" (seed: u64) {
  var rng = random.new(seed)
  expect_operators<F32>(edit rng)
  expect_operators<F64>(edit rng)
}

fn expect_mode<C: Accurate>(
  source: Premultiplied<C>,
  backdrop: Premultiplied<C>,
  mode: Mode,
  operator: Operator,
) {
  // These two subtract, so a channel can be far smaller than the terms that were rounded.
  overlap = level(source.alpha).times(level(backdrop.alpha)).float()
  cancellation = if mode is :colour_burn | :difference { overlap * F64.precision } else { 0.0 }
  (tops, bottoms) = (tones(source), tones(backdrop))
  for i, tone in tones(source.blend(backdrop, mode, operator)) {
    wanted = exact.blended(tops[i], bottoms[i], mode, operator)
    expect_near<C>(tone.value, wanted.value, cancellation)
    expect_near<C>(tone.alpha, wanted.alpha)
  }
}

test "each mode follows the standard for floats of any size" (seed: u64) {
  var rng = random.new(seed)
  for mode in Mode.all {
    // With source-in, nothing but the overlap is left to hide an error.
    for operator in [:source_in, Operator.all[rng.below(Operator.all.size)]] {
      expect_mode(
        colour_of_any_size<F32>(edit rng),
        colour_of_any_size<F32>(edit rng),
        mode,
        operator,
      )
      expect_mode(
        colour_of_any_size<F64>(edit rng),
        colour_of_any_size<F64>(edit rng),
        mode,
        operator,
      )
    }
  }
}

fn expect_own_float<C: Accurate>(edit rng: Rng) {
  expect_conversions<C>(edit rng)
  expect_straightening(colour_of_any_size<C>(edit rng))
  expect_fading<C>(edit rng)
  expect_operators<C>(edit rng)
  for mode in Mode.all {
    operator = Operator.all[rng.below(Operator.all.size)]
    expect_mode(colour_of_any_size<C>(edit rng), colour_of_any_size<C>(edit rng), mode, operator)
  }
}

// Rounding takes 1.42 * 1.42 / 1.42 above 1.42, and does the opposite for 1.46.
test "a user's float follows the standard, whatever its full is" (seed: u64) {
  var rng = random.new(seed)
  expect_own_float<Hundredths<142>>(edit rng)
  expect_own_float<Hundredths<146>>(edit rng)
  expect_own_float<UpTo<100>>(edit rng)
  expect_own_float<UpTo<255>>(edit rng)
}

// Its channels are white, black and a grey, in any order.
fn any_contrast<C: Drawn>(edit rng: Rng) -> Premultiplied<C> {
  alpha = channel_of_any_size<C>(edit rng)
  var channels = [alpha, C.zero, C.at(rng.float() * F64(alpha.widen()))]
  rng.shuffle(edit channels)
  [red, green, blue] = channels
  Premultiplied { red, green, blue, alpha }
}

fn expect_ends_are_exact<C: Accurate>(edit rng: Rng, mode: Mode, operator: Operator) {
  (source, backdrop) = (any_contrast<C>(edit rng), any_contrast<C>(edit rng))
  (tops, bottoms) = (tones(source), tones(backdrop))
  for i, tone in tones(source.blend(backdrop, mode, operator)) {
    wanted = exact.blended(tops[i], bottoms[i], mode, operator)
    if wanted.alpha.float() < C.underflow { continue }
    if wanted.value.is_zero() { expect tone.value.is_zero() }

    // A sum that only just saturates is as near to white as any other result is to its answer.
    is_saturated = operator is :plus and wanted.value.complement().is_zero()
    if wanted.alpha.is_at_most(wanted.value) and not is_saturated {
      expect tone.alpha.is_at_most(tone.value)
    }
  }
}

// Colour dodge spares exactly black, and colour burn exactly white. So the least error at either
// end of the range can become the whole range when the next layer is laid.
test "a float that the standard makes white or black is exactly that" (seed: u64) {
  var rng = random.new(seed)
  for mode in Mode.all {
    for operator in [:source_in, :source_over, Operator.all[rng.below(Operator.all.size)]] {
      expect_ends_are_exact<F32>(edit rng, mode, operator)
      expect_ends_are_exact<F64>(edit rng, mode, operator)
      expect_ends_are_exact<UpTo<255>>(edit rng, mode, operator)
    }
  }
}

fn expect_kept<C: Drawn>(faint: C) {
  paint = Straight { red: C.full, green: C.zero, blue: C.full, alpha: faint }
  colour = Premultiplied { red: faint, green: C.zero, blue: faint, alpha: faint }
  black = Premultiplied { red: C.zero, green: C.zero, blue: C.zero, alpha: C.full }
  expect paint.premultiplied() == colour and colour.straight() == paint
  expect colour.faded(C.full) == colour
  expect colour.over(black) == Premultiplied { ..colour, alpha: C.full }
}

fn expect_any_faint_kept<C: Drawn>() {
  for depth in 0..=C.underflow_depth { expect_kept(C.at(F64.ldexp(1.0, -depth))) }
}

test "a faint colour isn't lost, down to the smallest float" {
  expect_any_faint_kept<F32>()
  expect_any_faint_kept<F64>()
}

test "soft light doesn't turn a faint white black" {
  white = Premultiplied<F64> { red: 1.0, green: 1.0, blue: 1.0, alpha: 1.0 }
  faint = white.faded(F64.ldexp(1.0, -700))
  expect white.blend(faint, :soft_light, :source_atop) == faint
  expect faint.blend(white, :soft_light, :source_in) == faint
}

test "two translucent whites that were multiplied aren't then burnt to black" {
  white = Premultiplied<F64> { red: 1.0, green: 1.0, blue: 1.0, alpha: 1.0 }
  black = Premultiplied<F64> { red: 0.0, green: 0.0, blue: 0.0, alpha: 1.0 }
  glaze = white.faded(0.2).blend(white.faded(0.5), :multiply)
  expect black.blend(glaze, :colour_burn, :source_atop) == glaze
}
