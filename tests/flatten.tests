// Any stack, judged by exact fractions.
import composite { Layer, Mode, Straight, flatten, flatten_straight }
import random { Rng }
import ./helpers/channels { Deep, Drawn, Steps, StepsInF64, UpTo, Video }
import ./helpers/drawing { any_channel, any_colour, any_layers, any_straight }
import ./helpers/samples { pixel }
import ./models/exact { level }
import ./models/fraction { Fraction, ratio }
import ./models/model
import ./models/stack_model

// `precision` is the part of itself that a float may be off by.
fn expect_rounded_once<C: Drawn>(actual: C, wanted: Fraction, precision: F64) {
  error = level(actual).minus(wanted).abs().float()
  if C.steps is some(steps) {
    expect error * F64(steps) <= 0.500_001
  } else {
    expect error <= wanted.float() * precision + 1e-44
  }
}

fn expect_as_modelled<C: Drawn>(edit rng: Rng, precision: F64 = 0.0) {
  (layers, backdrop) = (any_layers<C>(edit rng), any_colour<C>(edit rng))
  wanted = stack_model.flattened(layers, backdrop)
  (colour, paint) = (flatten(layers, backdrop), flatten_straight(layers, backdrop))
  expect_rounded_once(colour.alpha, wanted[0].alpha, precision)
  expect paint.alpha == colour.alpha

  for i, channel in [colour.red, colour.green, colour.blue] {
    expect_rounded_once(channel, wanted[i].value, precision)
    if wanted[i].value.is_zero() { expect channel == C.zero }
    if wanted[i].alpha.is_at_most(wanted[i].value) { expect channel == colour.alpha }
  }

  for i, channel in [paint.red, paint.green, paint.blue] {
    straight = if paint.alpha == C.zero { ratio(0) } else { wanted[i].straight() }
    expect_rounded_once(channel, straight, precision)
  }
}

test "a stack of a supplied channel is its exact answer, rounded once" (seed: u64) {
  var rng = random.new(seed)
  expect_as_modelled<u8>(edit rng)
  expect_as_modelled<u16>(edit rng)
  expect_as_modelled<F32>(edit rng, 6e-8)
  expect_as_modelled<F64>(edit rng, 2.3e-16)
}

test "a stack of a user's channel is its exact answer, rounded once" (seed: u64) {
  var rng = random.new(seed)
  expect_as_modelled<Steps<4>>(edit rng)
  expect_as_modelled<Steps<16_777_216>>(edit rng)
  expect_as_modelled<Video>(edit rng)
  expect_as_modelled<StepsInF64<16_777_215>>(edit rng)
  expect_as_modelled<Deep>(edit rng)
  expect_as_modelled<UpTo<100>>(edit rng, 2.3e-16)
}

// Fractions would grow too large here. The model in floats is good to 0.0001 of a 24-bit step.
fn expect_deep_stack_is_close<C: Drawn>(edit rng: Rng) {
  steps = C.steps else panic("it's an integer")
  backdrop = any_colour<C>(edit rng)
  var layers = List<Layer<C>>(), wanted = pixel(backdrop)
  for _ in 0..10_000 {
    // They're faint, so that the lowest still shows.
    paint = Straight { ..any_straight<C>(edit rng), alpha: C.at(F64(1 + rng.below(steps / 100))) }
    (opacity, mask) = (any_channel<C>(edit rng), C.at(F64(steps / 20)))
    mode = [Mode.normal, :multiply, :screen][rng.below(3)]
    layers.push(Layer(:straight(paint), opacity, mask, mode))

    alpha = level(paint.alpha).times(level(opacity)).times(level(mask)).float()
    opaque = pixel(Straight { ..paint, alpha: C.full }.premultiplied())
    wanted = model.blended_over(model.faded(opaque, alpha), wanted, mode)
  }

  expect model.distance(pixel(flatten(layers, backdrop)), wanted) * F64(steps) < 0.501
}

test "10,000 normal, multiply and screen layers are within 0.501 of a step" {
  var rng = random.new(u64(each(0..3)))
  expect_deep_stack_is_close<u8>(edit rng)
  expect_deep_stack_is_close<Steps<16_777_215>>(edit rng)
  expect_deep_stack_is_close<StepsInF64<16_777_215>>(edit rng)
}
