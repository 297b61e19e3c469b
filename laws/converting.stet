// What converting between channel types gives, with and without dither.

part of proved

// These calls only choose the types. Each law is then proved for any arguments of those types.
pub fn with_pairs_of_channels(
  bytes: Inputs<u8>,
  words: Inputs<u16>,
  singles: Inputs<F32>,
  doubles: Inputs<F64>,
  threshold: F64,
) {
  require 0.0 <= threshold <= 1.0

  use_converting_laws(bytes, threshold)
  use_converting_laws(words, threshold)
  use_converting_laws(singles, threshold)
  use_converting_laws(doubles, threshold)
}

fn use_converting_laws<C: Channel>(inputs: Inputs<C>, threshold: F64) {
  require 0.0 <= threshold <= 1.0

  Inputs { paint, source, .. } = inputs
  converting_keeps_the_ends<C, u8>(paint, source)
  converting_keeps_the_ends<C, u16>(paint, source)
  converting_keeps_the_ends<C, F32>(paint, source)
  converting_keeps_the_ends<C, F64>(paint, source)
  converting_rounds_to_nearest<C, u8>(paint, source)
  converting_rounds_to_nearest<C, u16>(paint, source)
  dithering_stays_within_a_step(paint, source, threshold)
  dithering_keeps_alpha_and_white(paint, source, threshold)
  bytes_come_back<C>(paint.converted<u8>(), source.converted<u8>(), threshold)
}

// Whether zero stayed zero and white stayed white, which is the alpha if it's premultiplied.
spec fn keeps_ends<From: Channel, To: Channel>(
  before: From,
  white: From,
  after: To,
  new_white: To,
) -> Bool {
  (before != From.zero or after == To.zero) and (before != white or after == new_white)
}

fn converting_keeps_the_ends<From: Channel, To: Channel>(
  paint: Straight<From>,
  colour: Premultiplied<From>,
) {
  spec straight = paint.converted<To>()
  spec new = colour.converted<To>()

  claim keeps_ends(paint.red, From.full, straight.red, To.full)
  claim keeps_ends(paint.green, From.full, straight.green, To.full)
  claim keeps_ends(paint.blue, From.full, straight.blue, To.full)
  claim keeps_ends(paint.alpha, From.full, straight.alpha, To.full)
  claim keeps_ends(colour.red, colour.alpha, new.red, new.alpha)
  claim keeps_ends(colour.green, colour.alpha, new.green, new.alpha)
  claim keeps_ends(colour.blue, colour.alpha, new.blue, new.alpha)
  claim keeps_ends(colour.alpha, From.full, new.alpha, To.full)
}

// A channel's value, in an integer type's steps.
spec fn in_steps<From: Channel, To: Channel of Int>(channel: From) -> F64 {
  F64(channel.widen()) * F64(To.full.widen()) / F64(From.full.widen())
}

// How many steps a converted integer is from the value that it came from.
spec fn steps_off<From: Channel, To: Channel of Int>(before: From, after: To) -> F64 {
  (F64(after.widen()) - in_steps<From, To>(before)).abs()
}

fn converting_rounds_to_nearest<From: Channel, To: Channel of Int>(
  paint: Straight<From>,
  colour: Premultiplied<From>,
) {
  spec straight = paint.converted<To>()
  spec new = colour.converted<To>()

  claim steps_off(paint.red, straight.red) <= 0.500_001
  claim steps_off(paint.green, straight.green) <= 0.500_001
  claim steps_off(paint.blue, straight.blue) <= 0.500_001
  claim steps_off(paint.alpha, straight.alpha) <= 0.500_001
  claim steps_off(colour.red, new.red) <= 0.500_001
  claim steps_off(colour.green, new.green) <= 0.500_001
  claim steps_off(colour.blue, new.blue) <= 0.500_001
  claim steps_off(colour.alpha, new.alpha) <= 0.500_001

  // Each channel is converted by itself, and a premultiplied one is then limited to its alpha.
  proof converted_channel<From, To>(paint.red)
  proof converted_channel<From, To>(paint.green)
  proof converted_channel<From, To>(paint.blue)
  proof converted_channel<From, To>(paint.alpha)
  proof converted_channel<From, To>(colour.red)
  proof converted_channel<From, To>(colour.green)
  proof converted_channel<From, To>(colour.blue)
  proof converted_channel<From, To>(colour.alpha)
  proof limited_channel(colour.red, colour.alpha, convert<From, To>(colour.red))
  proof limited_channel(colour.green, colour.alpha, convert<From, To>(colour.green))
  proof limited_channel(colour.blue, colour.alpha, convert<From, To>(colour.blue))
}

proof fn converted_channel<From: Channel, To: Channel of Int>(channel: From) {
  require From.zero <= channel <= From.full

  claim steps_off(channel, convert<From, To>(channel)) <= 0.500_000_1

  spec level = rescaled<From, To>(channel).high
  rounded_float<To>(level)
  if channel == From.zero or channel == From.full { return }
  prove convert<From, To>(channel) == nearest_to_float<To>(level)
}

proof fn rounded_float<C: Channel of Int>(value: F64) {
  require -0.1 <= value <= F64(C.full.widen()) + 0.1

  claim (F64(nearest_to_float<C>(value).widen()) - value).abs() <= 0.500_000_01

  if not (0.0 < value < F64(C.full.widen())) { return }
  spec (low, high) = (Int((value + value).floor()), Int((value + value).ceil()))
  spec step = nearest_to_float<C>(value).widen()
  prove low <= high <= low + 1
  prove 2 * step - 1 <= low and high <= 2 * step + 1
}

// Limiting a channel to its alpha takes it no further off than the alpha is.
proof fn limited_channel<From: Channel, To: Channel of Int>(channel: From, alpha: From, new: To) {
  require From.zero <= channel <= alpha <= From.full, steps_off(channel, new) <= 0.999_1

  spec new_alpha = convert<From, To>(alpha)

  claim if new_alpha < new { steps_off(channel, new_alpha) <= 0.500_001 }

  if not (new_alpha < new) { return }
  converted_channel<From, To>(alpha)
  prove in_steps<From, To>(channel) <= in_steps<From, To>(alpha) + 1e-9
  prove F64(new_alpha.widen()) + 1.0 <= F64(new.widen())
}

fn dithering_stays_within_a_step<C: Channel>(
  paint: Straight<C>,
  colour: Premultiplied<C>,
  threshold: F64,
) {
  require 0.0 <= threshold <= 1.0

  spec straight = paint.dithered(threshold)
  spec new = colour.dithered(threshold)

  claim steps_off(paint.red, straight.red) <= 0.999_1
  claim steps_off(paint.green, straight.green) <= 0.999_1
  claim steps_off(paint.blue, straight.blue) <= 0.999_1
  claim steps_off(colour.red, new.red) <= 0.999_1
  claim steps_off(colour.green, new.green) <= 0.999_1
  claim steps_off(colour.blue, new.blue) <= 0.999_1

  proof dithered_channel(paint.red, threshold)
  proof dithered_channel(paint.green, threshold)
  proof dithered_channel(paint.blue, threshold)
  proof dithered_channel(colour.red, threshold)
  proof dithered_channel(colour.green, threshold)
  proof dithered_channel(colour.blue, threshold)
  proof limited_channel(colour.red, colour.alpha, dither(colour.red, threshold))
  proof limited_channel(colour.green, colour.alpha, dither(colour.green, threshold))
  proof limited_channel(colour.blue, colour.alpha, dither(colour.blue, threshold))
}

proof fn dithered_channel<C: Channel>(channel: C, threshold: F64) {
  require C.zero <= channel <= C.full

  claim steps_off(channel, dither(channel, threshold)) <= 0.999_1
  claim keeps_ends(channel, C.full, dither(channel, threshold), u8.full)

  spec byte = dither(channel, threshold)
  prove (rescaled<C, u8>(channel).high - in_steps<C, u8>(channel)).abs() <= 1e-9
  prove steps_off(channel, byte) <= 0.999_1
  if channel == C.zero { only_byte_near(channel, 0, byte) }
  if channel == C.full { only_byte_near(channel, 255, byte) }
}

// If a channel is very nearly a byte, no other byte is within a step of it.
proof fn only_byte_near<C: Channel>(channel: C, exact: u8, byte: u8) {
  require C.zero <= channel <= C.full
  require steps_off(channel, exact) <= 0.000_1, steps_off(channel, byte) <= 0.999_1

  claim byte == exact
}

fn dithering_keeps_alpha_and_white<C: Channel>(
  paint: Straight<C>,
  colour: Premultiplied<C>,
  threshold: F64,
) {
  require 0.0 <= threshold <= 1.0

  spec straight = paint.dithered(threshold)
  spec new = colour.dithered(threshold)

  claim straight.alpha == paint.converted<u8>().alpha
  claim new.alpha == colour.converted<u8>().alpha
  claim keeps_ends(paint.red, C.full, straight.red, u8.full)
  claim keeps_ends(paint.green, C.full, straight.green, u8.full)
  claim keeps_ends(paint.blue, C.full, straight.blue, u8.full)
  claim keeps_ends(colour.red, colour.alpha, new.red, new.alpha)
  claim keeps_ends(colour.green, colour.alpha, new.green, new.alpha)
  claim keeps_ends(colour.blue, colour.alpha, new.blue, new.alpha)

  proof dithered_channel(paint.red, threshold)
  proof dithered_channel(paint.green, threshold)
  proof dithered_channel(paint.blue, threshold)
  proof dithered_channel(colour.red, threshold)
  proof dithered_channel(colour.green, threshold)
  proof dithered_channel(colour.blue, threshold)
}

fn bytes_come_back<C: Channel>(paint: Straight<u8>, colour: Premultiplied<u8>, threshold: F64) {
  require 0.0 <= threshold <= 1.0

  claim paint.converted<C>().converted<u8>() == paint
  claim colour.converted<C>().converted<u8>() == colour
  claim paint.converted<C>().dithered(threshold) == paint
  claim colour.converted<C>().dithered(threshold) == colour

  proof byte_comes_back<C>(paint.red, threshold)
  proof byte_comes_back<C>(paint.green, threshold)
  proof byte_comes_back<C>(paint.blue, threshold)
  proof byte_comes_back<C>(paint.alpha, threshold)
  proof byte_comes_back<C>(colour.red, threshold)
  proof byte_comes_back<C>(colour.green, threshold)
  proof byte_comes_back<C>(colour.blue, threshold)
  proof byte_comes_back<C>(colour.alpha, threshold)
  proof bytes_stay_in_order<C>(colour.red, colour.alpha)
  proof bytes_stay_in_order<C>(colour.green, colour.alpha)
  proof bytes_stay_in_order<C>(colour.blue, colour.alpha)
}

proof fn byte_comes_back<C: Channel>(byte: u8, threshold: F64) {
  spec there = convert<u8, C>(byte)

  claim convert<C, u8>(there) == byte
  claim dither(there, threshold) == byte

  byte_is_kept<C>(byte)
  converted_channel<C, u8>(there)
  dithered_channel(there, threshold)
  only_byte_near(there, byte, convert<C, u8>(there))
  only_byte_near(there, byte, dither(there, threshold))
}

// So a channel that was under its alpha is neither limited nor taken for white on the way back.
proof fn bytes_stay_in_order<C: Channel>(lower: u8, higher: u8) {
  claim if lower < higher { convert<u8, C>(lower) < convert<u8, C>(higher) }

  if lower >= higher { return }
  byte_is_kept<C>(lower)
  byte_is_kept<C>(higher)
  prove F64(lower) + 1.0 <= F64(higher)
  prove F64(convert<u8, C>(lower).widen()) < F64(convert<u8, C>(higher).widen())
}

proof fn byte_is_kept<C: Channel>(byte: u8) {
  claim steps_off(convert<u8, C>(byte), byte) <= 0.000_1

  byte_in_integers(byte)
}

proof fn byte_in_integers(byte: u8) {
  claim convert<u8, u8>(byte) == byte
  claim convert<u8, u16>(byte) == 257 * Int(byte)

  converted_channel<u8, u8>(byte)
  converted_channel<u8, u16>(byte)
  prove (F64(convert<u8, u8>(byte)) - F64(byte)).abs() <= 0.6
  prove (F64(convert<u8, u16>(byte)) - F64(257 * Int(byte))).abs() <= 0.6
}
