// Converting between each pair of many channel types, judged by exact fractions.
import composite { Channel, Premultiplied, Straight }
import random { Rng }
import ./helpers/channels {
  Deep, Downward, Drawn, Faint, Normalised, SixtyBit, Steps, StepsInF64, Unit, UpTo, Vast, Video,
  at_fraction,
}
import ./helpers/colours { premultiplied, straight }
import ./helpers/drawing { any_colour, any_straight }
import ./models/exact { level }
import ./models/fraction { Fraction, ratio }

fn expect_nearest<From: Channel, To: Drawn>(before: From, after: To) {
  if before == From.zero { expect after == To.zero }
  if before == From.full { expect after == To.full }

  error = level(after).minus(level(before)).abs()
  if To.steps is some(steps) {
    expect error.times(ratio(steps)).is_at_most(ratio(500_001, 1_000_000))
    return
  }

  // This is the nearest F32 or F64. A user's float rounds again, or may be finer near underflow.
  rounded = at_fraction<To>(level(before).float())
  allowed = level(rounded).minus(level(before)).abs()
  expect error.is_at_most(allowed.plus(level(before).times(Fraction(3e-16))).plus(Fraction(5e-324)))
}

fn expect_converts<From: Drawn, To: Drawn>(edit rng: Rng) {
  paint = any_straight<From>(edit rng)
  Straight { red, green, blue, alpha } = paint.converted<To>()
  expect_nearest(paint.red, red)
  expect_nearest(paint.green, green)
  expect_nearest(paint.blue, blue)
  expect_nearest(paint.alpha, alpha)

  colour = any_colour<From>(edit rng)
  converted = colour.converted<To>()
  expect_nearest(colour.red, converted.red)
  expect_nearest(colour.green, converted.green)
  expect_nearest(colour.blue, converted.blue)
  expect_nearest(colour.alpha, converted.alpha)
  if colour.red == colour.alpha { expect converted.red == converted.alpha }
}

fn expect_converts_to_each<From: Drawn>(edit rng: Rng) {
  expect_converts<From, u8>(edit rng)
  expect_converts<From, u16>(edit rng)
  expect_converts<From, F32>(edit rng)
  expect_converts<From, F64>(edit rng)
  expect_converts<From, Steps<1>>(edit rng)
  expect_converts<From, Steps<16_777_216>>(edit rng)
  expect_converts<From, Video>(edit rng)
  expect_converts<From, StepsInF64<16_777_215>>(edit rng)
  expect_converts<From, Deep>(edit rng)
  expect_converts<From, Unit<4_294_967_295>>(edit rng)
  expect_converts<From, UpTo<100>>(edit rng)
  expect_converts<From, Normalised>(edit rng)
  expect_converts<From, Faint>(edit rng)
  expect_converts<From, Vast>(edit rng)
}

test "a supplied channel converts to the nearest value of any type" (seed: u64) {
  var rng = random.new(seed)
  expect_converts_to_each<u8>(edit rng)
  expect_converts_to_each<u16>(edit rng)
  expect_converts_to_each<F32>(edit rng)
  expect_converts_to_each<F64>(edit rng)
}

test "a user's integer converts to the nearest value of any type" (seed: u64) {
  var rng = random.new(seed)
  expect_converts_to_each<Video>(edit rng)
  expect_converts_to_each<Deep>(edit rng)
  expect_converts_to_each<Unit<1_000>>(edit rng)
  expect_converts_to_each<Downward<1_000_000_000_000>>(edit rng)
}

test "a user's float of any size converts to the nearest value of any type" (seed: u64) {
  var rng = random.new(seed)
  expect_converts_to_each<UpTo<100>>(edit rng)
  expect_converts_to_each<Normalised>(edit rng)
  expect_converts_to_each<Faint>(edit rng)
  expect_converts_to_each<Vast>(edit rng)
}

fn convert<From: Channel, To: Channel>(channel: From) -> To {
  Straight { red: channel, green: channel, blue: channel, alpha: channel }.converted<To>().red
}

test "a supplied float is the very nearest to an integer or to the other float" (word: u16) {
  expect convert<u16, F64>(word) == F64(word) / 65_535.0
  expect convert<u16, F32>(word) == F32(word) / 65_535.0

  value = (F64(word) / 65_535.0).ldexp(-each(0, 30, 140, 1_060))
  expect convert<F64, F64>(value) == value and convert<F64, F32>(value) == F32(value)
  expect convert<F32, F64>(F32(value)) == F64(F32(value))
}

test "a half goes as the new type rounds it" {
  expect convert<F64, u16>(0.5) == 32_768 and convert<F64, Deep>(0.5) == 0x8000_0000
  expect convert<F64, Downward<255>>(0.5).count == 127
  for below in 0..255 {
    half = Steps<510> { count: 2 * below + 1 }
    expect convert<Steps<510>, u8>(half) == below + 1
    expect convert<Steps<510>, Downward<255>>(half).count == below
    expect convert<Unit<510>, u8>(Unit<510> { count: half.count }) == below + 1
  }

  // An F32's go to the even one.
  expect convert<F64, F32>(0.5 + F64.ldexp(1.0, -25)) == 0.5
}

// The old type has 2 * 65,535 * 23,001 steps, and the new has 65,535 * 65,537.
test "a half is found between two 32-bit channels, whose product is too large for an F64" {
  for odd in 1..131_070 by 262 {
    half = Downward<3_014_741_070> { count: odd * 23_001 }
    expect Int(convert<Downward<3_014_741_070>, Deep>(half)) == (odd * 65_537 + 1) / 2
    expect convert<Downward<3_014_741_070>, Downward<4_294_967_295>>(half).count == odd * 65_537 / 2
  }
}

test "a faint float isn't lost between two types whose fulls are large" {
  expect convert<Vast, Vast>(1e-300) == 1e-300
}

test "an integer that's wider than an F64 keeps its ends, and is as near as one elsewhere" {
  paint = straight<u8>(0, 51, 255, 255)
  wide = paint.converted<SixtyBit>()
  expect wide.red == SixtyBit.zero and wide.blue == SixtyBit.full
  expect (Int(wide.green) - Int(SixtyBit.full) / 5).abs() <= 32
  expect wide.converted<u8>() == paint
}

test "an alpha that rounds to zero takes only a premultiplied colour with it" {
  expect straight<u16>(65_535, 257, 0, 128).converted<u8>() == straight<u8>(255, 1, 0, 0)
  expect premultiplied<u16>(128, 1, 0, 128).converted<u8>() == Premultiplied<u8>.transparent()
}
