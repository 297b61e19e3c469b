// Converting colours to bytes by a threshold.
import composite { Channel, Premultiplied, Straight }
import random { Rng }
import sim
import tasks
import ./helpers/channels { Deep, Drawn, Faint, Normalised, Steps, Unit, UpTo, Vast, Video }
import ./helpers/colours { premultiplied, straight }
import ./helpers/drawing { any_channel, any_colour, any_straight }
import ./models/exact { level }
import ./models/fraction { Fraction, ratio }

test "a threshold of a half gives the nearest bytes" {
  colour = premultiplied<u16>(25_828, 25_829, 128, 51_400)
  expect colour.dithered(0.5) == premultiplied<u8>(100, 101, 0, 200)
}

test "a channel goes up at as many thresholds as its fraction" {
  sky = premultiplied<u16>(25_764, 25_829, 25_893, 65_535)
  expect sky.dithered(0.2) == premultiplied<u8>(101, 101, 101, 255)
  expect sky.dithered(0.25) == premultiplied<u8>(100, 101, 101, 255)
  expect sky.dithered(0.75) == premultiplied<u8>(100, 100, 101, 255)
  expect sky.dithered(0.8) == premultiplied<u8>(100, 100, 100, 255)

  reds = List.filled_by(64, i => sky.dithered((F64(i) + 0.5) / 64.0).red)
  expect reds.count(red => red == 101) == 16 and reds.count(red => red == 100) == 48
}

test "a fraction that equals the threshold goes up, and alpha isn't dithered" {
  paint = straight<F64>(0.5, 0.25, 0.2, 0.25)
  expect paint.dithered(each(0.0, 0.5)) == straight<u8>(128, 64, 51, 64)
  expect paint.dithered(0.75) == straight<u8>(127, 64, 51, 64)
  expect paint.dithered(1.0) == straight<u8>(127, 63, 51, 64)
}

test "each grey comes back from 32-bit floats unchanged" {
  threshold = each(0.0, 0.5, 1.0)
  for byte in 0..=255 {
    grey = straight<u8>(F64(byte), F64(byte), F64(byte))
    expect grey.converted<F32>().dithered(threshold) == grey
    expect grey.premultiplied().converted<F32>().dithered(threshold) == grey.premultiplied()
  }
}

test "a channel whose zero isn't 0 is dithered" {
  azure = straight<Video>(0, 110, 219)  // Its levels are 16, 126 and 235.
  expect azure.dithered(0.05) == straight<u8>(0, 129, 255, 255)
}

test "a threshold outside 0 to 1 panics, even for bytes" {
  threshold = each(-0.1, 1.5, F64.nan())
  (bytes, floats) = (Premultiplied<u8>.transparent(), straight<F32>(0.5, 0.25, 0.0, 1.0))
  sim.allow_panics(4)
  expect tasks.isolated(() => bytes.dithered(threshold)) fails _
  expect tasks.isolated(() => bytes.straight().dithered(threshold)) fails _
  expect tasks.isolated(() => floats.dithered(threshold)) fails _
  expect tasks.isolated(() => floats.premultiplied().dithered(threshold)) fails _
}

// The alpha is 100.4 in bytes, and the red is 100.3.
test "a premultiplied channel doesn't go up past its alpha" {
  colour = premultiplied<u16>(25_777, 25_803, 25_600, 25_803)
  expect colour.dithered(0.1) == premultiplied<u8>(100, 100, 100, 100)
  expect premultiplied<u16>(100, 0, 1, 101).dithered(0.0) == Premultiplied<u8>.transparent()
}

// The alpha is 100.6 in bytes.
test "a translucent white stays white, so that a colour burn spares it" {
  veil = premultiplied<u16>(25_854, 25_854, 25_854, 25_854).dithered(each(0.0, 0.5, 0.9, 1.0))
  expect veil == premultiplied<u8>(101, 101, 101, 101)
  expect premultiplied<u8>(0, 0, 0, 255).blend(veil, :colour_burn, :source_atop) == veil
}

fn dither<C: Channel>(channel: C, threshold: F64) -> u8 {
  Straight { red: channel, green: channel, blue: channel, alpha: C.full }.dithered(threshold).red
}

test "a value is a byte within a thousandth of a step, and no further" {
  for below in 0..255 {
    (start, end) = (below * 1_000, (below + 1) * 1_000)
    expect dither(Steps<255_000> { count: start + 1 }, 0.0) == below
    expect dither(Steps<255_000> { count: end - 1 }, 1.0) == below + 1
    expect dither((F64(below) + 0.001_000_001) / 255.0, 0.0) == below + 1
    expect dither((F64(below) + 0.998_999_999) / 255.0, 1.0) == below
  }
}

test "a fraction that equals the threshold goes up, even if a float can't hold the value" {
  tenths = each(1..10)
  for below in 0..255 {
    expect dither(Steps<2_550> { count: below * 10 + tenths }, F64(tenths) / 10.0) == below + 1
    expect dither(Unit<2_550> { count: below * 10 + tenths }, F64(tenths) / 10.0) == below + 1
  }
}

// README.md's rule, in exact fractions.
fn wanted_byte(value: Fraction, threshold: Fraction) -> u8 {
  nearest = value.float().round()
  if value.minus(Fraction(nearest)).abs().is_at_most(ratio(1, 1_000)) { return u8(nearest) }

  below = value.float().floor()
  u8(if threshold.is_at_most(value.minus(Fraction(below))) { below + 1.0 } else { below })
}

// A value that's short of the threshold by under a millionth may go up too.
fn expect_dithered<C: Channel>(before: C, after: u8, threshold: F64, limit: u8) {
  value = level(before).times(ratio(255))
  lowered = Fraction(threshold).minus(ratio(1, 1_000_000))
  expect after == min(wanted_byte(value, Fraction(threshold)), limit)
    or after == min(wanted_byte(value, lowered), limit)
  expect not ratio(1).is_at_most(value.minus(ratio(after)).abs())
}

fn expect_dithers<C: Drawn>(edit rng: Rng) {
  threshold = if rng.below(2) == 0 { rng.float() } else { any_channel<F64>(edit rng) }
  paint = any_straight<C>(edit rng)
  dithered = paint.dithered(threshold)
  expect dithered.alpha == paint.converted<u8>().alpha
  expect_dithered(paint.red, dithered.red, threshold, 255)
  expect_dithered(paint.green, dithered.green, threshold, 255)
  expect_dithered(paint.blue, dithered.blue, threshold, 255)

  colour = any_colour<C>(edit rng)
  Premultiplied { red, green, blue, alpha } = colour.dithered(threshold)
  expect alpha == colour.converted<u8>().alpha
  for (before, after) in [(colour.red, red), (colour.green, green), (colour.blue, blue)] {
    if before == colour.alpha {
      expect after == alpha
    } else {
      expect_dithered(before, after, threshold, alpha)
    }
  }
}

test "any channel is dithered by the rule, and to less than a step from its value" (seed: u64) {
  var rng = random.new(seed)
  expect_dithers<u8>(edit rng)
  expect_dithers<u16>(edit rng)
  expect_dithers<F32>(edit rng)
  expect_dithers<F64>(edit rng)
  expect_dithers<Steps<4>>(edit rng)
  expect_dithers<Video>(edit rng)
  expect_dithers<Deep>(edit rng)
  expect_dithers<Unit<1_000>>(edit rng)
  expect_dithers<UpTo<100>>(edit rng)
  expect_dithers<Normalised>(edit rng)
  expect_dithers<Faint>(edit rng)
  expect_dithers<Vast>(edit rng)
}
