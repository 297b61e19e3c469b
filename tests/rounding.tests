// How integer channels with any number of steps round, judged by exact fractions.
import composite { Channel, Mode, Operator, Premultiplied }
import random { Rng }
import ./helpers/channels { Drawn, Steps, Tenths, TenthsDown }
import ./helpers/colours { grey }
import ./models/exact { tones }
import ./models/fraction { Fraction, ratio }

fn grey_steps<C: Drawn>(level: Int, alpha: Int) -> Premultiplied<C> {
  grey<C>(F64(level), F64(alpha))
}

// By how many steps the result's red is above the standard's.
fn error<C: Channel>(
  source: Premultiplied<C>,
  backdrop: Premultiplied<C>,
  mode: Mode,
  operator: Operator,
) -> Fraction {
  wanted = exact.blended(tones(source)[0], tones(backdrop)[0], mode, operator)
  actual = exact.level(source.blend(backdrop, mode, operator).red)
  actual.minus(wanted.value).times(Fraction(F64(C.full.widen())))
}

fn expect_rounded<C: Channel of Int>(
  source: Premultiplied<C>,
  backdrop: Premultiplied<C>,
  mode: Mode,
  operator: Operator = :source_over,
) {
  steps = error(source, backdrop, mode, operator)
  if mode is :soft_light {
    expect steps.abs().is_at_most(ratio(1, 2).plus(ratio(3, 2 * C.full.widen())))
  } else {
    // Halves go up.
    expect steps.is_at_most(ratio(1, 2)) and not steps.is_at_most(ratio(-1, 2))
  }
}

fn all_greys<C: Drawn>() -> List<Premultiplied<C>> {
  full = C.steps else panic("it's an integer")
  var greys = List<Premultiplied<C>>()
  for alpha in 0..=full {
    for level in 0..=alpha { greys.push(grey_steps<C>(level, alpha)) }
  }

  greys
}

fn expect_all_rounded<C: Drawn of Int>(mode: Mode, operator: Operator = :source_over) {
  greys = all_greys<C>()
  for source in greys {
    for backdrop in greys { expect_rounded(source, backdrop, mode, operator) }
  }
}

// With so few steps, a rounding on the way often changes the result, and ties are common.
test "every pair of colours is rounded as promised, in a channel with few steps" {
  mode = each(Mode.all)
  for operator in Operator.all {
    expect_all_rounded<Steps<1>>(mode, operator)
    expect_all_rounded<Steps<4>>(mode, operator)
  }

  expect_all_rounded<Steps<7>>(mode)
  expect_all_rounded<Steps<10>>(mode)
}

fn any_grey<C: Drawn of Int>(edit rng: Rng) -> Premultiplied<C> {
  alpha = rng.below(C.full.widen() + 1)
  grey_steps<C>(rng.below(alpha + 1), alpha)
}

fn expect_any_rounded<C: Drawn of Int>(edit rng: Rng) {
  (source, backdrop) = (any_grey<C>(edit rng), any_grey<C>(edit rng))
  for mode in Mode.all {
    expect_rounded(source, backdrop, mode)
    expect_rounded(source, backdrop, mode, Operator.all[rng.below(Operator.all.size)])
  }
}

test "a channel with many steps is rounded as promised" (seed: u64) {
  var rng = random.new(seed)
  expect_any_rounded<Steps<219>>(edit rng)
  expect_any_rounded<u8>(edit rng)
  expect_any_rounded<Steps<32_768>>(edit rng)
  expect_any_rounded<u16>(edit rng)
  expect_any_rounded<Steps<1_048_576>>(edit rng)
}

test "a channel of 21 to 24 bits is rounded as promised" (seed: u64) {
  var rng = random.new(seed)
  expect_any_rounded<Steps<2_097_151>>(edit rng)
  expect_any_rounded<Steps<10_000_000>>(edit rng)
  expect_any_rounded<Steps<16_777_215>>(edit rng)
  expect_any_rounded<Steps<16_777_216>>(edit rng)
}

// The products are largest at the ends of the range, and where a formula changes.
fn expect_edges_rounded<C: Drawn of Int>(mode: Mode) {
  full = C.full.widen()
  var greys = List<Premultiplied<C>>()
  for alpha in [1, full - 1, full] {
    for level in [0, 1, alpha / 8, alpha / 4, alpha / 4 + 1, alpha / 2, alpha - 1, alpha] {
      greys.push(grey_steps<C>(level, alpha))
    }
  }

  for source in greys {
    for backdrop in greys { expect_rounded(source, backdrop, mode) }
  }
}

test "the largest products of a wide channel are rounded as promised" {
  mode = each(Mode.all)
  expect_edges_rounded<Steps<1_048_576>>(mode)
  expect_edges_rounded<Steps<1_048_577>>(mode)
  expect_edges_rounded<Steps<2_097_152>>(mode)
  expect_edges_rounded<Steps<16_777_215>>(mode)
  expect_edges_rounded<Steps<16_777_216>>(mode)
}

test "a colour burn that's just under a half rounds down, though full is even" {
  light = grey_steps<Steps<32_768>>(11_326, 11_327)
  base = grey_steps<Steps<32_768>>(16_385, 32_768)
  expect light.blend(base, :colour_burn).red.count == 16_384  // The formula gives 16,384.49998...
}

fn expect_all_within<C: Channel>(greys: [Premultiplied<C>], mode: Mode, allowed: Fraction) {
  for source in greys {
    for backdrop in greys {
      expect error(source, backdrop, mode, :source_over).abs().is_at_most(allowed)
    }
  }
}

test "with other arithmetic or another rule for halves, dodge and burn add 1 / full at most" {
  mode = each(Mode.all)
  further = match mode {
    :colour_dodge | :colour_burn => ratio(1, 10)
    :soft_light => ratio(3, 20)
    else => ratio(0)
  }

  allowed = ratio(1, 2).plus(further)
  expect_all_within(all_greys<Tenths>(), mode, allowed)
  expect_all_within(all_greys<TenthsDown>(), mode, allowed)
}

fn grey_24(level: F64, alpha: F64? = none) -> Premultiplied<Steps<16_777_215>> {
  grey<Steps<16_777_215>>(level, alpha)
}

test "a 24-bit channel that uses Int dodges and burns" {
  // The formula gives 8,388,608.50000006.
  expect grey_24(8_388_608).blend(grey_24(4_194_304), :colour_dodge) == grey_24(8_388_609)
  expect grey_24(12_000_000).blend(grey_24(10_000_000), :colour_burn) == grey_24(7_301_982)
  expect grey_24(4_000_000, 12_000_000).blend(grey_24(5_000_000, 15_000_000), :colour_dodge)
    == grey_24(7_211_861, 16_271_163)
}

test "a 24-bit channel that uses Int takes soft light" {
  expect grey_24(4_000_000).blend(grey_24(10_000_000), :soft_light) == grey_24(7_886_665)
  expect grey_24(12_000_000).blend(grey_24(2_000_000), :soft_light) == grey_24(3_547_140)
}
