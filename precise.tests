import random { Rng }
import ./tests/models/fraction { Fraction }

fn Precise.exact(self) -> Fraction { Fraction(@high).plus(Fraction(@low)) }

// It's positive, of any size that's far from underflow, and uses all of its digits.
fn any_precise(edit rng: Rng) -> Precise {
  high = (1.0 + rng.float()).ldexp(rng.below(600) - 300)
  normalised(high, high * (rng.float() - 0.5) * F64.epsilon())
}

fn expect_near(actual: Precise, wanted: Fraction) {
  expect actual.exact().minus(wanted).abs().float() <= wanted.float() * 2e-31
  expect actual.high + actual.low == actual.high
}

test "each operation keeps 30 digits" (seed: u64) {
  var rng = random.new(seed)
  a = any_precise(edit rng)
  for b in [any_precise(edit rng), a.times(Precise(0.5 + rng.float()))] {
    expect_near(a.plus(b), a.exact().plus(b.exact()))
    expect_near(a.times(b), a.exact().times(b.exact()))
    expect_near(a.divided_by(b), a.exact().divided_by(b.exact()))
    expect_near(b.sqrt(), b.exact().sqrt())

    share = Precise(rng.float() / 2.0)
    kept = a.exact().times(share.exact().complement())
    expect_near(a.toward(b, share), kept.plus(b.exact().times(share.exact())))
    expect b.toward(b, share) == b
  }
}

test "whole numbers are exact" (first: u16, second: u32) {
  (a, b) = (Precise(F64(first)), Precise(F64(second) + 1.0))
  expect a.times(b).divided_by(b) == a
  expect a.plus(b).excess_over(b) == a
  expect b.times(b).sqrt() == b
}

test "what should cancel leaves zero, and a float's last digit doesn't" (seed: u64) {
  var rng = random.new(seed)
  (a, b) = (any_precise(edit rng), any_precise(edit rng))
  back = a.divided_by(b).times(b)
  expect a.excess_over(back) == zero and back.excess_over(a) == zero

  (below, above) = (Precise(a.high), Precise(a.high.nextafter(F64.infinity())))
  expect above.excess_over(below) == Precise(above.high - below.high)
  expect below.excess_over(above) == zero
}
