// What the package needs of a channel type, and the types that it supplies.

part of composite

// One component of a colour, which runs from `zero` up to `full`, in the order of its `<`.
//
// A formula is worked out in the `Wide` type, and rounded to a channel once, at the end.
pub trait Channel: Plain + Ordered {
  // Int suits a channel of up to 24 bits, and F64 suits most others.
  type Wide: Arithmetic

  const zero: Self
  const full: Self

  // Leave this out of your own type. Working it out stops the build if the type is found to break
  // the rules here, so that it can't work for some colours and modes, and fail for others.
  const fits_wide: Bool = refuse_if_any(objection_to<Self>())

  // Leave this out too. It's what an integer's step widens to, if widening may round.
  const inexact_step: F64? = if Self.fits_wide { inexact_step_of<Self>() } else { none }

  // And this. It's for a float whose zero isn't 0, and is the part of a level that a stack puts
  // down to rounding, if that's all that is left after subtracting.
  const offset_noise: F64? = if Self.fits_wide { offset_noise_of<Self>() } else { none }

  // How far this is above `zero`, in any unit that makes `full` from 1 to 2^24 in Int, or from 1 to
  // 1e70 in F64. It may round as a division in F64 does, and no more.
  widen(self) -> Self.Wide uses nothing

  // The channel whose `widen()` is nearest to numerator / denominator. The denominator is positive,
  // and the quotient is from 0 to `full.widen()`. Adding a float's zero may round to just past
  // full, which is taken as full.
  nearest(numerator: Self.Wide, denominator: Self.Wide) -> Self uses nothing
}

// The arithmetic that formulas need, beyond the `+`, `-` and `<` that every Number has. No argument
// is negative, and a result that the type can't hold exactly is rounded to the nearest. The type
// has to hold four times the square of `full.widen()`. A member's own product may be larger.
pub trait Arithmetic: Number {
  // Whether `+`, `-` and `times` never round. Then no alpha can slip, and none has to be put back.
  const is_exact: Bool = false

  // The plain product, so fixed point won't do. It may round as F64 does, or for an integer channel
  // of up to 65,536 steps, as F32 does.
  times(self, other: Self) -> Self uses nothing

  // self * part / whole, where `whole` is positive.
  times_fraction(self, part: Self, whole: Self) -> Self uses nothing

  // The same, in a formula for a channel whose `full.widen()` is `full`. So self * part is at most
  // three times its cube, which lets Int be quicker for a narrow channel.
  times_fraction_within(self, part: Self, whole: Self, _full: Self) -> Self uses nothing {
    @times_fraction(part, whole)
  }

  // The same again, for a term of a sum that will be rounded to a multiple of `step`, which is
  // `full.widen()`. Rounding twice can turn what's just under half a step into a half, so an
  // integer type should avoid that as Int does.
  times_fraction_before_rounding(self, part: Self, whole: Self, _step: Self) -> Self uses nothing {
    @times_fraction(part, whole)
  }

  // The square root of self * other. This one may be rounded either way.
  geometric_mean(self, other: Self) -> Self uses nothing

  // A numerator and a denominator that every channel's `nearest` rounds as it would this float,
  // which is from 0 to its `full.widen()`. Without them, flattening searches for the channel.
  quotient_to_round(_value: F64) -> (Self, Self)? uses nothing { none }

  // Why a channel's `full.widen()` can't be this large, or none if it can. The compiler shows this.
  objection_as_full(self) -> Text? uses nothing { none }
}

// Up to this full, a product of three channels fits in an Int. Beyond it, one takes 128 bits.
const narrow_full = 1 << 20

pub Int is Arithmetic {
  is_exact = true

  inline fn times(self, other: Int) -> Int { self * other }

  inline fn times_fraction(self, part: Int, whole: Int) -> Int {
    claim if self >= 0 and 0 <= part <= whole { 0 <= result <= self }

    Int((i128(self) * part + whole / 2) / whole)
  }

  inline fn times_fraction_within(self, part: Int, whole: Int, full: Int) -> Int {
    claim if self >= 0 and 0 <= part <= whole { 0 <= result <= self }

    prove if self >= 0 and 0 <= part <= whole { 0 <= self * part <= self * whole }
    if full <= narrow_full {
      rounded_quotient(self * part, whole)
    } else {
      @times_fraction(part, whole)
    }
  }

  // The sum goes up once it reaches half a step. Half of an even step is a whole number, which
  // rounding down never reaches early. Half of an odd one is where rounding to the nearest goes up.
  inline fn times_fraction_before_rounding(self, part: Int, whole: Int, step: Int) -> Int {
    if step % 2 != 0 { return @times_fraction_within(part, whole, step) }
    if step <= narrow_full { self * part / whole } else { Int(i128(self) * part / whole) }
  }

  // The product may not fit in an Int, but its root is well within a float's precision.
  inline fn geometric_mean(self, other: Int) -> Int {
    claim if 0 <= self <= other <= 1 << 48 { 0 <= result <= other }

    Int((F64(self) * F64(other)).sqrt() + 0.5)
  }

  // Halfway between two channels is a multiple of a half. So those are kept, and anything between
  // two of them becomes the quarter that's there.
  inline fn quotient_to_round(value: F64) -> (Int, Int)? {
    halves = value + value
    (Int(halves.floor()) + Int(halves.ceil()), 4)
  }

  // Not far beyond this, `geometric_mean` would be more than one off.
  fn objection_as_full(self) -> Text? {
    if self <= 1 << 24 { return none }
    "With Int, a channel's full is 2^24 (16,777,216) at most. Use F64 as its Wide."
  }
}

pub F64 is Arithmetic {
  inline fn times(self, other: F64) -> F64 { self * other }

  // Dividing first keeps tiny numbers from underflowing.
  inline fn times_fraction(self, part: F64, whole: F64) -> F64 {
    claim if 0.0 <= self <= 4.0 and 0.0 <= part <= whole <= 1.0 and whole > 0.0 {
      0.0 <= result <= self
    }

    prove if 0.0 <= part <= whole <= 1.0 and whole > 0.0 { 0.0 <= part / whole <= 1.0 }
    self * (part / whole)
  }

  // Two roots are slower than one, so they're only taken where the product would underflow.
  inline fn geometric_mean(self, other: F64) -> F64 {
    product = self * other
    if product >= F64.smallest_normal() { product.sqrt() } else { @sqrt() * other.sqrt() }
  }

  inline fn quotient_to_round(value: F64) -> (F64, F64)? { (value, 1.0) }

  // Soft light multiplies four channels together.
  fn objection_as_full(self) -> Text? {
    if self <= 1e70 { return none }
    "With F64, a channel's full is 1e70 at most. Have its widen use a larger unit."
  }
}

// Divides, and rounds to the nearest whole number, with halves going up. This is the rounding rule
// of the supplied integer channels, and one of your own can use it for `nearest`. It panics if the
// numerator is within half the denominator of the largest Int.
pub inline fn rounded_quotient(numerator: Int, denominator: Int) -> Int {
  require numerator >= 0, denominator > 0

  (numerator + denominator / 2) / denominator
}

// The channel whose `widen()` is nearest to a float.
internal inline fn nearest_to_float<C: Channel>(value: F64) -> C {
  if value <= 0.0 { return C.zero }
  if value >= F64(C.full.widen()) { return C.full }
  (numerator, denominator) =
    C.Wide.quotient_to_round(value) else return at_most_full(search_for<C>(value))
  at_most_full(C.nearest(numerator, denominator))
}

// Takes what `nearest` gave. The test is constant, and keeps the supplied floats quick: if full
// widens to 1, and that comes back as full, then nothing overshoots.
inline fn at_most_full<C: Channel>(rounded: C) -> C {
  full = C.full.widen()
  if full.times(full) == full and C.nearest(full, full) == C.full { return rounded }
  min(rounded, C.full)
}

fn search_for<C: Channel>(value: F64) -> C {
  gap = Gap<C>.around(value)
  (under, over) = (value - F64(gap.below.widen()), F64(gap.above.widen()) - value)
  if under < over { gap.below } else if over < under { gap.above } else { gap.middle() }
}

data Gap<C: Channel> { below: C, above: C }

// The two neighbouring channels that a float is between, once they're widened. Generic code can't
// turn a float into a `Wide`, but it can halve the gap between two channels.
fn Gap.around(value: F64) -> Gap<C> {
  var gap = Gap { below: C.zero, above: C.full }
  loop {
    middle = gap.middle()
    if not (gap.below.widen() < middle.widen() < gap.above.widen()) { return gap }
    if F64(middle.widen()) <= value { gap.below = middle } else { gap.above = middle }
  }
}

inline fn Gap.middle(self) -> C {
  full = C.full.widen()
  saturating_nearest<C>((@below.widen() + @above.widen()).times(full), full + full)
}

fn Gap.width(self) -> F64 { F64(@above.widen() - @below.widen()) }

pub u8 is Channel {
  Wide = Int
  zero = 0
  full = 255
  fn widen(self) -> Int { self }
  inline fn nearest(numerator: Int, denominator: Int) -> u8 {
    u8(rounded_quotient(numerator, denominator))
  }
}

pub u16 is Channel {
  Wide = Int
  zero = 0
  full = 65_535
  fn widen(self) -> Int { self }
  inline fn nearest(numerator: Int, denominator: Int) -> u16 {
    u16(rounded_quotient(numerator, denominator))
  }
}

pub F32 is Channel {
  Wide = F64
  zero = 0.0
  full = 1.0
  fn widen(self) -> F64 { self }
  fn nearest(numerator: F64, denominator: F64) -> F32 {
    claim if 0.0 <= numerator <= denominator <= 1.0 and denominator > 0.0 { 0.0 <= result <= 1.0 }

    prove if 0.0 <= numerator <= denominator <= 1.0 and denominator > 0.0 {
      0.0 <= numerator / denominator <= 1.0
    }

    F32(numerator / denominator)
  }
}

pub F64 is Channel {
  Wide = F64
  zero = 0.0
  full = 1.0
  fn widen(self) -> F64 { self }
  fn nearest(numerator: F64, denominator: F64) -> F64 { numerator / denominator }
}
