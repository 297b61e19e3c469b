// The channel types that the package supplies, and the two kinds of arithmetic that they use.

part of composite

pub u8 is Channel {
  Wide = Int
  zero = 0
  full = 255
  fn widen(self) -> Int { self }
  inline fn nearest(numerator: Int, denominator: Int) -> u8 {
    u8(rounded_quotient(numerator, denominator))
  }
}

pub u16 is Channel {
  Wide = Int
  zero = 0
  full = 65_535
  fn widen(self) -> Int { self }
  inline fn nearest(numerator: Int, denominator: Int) -> u16 {
    u16(rounded_quotient(numerator, denominator))
  }
}

pub F32 is Channel {
  Wide = F64
  zero = 0.0
  full = 1.0
  fn widen(self) -> F64 { self }
  fn nearest(numerator: F64, denominator: F64) -> F32 {
    claim if 0.0 <= numerator <= denominator <= 1.0 and denominator > 0.0 { 0.0 <= result <= 1.0 }

    prove if 0.0 <= numerator <= denominator <= 1.0 and denominator > 0.0 {
      0.0 <= numerator / denominator <= 1.0
    }

    F32(numerator / denominator)
  }
}

pub F64 is Channel {
  Wide = F64
  zero = 0.0
  full = 1.0
  fn widen(self) -> F64 { self }
  fn nearest(numerator: F64, denominator: F64) -> F64 { numerator / denominator }
}

// Up to this full, a product of three channels fits in an Int. Beyond it, one takes 128 bits.
const narrow_full = 1 << 20

pub Int is Arithmetic {
  is_exact = true

  inline fn times(self, other: Int) -> Int { self * other }

  inline fn times_fraction(self, part: Int, whole: Int) -> Int {
    claim if self >= 0 and 0 <= part <= whole { 0 <= result <= self }

    Int((i128(self) * part + whole / 2) / whole)
  }

  inline fn times_fraction_within(self, part: Int, whole: Int, full: Int) -> Int {
    claim if self >= 0 and 0 <= part <= whole { 0 <= result <= self }

    prove if self >= 0 and 0 <= part <= whole { 0 <= self * part <= self * whole }
    if full <= narrow_full {
      rounded_quotient(self * part, whole)
    } else {
      @times_fraction(part, whole)
    }
  }

  // The sum goes up once it reaches half a step. Half of an even step is a whole number, which
  // rounding down never reaches early. Half of an odd one is where rounding to the nearest goes up.
  inline fn times_fraction_before_rounding(self, part: Int, whole: Int, step: Int) -> Int {
    if step % 2 != 0 { return @times_fraction_within(part, whole, step) }
    if step <= narrow_full { self * part / whole } else { Int(i128(self) * part / whole) }
  }

  // The product may not fit in an Int, but its root is well within a float's precision.
  inline fn geometric_mean(self, other: Int) -> Int {
    claim if 0 <= self <= other <= 1 << 48 { 0 <= result <= other }

    Int((F64(self) * F64(other)).sqrt() + 0.5)
  }

  // Halfway between two channels is a multiple of a half. So those are kept, and anything between
  // two of them becomes the quarter that's there.
  inline fn quotient_to_round(value: F64) -> (Int, Int)? {
    halves = value + value
    (Int(halves.floor()) + Int(halves.ceil()), 4)
  }

  // Not far beyond this, `geometric_mean` would be more than one off.
  fn objection_as_full(self) -> Text? {
    if self <= 1 << 24 { return none }
    "With Int, a channel's full is 2^24 (16,777,216) at most. Use F64 as its Wide."
  }
}

pub F64 is Arithmetic {
  inline fn times(self, other: F64) -> F64 { self * other }

  // Dividing first keeps tiny numbers from underflowing.
  inline fn times_fraction(self, part: F64, whole: F64) -> F64 {
    claim if 0.0 <= self <= 4.0 and 0.0 <= part <= whole <= 1.0 and whole > 0.0 {
      0.0 <= result <= self
    }

    prove if 0.0 <= part <= whole <= 1.0 and whole > 0.0 { 0.0 <= part / whole <= 1.0 }
    self * (part / whole)
  }

  // Two roots are slower than one, so they're only taken where the product would underflow.
  inline fn geometric_mean(self, other: F64) -> F64 {
    product = self * other
    if product >= F64.smallest_normal() { product.sqrt() } else { @sqrt() * other.sqrt() }
  }

  inline fn quotient_to_round(value: F64) -> (F64, F64)? { (value, 1.0) }

  // Soft light multiplies four channels together.
  fn objection_as_full(self) -> Text? {
    if self <= 1e70 { return none }
    "With F64, a channel's full is 1e70 at most. Have its widen use a larger unit."
  }
}

// Divides, and rounds to the nearest whole number, with halves going up. This is the rounding rule
// of the supplied integer channels, and one of your own can use it for `nearest`. It panics if the
// numerator is within half the denominator of the largest Int.
pub inline fn rounded_quotient(numerator: Int, denominator: Int) -> Int {
  require numerator >= 0, denominator > 0

  (numerator + denominator / 2) / denominator
}
