// Exact fractions of any size, for a model that never rounds or underflows.
import big { Integer }

// The denominator is positive. A fraction isn't reduced, so don't compare two with `==`.
pub type Fraction { numerator: Integer, denominator: Integer }

pub fn ratio(numerator: Int, denominator: Int = 1) -> Fraction {
  require denominator > 0

  Fraction { numerator: Integer.from_int(numerator), denominator: Integer.from_int(denominator) }
}

pub fn Fraction.new(float: F64) -> Fraction {
  (mantissa, exponent) = float.frexp()
  digits = Integer.from_float(mantissa.ldexp(53)) else panic("{float} isn't finite")
  Fraction {
    numerator: digits.shl(max(exponent - 53, 0)),
    denominator: Integer.from_int(1).shl(max(53 - exponent, 0)),
  }
}

// The nearest float.
pub fn Fraction.float(self) -> F64 {
  @numerator.divide_to_float(@denominator) else panic("it's too large for a float")
}

pub fn Fraction.plus(self, other: Fraction) -> Fraction {
  if other.is_zero() { return self }
  Fraction {
    numerator: @numerator.mul(other.denominator).add(other.numerator.mul(@denominator)),
    denominator: @denominator.mul(other.denominator),
  }
}

pub fn Fraction.minus(self, other: Fraction) -> Fraction {
  @plus(Fraction { ..other, numerator: other.numerator.neg() })
}

pub fn Fraction.times(self, other: Fraction) -> Fraction {
  Fraction {
    numerator: @numerator.mul(other.numerator),
    denominator: @denominator.mul(other.denominator),
  }
}

pub fn Fraction.divided_by(self, other: Fraction) -> Fraction {
  require other.numerator.sign() > 0

  @times(Fraction { numerator: other.denominator, denominator: other.numerator })
}

// This alone isn't exact. It's too small, by up to one part in 2^128.
pub fn Fraction.sqrt(self) -> Fraction {
  require @numerator.sign() >= 0

  Fraction {
    numerator: @numerator.mul(@denominator).shl(256).magnitude.sqrt().to_integer(),
    denominator: @denominator.shl(128),
  }
}

// In its lowest terms. Without this, a long chain of sums grows too large to work out.
pub fn Fraction.reduced(self) -> Fraction {
  common = @numerator.magnitude.gcd(@denominator.magnitude).to_integer()
  top = @numerator.div_rem_floor(common) else panic("the denominator is positive")
  bottom = @denominator.div_rem_floor(common) else panic("the denominator is positive")
  Fraction { numerator: top.quotient, denominator: bottom.quotient }
}

// One minus this.
pub fn Fraction.complement(self) -> Fraction { ratio(1).minus(self) }

pub fn Fraction.abs(self) -> Fraction { Fraction { ..self, numerator: @numerator.abs() } }

pub fn Fraction.is_zero(self) -> Bool { @numerator.is_zero() }

pub fn Fraction.is_at_most(self, other: Fraction) -> Bool { @minus(other).numerator.sign() <= 0 }

pub fn Fraction.at_most(self, limit: Fraction) -> Fraction {
  if @is_at_most(limit) { self } else { limit }
}

expect ratio(2).sqrt().float() == F64.sqrt(2.0)
expect Fraction(0.1).plus(Fraction(0.2)).minus(Fraction(0.3)).float() == F64.ldexp(1.0, -55)
expect Fraction(5e-324).times(Fraction(0.5)).divided_by(Fraction(5e-324)).float() == 0.5
