// Numbers with about 32 digits, for a stack of layers to be worked out in.
//
// An F64 has too few. Colour burn and dodge can each multiply an error by the number of steps in a
// channel, so two of them can take what should be exactly white a whole step away, even in 16 bits.

// The sum of two floats, where `high` is the float that's nearest to it. A result that's a whole
// number, as are its arguments, is exact up to 2^53. Near underflow, it's only as good as an F64.
pub data Precise { high: F64, low: F64 }
Precise is Ordered

pub inline fn Precise.new(value: F64) -> Precise { Precise { high: value, low: 0.0 } }

pub const zero = Precise(0.0)
pub const one = Precise(1.0)

// Two numbers that differ by no more than this part of themselves are taken to be equal. It's far
// more than rounding adds up to here, and far less than an F64 could show.
const noise = 1e-20

// `low` has to be the smaller.
inline fn normalised(high: F64, low: F64) -> Precise {
  sum = high + low
  Precise { high: sum, low: low - (sum - high) }
}

pub inline fn Precise.plus(self, other: Precise) -> Precise {
  sum = @high + other.high
  added = sum - @high
  lost = (@high - (sum - added)) + (other.high - added)
  normalised(sum, lost + (@low + other.low))
}

inline fn Precise.minus(self, other: Precise) -> Precise {
  @plus(Precise { high: -other.high, low: -other.low })
}

// How far this is above the other, or zero if it isn't. What should cancel leaves exactly zero.
pub inline fn Precise.excess_over(self, other: Precise) -> Precise {
  difference = @minus(other)
  if difference.high > @high * noise { difference } else { zero }
}

pub inline fn Precise.times(self, other: Precise) -> Precise {
  product = @high * other.high
  lost = @high.mul_add(other.high, -product)
  normalised(product, @high.mul_add(other.low, @low.mul_add(other.high, lost)))
}

// The divisor has to be positive.
pub inline fn Precise.divided_by(self, divisor: Precise) -> Precise {
  quotient = @high / divisor.high
  remainder = divisor.high.mul_add(-quotient, @high) + divisor.low.mul_add(-quotient, @low)
  normalised(quotient, remainder / divisor.high)
}

// This has to be positive.
pub inline fn Precise.sqrt(self) -> Precise {
  root = @high.sqrt()
  normalised(root, (root.mul_add(-root, @high) + @low) / (root + root))
}

// Goes that share of the way to the target. If they're equal, this doesn't change at all. A share
// that's near 1 would lose a faint target, so start from the nearer end.
pub inline fn Precise.toward(self, target: Precise, share: Precise) -> Precise {
  @plus(target.minus(self).times(share))
}
