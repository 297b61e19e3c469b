// The channel types that the tests use, such as a user would bring.
import composite { Arithmetic, Channel, rounded_quotient }

// How a test makes a channel of any type.
pub trait Drawn: Channel {
  // How many steps there are from zero to full, or none for a float.
  const steps: Int? = none

  // The numbers that `at` takes for zero and for full.
  const ends: (F64, F64) = (0.0, F64(Self.steps else 1))

  // The smallest positive float of its kind is 2 to the minus this.
  const underflow_depth: Int = 1_074

  // `any_channel` draws a float as near to an end as 2 to the minus one of these.
  const depths: [Int; 3] = [3, 10, 20]

  // Takes an integer's count of steps above zero, or a float's own value.
  at(number: F64) -> Self uses nothing
}

// The channel that's this fraction of the way from zero to full.
pub fn at_fraction<C: Drawn>(fraction: F64) -> C {
  (zero, full) = C.ends
  number = zero + fraction * (full - zero)
  min(C.at(if C.steps is none { number } else { number.round() }), C.full)
}

pub u8 is Drawn {
  steps = 255
  fn at(number: F64) -> u8 { u8(number) }
}

pub u16 is Drawn {
  steps = 65_535
  fn at(number: F64) -> u16 { u16(number) }
}

pub F32 is Drawn {
  underflow_depth = 149
  fn at(number: F64) -> F32 { F32(number) }
}

pub F64 is Drawn {
  fn at(number: F64) -> F64 { number }
}

// An integer with n steps, that uses Int. Up to 2^20, all of its products fit in one. If n is even,
// they can land halfway between two steps.
pub data Steps<n> { count: Int }
Steps is Ordered

pub Steps<n> is Channel {
  Wide = Int
  zero = Steps<n> { count: 0 }
  full = Steps<n> { count: n }
  fn widen(self) -> Int { @count }
  fn nearest(numerator: Int, denominator: Int) -> Steps<n> {
    Steps<n> { count: rounded_quotient(numerator, denominator) }
  }
}

pub Steps<n> is Drawn {
  steps = n
  fn at(number: F64) -> Steps<n> { Steps<n> { count: Int(number) } }
}

// The same, but it uses F64's arithmetic.
pub type StepsInF64<n> = distinct u32

pub StepsInF64<n> is Channel {
  Wide = F64
  zero = StepsInF64<n>(0)
  full = StepsInF64<n>(u32(n))
  fn widen(self) -> F64 { F64(u32(self)) }
  fn nearest(numerator: F64, denominator: F64) -> StepsInF64<n> {
    StepsInF64<n>(u32((numerator / denominator).round()))
  }
}

pub StepsInF64<n> is Drawn {
  steps = n
  fn at(number: F64) -> StepsInF64<n> { StepsInF64<n>(u32(number)) }
}

// An integer with n steps that widens to a full of 1, so that widening it rounds.
pub data Unit<n> { count: Int }
Unit is Ordered

pub Unit<n> is Channel {
  Wide = F64
  zero = Unit<n> { count: 0 }
  full = Unit<n> { count: n }
  fn widen(self) -> F64 { F64(@count) / F64(n) }
  fn nearest(numerator: F64, denominator: F64) -> Unit<n> {
    Unit<n> { count: Int((numerator / denominator * F64(n)).round()) }
  }
}

pub Unit<n> is Drawn {
  steps = n
  fn at(number: F64) -> Unit<n> { Unit<n> { count: Int(number) } }
}

// A 24-bit channel that widens to the range of a 32-bit one, so its steps are large, and not whole.
pub type Stretched = distinct u32

pub Stretched is Channel {
  Wide = F64
  zero = 0
  full = 10_000_000
  fn widen(self) -> F64 { F64(self) / 10_000_000.0 * 4_294_967_295.0 }
  fn nearest(numerator: F64, denominator: F64) -> Stretched {
    Stretched(u32((numerator / denominator / 4_294_967_295.0 * 10_000_000.0).round()))
  }
}

pub Stretched is Drawn {
  steps = 10_000_000
  fn at(number: F64) -> Stretched { Stretched(u32(number)) }
}

// Broadcast video, whose zero isn't 0. It's a record, and has no operators of its own.
pub data Video { level: u8 }
Video is Ordered

pub Video is Channel {
  Wide = Int
  zero = Video { level: 16 }
  full = Video { level: 235 }
  fn widen(self) -> Int { Int(@level) - 16 }
  fn nearest(numerator: Int, denominator: Int) -> Video {
    Video { level: u8(16 + rounded_quotient(numerator, denominator)) }
  }
}

pub Video is Drawn {
  steps = 219
  fn at(number: F64) -> Video { Video { level: 16 + u8(number) } }
}

// A 32-bit channel, which brings its own arithmetic because its products don't fit in an Int.
pub type Deep = distinct u32
pub type Huge = distinct i128

pub Huge is Arithmetic {
  fn times(self, other: Huge) -> Huge { self * i128(other) }

  fn times_fraction(self, part: Huge, whole: Huge) -> Huge {
    Huge((@times(part) + whole / 2) / whole)
  }

  fn geometric_mean(self, other: Huge) -> Huge {
    Huge(i128((F64(self) * F64(other)).sqrt().round()))
  }
}

pub Deep is Channel {
  Wide = Huge
  zero = 0
  full = 0xffff_ffff
  fn widen(self) -> Huge { Huge(i128(self)) }
  fn nearest(numerator: Huge, denominator: Huge) -> Deep {
    Deep(u32((numerator + denominator / 2) / denominator))
  }
}

pub Deep is Drawn {
  steps = 0xffff_ffff
  fn at(number: F64) -> Deep { Deep(u32(number)) }
}

// An integer with n steps and arithmetic of its own, whose halves go down.
pub data Downward<n> { count: Int }
Downward is Ordered

pub Downward<n> is Channel {
  Wide = Huge
  zero = Downward<n> { count: 0 }
  full = Downward<n> { count: n }
  fn widen(self) -> Huge { Huge(i128(@count)) }
  fn nearest(numerator: Huge, denominator: Huge) -> Downward<n> {
    Downward<n> { count: Int((numerator + (denominator - 1) / 2) / denominator) }
  }
}

pub Downward<n> is Drawn {
  steps = n
  fn at(number: F64) -> Downward<n> { Downward<n> { count: Int(number) } }
}

// An integer of n bits, which may be too many steps to give as a size. Its full widens to
// 2^top - 1, so it widens to its count if top is n, and divides by its full if top is 1.
pub type Bits<n, top> = distinct u64

pub Bits<n, top> is Channel {
  Wide = F64
  zero = Bits<n, top>(0)
  full = Bits<n, top>((1 << n) - 1)
  fn widen(self) -> F64 { F64(self) / steps_in_unit(n, top) }
  fn nearest(numerator: F64, denominator: F64) -> Bits<n, top> {
    Bits<n, top>(u64((numerator / denominator * steps_in_unit(n, top)).round()))
  }
}

fn steps_in_unit(bits: Int, top: Int) -> F64 { F64((1 << bits) - 1) / F64((1 << top) - 1) }

pub Bits<n, top> is Drawn {
  steps = (1 << n) - 1
  fn at(number: F64) -> Bits<n, top> { Bits<n, top>(u64(number)) }
}

// An integer that's wider than an F64.
pub type SixtyBit = distinct Int

pub SixtyBit is Channel {
  Wide = Huge
  zero = 0
  full = 0xfff_ffff_ffff_ffff
  fn widen(self) -> Huge { Huge(i128(self)) }
  fn nearest(numerator: Huge, denominator: Huge) -> SixtyBit {
    SixtyBit(Int((numerator + denominator / 2) / denominator))
  }
}

// A 16-bit channel whose arithmetic is in F32.
pub type Word = distinct u16
pub type Single = distinct F32

pub Single is Arithmetic {
  fn times(self, other: Single) -> Single { self * F32(other) }
  fn times_fraction(self, part: Single, whole: Single) -> Single { self * (part / whole) }
  fn geometric_mean(self, other: Single) -> Single { Single(F32(@times(other)).sqrt()) }
}

pub Word is Channel {
  Wide = Single
  zero = 0
  full = 65_535
  fn widen(self) -> Single { Single(F32(self)) }
  fn nearest(numerator: Single, denominator: Single) -> Word {
    Word(u16((F64(numerator) / F64(denominator)).round()))
  }
}

pub Word is Drawn {
  steps = 65_535
  fn at(number: F64) -> Word { Word(u16(number)) }
}

// This has an even full, and arithmetic that keeps the default `times_fraction_before_rounding`.
pub type Tenths = distinct u8
pub type OwnArithmetic = distinct Int

pub OwnArithmetic is Arithmetic {
  fn times(self, other: OwnArithmetic) -> OwnArithmetic { self * Int(other) }

  fn times_fraction(self, part: OwnArithmetic, whole: OwnArithmetic) -> OwnArithmetic {
    OwnArithmetic(Int(self).times_fraction(Int(part), Int(whole)))
  }

  fn geometric_mean(self, other: OwnArithmetic) -> OwnArithmetic {
    OwnArithmetic(Int(self).geometric_mean(Int(other)))
  }
}

pub Tenths is Channel {
  Wide = OwnArithmetic
  zero = 0
  full = 10
  fn widen(self) -> OwnArithmetic { OwnArithmetic(Int(self)) }
  fn nearest(numerator: OwnArithmetic, denominator: OwnArithmetic) -> Tenths {
    Tenths(u8(rounded_quotient(Int(numerator), Int(denominator))))
  }
}

pub Tenths is Drawn {
  steps = 10
  fn at(number: F64) -> Tenths { Tenths(u8(number)) }
}

// This has an even full too, and its halves go down.
pub type TenthsDown = distinct u8

pub TenthsDown is Channel {
  Wide = Int
  zero = 0
  full = 10
  fn widen(self) -> Int { Int(self) }
  fn nearest(numerator: Int, denominator: Int) -> TenthsDown {
    TenthsDown(u8((numerator + (denominator - 1) / 2) / denominator))
  }
}

pub TenthsDown is Drawn {
  steps = 10
  fn at(number: F64) -> TenthsDown { TenthsDown(u8(number)) }
}

// Its `nearest` is a step too low, which takes black below zero.
pub type Faulty = distinct Int

pub Faulty is Channel {
  Wide = Int
  zero = 0
  full = 100
  fn widen(self) -> Int { Int(self) }
  fn nearest(numerator: Int, denominator: Int) -> Faulty {
    Faulty(rounded_quotient(numerator, denominator) - 1)
  }
}

// A float whose full is n hundredths. Unless that's a power of two, multiplying by it rounds. Its
// `nearest` checks that it's only asked what `Channel` says that it will be.
pub type Hundredths<n> = distinct F64

// The same, for a full of n.
pub type UpTo<n> = Hundredths<n * 100>

pub Hundredths<n> is Channel {
  Wide = F64
  zero = Hundredths<n>(0.0)
  full = Hundredths<n>(F64(n) / 100.0)
  fn widen(self) -> F64 { F64(self) }
  fn nearest(numerator: F64, denominator: F64) -> Hundredths<n> {
    value = numerator / denominator
    if not (denominator > 0.0 and 0.0 <= value <= F64(n) / 100.0) {
      panic("Channel promises not to ask for {numerator} / {denominator}")
    }

    Hundredths<n>(value)
  }
}

pub Hundredths<n> is Drawn {
  ends = (0.0, F64(n) / 100.0)
  fn at(number: F64) -> Hundredths<n> { Hundredths<n>(number) }
}

// A float from 0 to 255 that widens to a full of 1, so that even widening it and back rounds.
pub type Normalised = distinct F64

pub Normalised is Channel {
  Wide = F64
  zero = 0.0
  full = 255.0
  fn widen(self) -> F64 { F64(self) / 255.0 }
  fn nearest(numerator: F64, denominator: F64) -> Normalised {
    Normalised(numerator / denominator * 255.0)
  }
}

pub Normalised is Drawn {
  ends = (0.0, 255.0)
  fn at(number: F64) -> Normalised { Normalised(number) }
}

// The float of 11 bits that test/refusals.sh accepts. It's no fainter than 2^-24.
pub type ElevenBit = distinct F32

pub ElevenBit is Channel {
  Wide = F64
  zero = 0.0
  full = 1.0
  fn widen(self) -> F64 { F64(self) }
  fn nearest(numerator: F64, denominator: F64) -> ElevenBit {
    ElevenBit.at(numerator / denominator)
  }
}

pub ElevenBit is Drawn {
  underflow_depth = 24
  fn at(number: F64) -> ElevenBit {
    places = min(11 - number.frexp().1, 24)
    ElevenBit(F32(number.ldexp(places).round().ldexp(-places)))
  }
}

// A float with arithmetic of its own, which is drawn all the way down to underflow.
pub type Faint = distinct F64
pub type Real = distinct F64

pub Real is Arithmetic {
  fn times(self, other: Real) -> Real { self * F64(other) }
  fn times_fraction(self, part: Real, whole: Real) -> Real { self * (part / whole) }
  fn geometric_mean(self, other: Real) -> Real { Real(F64(@times(other)).sqrt()) }
}

pub Faint is Channel {
  Wide = Real
  zero = 0.0
  full = 1.0
  fn widen(self) -> Real { Real(F64(self)) }
  fn nearest(numerator: Real, denominator: Real) -> Faint { Faint(numerator / denominator) }
}

pub Faint is Drawn {
  depths = [20, 54, 1_074]
  fn at(number: F64) -> Faint { Faint(number) }
}

// A float with the largest full that's allowed, which is drawn as far down too.
pub type Vast = distinct F64

pub Vast is Channel {
  Wide = F64
  zero = 0.0
  full = 1e70
  fn widen(self) -> F64 { F64(self) }
  fn nearest(numerator: F64, denominator: F64) -> Vast { Vast(numerator / denominator) }
}

pub Vast is Drawn {
  ends = (0.0, 1e70)
  depths = [20, 54, 1_074]
  fn at(number: F64) -> Vast { Vast(number) }
}
