// The channels that test/refusals.sh refuses, changed as the message says: each widens to its count
// of steps, in Int for up to 2^24 of them, and otherwise in F64.
import composite {
  Arithmetic, Channel, Layer, Mode, Premultiplied, Straight, flatten, flatten_straight,
}
import ./any_stack { Drawn }
import ./extremes { Unit }
import ./own_channels { Deep }
import ./rounding { Steps }

fn grey<C: Drawn>(level: Int, alpha: Int? = none) -> Premultiplied<C> {
  value = C.at(F64(level))
  top = alpha.map(count => C.at(F64(count))) else C.full
  Premultiplied { red: value, green: value, blue: value, alpha: top }
}

type Fixed = Steps<65_536>

test "a 16.16 fixed-point channel blends to the nearest step" {
  dodged = grey<Fixed>(32_767, 32_768).blend(grey<Fixed>(1), :colour_dodge)
  expect dodged == grey<Fixed>(16_385)
  expect grey<Fixed>(32_668, 32_768).blend(grey<Fixed>(101), :colour_dodge) == grey<Fixed>(16_598)
  expect grey<Fixed>(0, 32_768).blend(grey<Fixed>(1, 1), :screen) == grey<Fixed>(1, 32_769)
}

type Single = distinct F32

Single is Arithmetic {
  fn times(self, other: Single) -> Single { self * F32(other) }
  fn times_fraction(self, part: Single, whole: Single) -> Single { self * (part / whole) }
  fn geometric_mean(self, other: Single) -> Single { Single(F32(@times(other)).sqrt()) }
}

// This one keeps its arithmetic in F32.
type Word = distinct u16

Word is Channel {
  Wide = Single
  zero = 0
  full = 65_535
  fn widen(self) -> Single { Single(F32(self)) }
  fn nearest(numerator: Single, denominator: Single) -> Word {
    Word(u16((F64(numerator) / F64(denominator)).round()))
  }
}

Word is Drawn {
  steps = 65_535
  fn at(position: F64) -> Word { Word(u16(position)) }
}

fn layer<C: Drawn>(level: Int, mode: Mode) -> Layer<C> {
  Layer(:premultiplied(grey<C>(level)), mode: mode)
}

fn expect_every_complement_clips<C: Drawn>() {
  full = C.steps else panic("it's an integer")
  (black, white) = (grey<C>(0), grey<C>(full))
  for g in 1..full {
    (base, light) = (grey<C>(g), grey<C>(full - g))
    expect flatten([layer<C>(full - g, :colour_dodge), layer<C>(0, :colour_burn)], base) == white
    expect flatten([layer<C>(full - g, :colour_burn), layer<C>(full, :colour_dodge)], base) == black
    expect light.blend(base, :colour_dodge) == white and light.blend(base, :colour_burn) == black
  }
}

test "every grey is dodged to white by its complement, and burnt to black, and stays so" {
  expect_every_complement_clips<Steps<65_535>>()
  expect_every_complement_clips<Unit<65_535>>()
  expect_every_complement_clips<Word>()
  expect_every_complement_clips<Steps<100>>()
}

test "a 16-bit channel converts to the nearest of 32 bits" {
  wanted = grey<Deep>(4_286_578_559)
  expect grey<Steps<65_535>>(65_407).converted<Deep>() == wanted
  expect grey<Unit<65_535>>(65_407).converted<Deep>() == wanted
  expect grey<Word>(65_407).converted<Deep>() == wanted
}

type Scan = distinct u32

Scan is Channel {
  Wide = F64
  zero = 0
  full = 1 << 31
  fn widen(self) -> F64 { F64(self) }
  fn nearest(numerator: F64, denominator: F64) -> Scan {
    Scan(u32((numerator / denominator).round()))
  }
}

Scan is Drawn {
  steps = 1 << 31
  fn at(position: F64) -> Scan { Scan(u32(position)) }
}

test "a channel whose full is 2^31 keeps its exact alphas, and a faint black" {
  (tint, faint) = (grey<Scan>(1 << 29, 1 << 30), grey<Scan>(0, 63))
  expect tint.blend(grey<Scan>(0, 1_000_001), :multiply, :source_atop).alpha == 1_000_001
  expect tint.composite(faint, :source_atop).alpha == 63
  expect grey<Scan>(0, 1_000).faded(Scan.full).alpha == 1_000

  black = Straight<Scan> { red: 0, green: 0, blue: 0, alpha: 63 }
  expect faint.straight() == black and flatten_straight([], faint) == black
}
