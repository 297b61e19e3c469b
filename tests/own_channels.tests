// Channel types such as a user would bring.
import composite { Arithmetic, Channel, Mode, Operator, Premultiplied, rounded_quotient }
import ./model
import ./samples { Sample, pixel }

// The widest integer channel that Int's arithmetic is said to suit. Its `full` is even, so products
// can land halfway between two steps.
type Fixed = distinct Int

Fixed is Channel {
  Wide = Int
  zero = 0
  full = 1_048_576
  fn widen(self) -> Int { Int(self) }
  fn nearest(numerator: Int, denominator: Int) -> Fixed {
    Fixed(rounded_quotient(numerator, denominator))
  }
}

// Broadcast video, whose zero isn't 0. It's a record, and has no operators of its own.
data Video { level: u8 }
Video is Ordered

Video is Channel {
  Wide = Int
  zero = Video { level: 16 }
  full = Video { level: 235 }
  fn widen(self) -> Int { Int(@level) - 16 }
  fn nearest(numerator: Int, denominator: Int) -> Video {
    Video { level: u8(16 + rounded_quotient(numerator, denominator)) }
  }
}

// A 32-bit channel, which brings its own arithmetic because its products don't fit in an Int.
type Deep = distinct u32
type Huge = distinct i128

Huge is Arithmetic {
  fn times(self, other: Huge) -> Huge { self * i128(other) }

  fn times_fraction(self, part: Huge, whole: Huge) -> Huge {
    Huge((@times(part) + whole / 2) / whole)
  }

  fn geometric_mean(self, other: Huge) -> Huge {
    Huge(i128((F64(self) * F64(other)).sqrt().round()))
  }
}

Deep is Channel {
  Wide = Huge
  zero = 0
  full = 0xffff_ffff
  fn widen(self) -> Huge { Huge(i128(self)) }
  fn nearest(numerator: Huge, denominator: Huge) -> Deep {
    Deep(u32((numerator + denominator / 2) / denominator))
  }
}

// Spreads a word evenly from 0 to full.
fn scaled(word: u16, full: Int) -> Int { Int(word) * full / 65_535 }

fn expect_standard<C: Channel>(source: Sample, backdrop: Sample, channel: fn(u16) -> C) {
  (top, bottom) = (source.colour(channel), backdrop.colour(channel))
  steps = F64(C.full.widen())
  for mode in Mode.all {
    expect pixel(Premultiplied<C>.transparent().blend(bottom, mode)) == pixel(bottom)
    for operator in Operator.all {
      exact = model.blended(pixel(top), pixel(bottom), mode, operator)
      expect model.distance(pixel(top.blend(bottom, mode, operator)), exact) * steps < 0.51
    }
  }
}

test "a 20-bit fixed-point channel follows the standard" (source: Sample, backdrop: Sample) {
  expect_standard(source, backdrop, word => Fixed(scaled(word, 1_048_576)))
}

test "a channel whose zero isn't 0 follows the standard" (source: Sample, backdrop: Sample) {
  expect_standard(source, backdrop, word => Video { level: u8(16 + scaled(word, 219)) })
}

test "a channel with its own arithmetic follows the standard" (source: Sample, backdrop: Sample) {
  expect_standard(source, backdrop, word => Deep(u32(scaled(word, 0xffff_ffff))))
}

test "the largest products of a 20-bit channel fit in an Int" {
  (light, base) = (each(0, 32_767, 65_534, 65_535), each(1, 8_192, 16_383, 16_384, 65_534, 65_535))
  source = Sample { red: u16(light), green: 0, blue: 0, alpha: 65_535 }
  backdrop = Sample { red: u16(base), green: 0, blue: 0, alpha: 65_535 }
  expect_standard(source, backdrop, word => Fixed(scaled(word, 1_048_576)))
}

test "a value outside a channel's own range is refused" {
  (black, white) = (Video { level: 16 }, Video { level: 235 })
  expect Premultiplied.checked(black, black, white, white) is not none
  expect Premultiplied.checked(Video { level: 15 }, black, black, white) is none
  expect Premultiplied.checked(black, black, black, Video { level: 236 }) is none
}
