// Converting a colour to another channel type, and dithering it to bytes.

part of composite

// Each channel keeps its fraction of the way from zero to full, rounded to the nearest `To`.
pub fn Straight.converted<C, To: Channel>(self) -> Straight<To> {
  claim never panics

  Straight {
    red: convert<C, To>(@red),
    green: convert<C, To>(@green),
    blue: convert<C, To>(@blue),
    alpha: convert<C, To>(@alpha),
  }
}

// The same, for a premultiplied colour, which stays so.
pub fn Premultiplied.converted<C, To: Channel>(self) -> Premultiplied<To> {
  claim never panics

  // A user's float may round two near neighbours out of order.
  alpha = convert<C, To>(@alpha)
  Premultiplied {
    red: min(convert<C, To>(@red), alpha),
    green: min(convert<C, To>(@green), alpha),
    blue: min(convert<C, To>(@blue), alpha),
    alpha,
  }
}

// Converts to bytes. Red, green and blue each go up to the next byte if they're at least the
// threshold of the way there, and otherwise down. Alpha goes to the nearest, to keep edges smooth.
pub fn Straight.dithered(self, threshold: F64) -> Straight<u8> {
  require 0.0 <= threshold <= 1.0

  claim never panics

  Straight {
    red: dither(@red, threshold),
    green: dither(@green, threshold),
    blue: dither(@blue, threshold),
    alpha: convert<C, u8>(@alpha),
  }
}

// The same, except that no channel goes past the alpha, and a white one goes along with it.
pub fn Premultiplied.dithered(self, threshold: F64) -> Premultiplied<u8> {
  require 0.0 <= threshold <= 1.0

  claim never panics

  // If white went down where its alpha went up, a later colour burn could turn it black.
  alpha = convert<C, u8>(@alpha)
  Premultiplied {
    red: if @red == @alpha { alpha } else { min(dither(@red, threshold), alpha) },
    green: if @green == @alpha { alpha } else { min(dither(@green, threshold), alpha) },
    blue: if @blue == @alpha { alpha } else { min(dither(@blue, threshold), alpha) },
    alpha,
  }
}

internal inline fn convert<From: Channel, To: Channel>(channel: From) -> To {
  require From.zero <= channel <= From.full
  claim never panics
  claim To.zero <= result <= To.full

  if channel == From.zero { return To.zero }
  if channel == From.full { return To.full }
  nearest_to_float<To>(rescaled<From, To>(channel).high)
}

// A value that's within this much of a step of a byte is that byte, so that flat areas stay flat.
const flat_margin = 0.001

// Rounding takes less than this off a fraction, so one that's just on the threshold still goes up.
const rounding_margin = 1e-12

internal inline fn dither<C: Channel>(channel: C, threshold: F64) -> u8 {
  require C.zero <= channel <= C.full
  claim never panics

  dither_level(rescaled<C, u8>(channel), threshold)
}

inline fn dither_level(level: Precise, threshold: F64) -> u8 {
  require -1e-9 <= level.high <= 255.000_000_001, level.low.abs() <= 1e-9

  claim never panics
  claim (F64(result) - level.high).abs() <= 0.999_01

  below = level.high.floor()
  (past, short) = (level.high - below + level.low, below + 1.0 - level.high - level.low)
  goes_up = past > flat_margin and (short <= flat_margin or past + rounding_margin >= threshold)
  prove -1 <= Int(below) <= 255
  prove F64(Int(below)) == below
  prove F64(Int(below) + 1) == F64(Int(below)) + 1.0
  u8(if goes_up { Int(below) + 1 } else { Int(below) })
}

// The channel, in the unit of the other type's `widen`. In an F64, the product of two wide integers
// would round, and could take a half to the wrong side. Dividing first would lose a faint float.
internal inline fn rescaled<From: Channel, To: Channel>(channel: From) -> Precise {
  require From.zero <= channel <= From.full

  spec full = F64(To.full.widen())

  claim (result.high - F64(channel.widen()) * full / F64(From.full.widen())).abs() <= full * 1e-14
  claim result.low.abs() <= full * 1e-14

  level_of(channel).times(level_of(To.full)).divided_by(level_of(From.full))
}
