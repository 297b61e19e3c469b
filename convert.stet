// Converting a colour to another channel type, and dithering it to bytes.

part of composite

// Each channel keeps its fraction of the way from zero to full, rounded to the nearest `To`.
pub fn Straight.converted<C, To: Channel>(self) -> Straight<To> {
  Straight {
    red: convert<C, To>(@red),
    green: convert<C, To>(@green),
    blue: convert<C, To>(@blue),
    alpha: convert<C, To>(@alpha),
  }
}

// The same, for a premultiplied colour, which stays so.
pub fn Premultiplied.converted<C, To: Channel>(self) -> Premultiplied<To> {
  // A user's float may round two near neighbours out of order.
  alpha = convert<C, To>(@alpha)
  Premultiplied {
    red: min(convert<C, To>(@red), alpha),
    green: min(convert<C, To>(@green), alpha),
    blue: min(convert<C, To>(@blue), alpha),
    alpha,
  }
}

// Converts to bytes. Red, green and blue each go up to the next byte if they're at least the
// threshold of the way there, and otherwise down. Alpha goes to the nearest, to keep edges smooth.
pub fn Straight.dithered(self, threshold: F64) -> Straight<u8> {
  require 0.0 <= threshold <= 1.0

  Straight {
    red: dither(@red, threshold),
    green: dither(@green, threshold),
    blue: dither(@blue, threshold),
    alpha: convert<C, u8>(@alpha),
  }
}

// The same, except that no channel goes past the alpha, and a white one goes along with it.
pub fn Premultiplied.dithered(self, threshold: F64) -> Premultiplied<u8> {
  require 0.0 <= threshold <= 1.0

  // If white went down where its alpha went up, a later colour burn could turn it black.
  alpha = convert<C, u8>(@alpha)
  Premultiplied {
    red: if @red == @alpha { alpha } else { min(dither(@red, threshold), alpha) },
    green: if @green == @alpha { alpha } else { min(dither(@green, threshold), alpha) },
    blue: if @blue == @alpha { alpha } else { min(dither(@blue, threshold), alpha) },
    alpha,
  }
}

inline fn convert<From: Channel, To: Channel>(channel: From) -> To {
  if channel == From.full { return To.full }
  nearest_to_float<To>(rescaled<From, To>(channel).high)
}

// A value that's within this much of a step of a byte is that byte, so that flat areas stay flat.
const flat_margin = 0.001

// Rounding takes less than this off a fraction, so one that's just on the threshold still goes up.
const rounding_margin = 1e-12

inline fn dither<C: Channel>(channel: C, threshold: F64) -> u8 {
  level = rescaled<C, u8>(channel)
  nearest = level.high.round()
  if (level.high - nearest + level.low).abs() <= flat_margin { return u8(nearest) }

  below = level.high.floor()
  if level.high - below + rounding_margin >= threshold { u8(below) + 1 } else { u8(below) }
}

// The channel, in the unit of the other type's `widen`. In an F64, the product of two wide integers
// would round, and could take a half to the wrong side. Dividing first would lose a faint float.
inline fn rescaled<From: Channel, To: Channel>(channel: From) -> Precise {
  level_of(channel).times(level_of(To.full)).divided_by(level_of(From.full))
}
