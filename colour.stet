// The two kinds of colour, and the conversions between them.

part of composite

// A colour whose channels don't depend on its alpha, as in a PNG file or a colour picker.
pub data Straight<C: Channel> { red: C, green: C, blue: C, alpha: C }
  where all_within(red, green, blue, alpha, C.full)

// A colour whose channels have been multiplied by its alpha. This is the kind that's composited.
pub data Premultiplied<C: Channel> { red: C, green: C, blue: C, alpha: C }
  where all_within(red, green, blue, alpha, alpha)

// Whether the alpha is in range, and the other channels are from zero to `limit`. A NaN isn't.
fn all_within<C: Channel>(red: C, green: C, blue: C, alpha: C, limit: C) -> Bool {
  C.zero <= alpha <= C.full
    and C.zero <= red <= limit
    and C.zero <= green <= limit
    and C.zero <= blue <= limit
}

// Makes a colour from outside data, or returns none if a channel is out of range.
pub fn Straight.checked(red: C, green: C, blue: C, alpha: C) -> Straight<C>? {
  if not all_within(red, green, blue, alpha, C.full) { return none }
  Straight { red, green, blue, alpha }
}

// Makes a colour from outside data, or returns none if a channel is out of range or above alpha.
pub fn Premultiplied.checked(red: C, green: C, blue: C, alpha: C) -> Premultiplied<C>? {
  if not all_within(red, green, blue, alpha, alpha) { return none }
  Premultiplied { red, green, blue, alpha }
}

pub fn Premultiplied.transparent() -> Premultiplied<C> {
  Premultiplied { red: C.zero, green: C.zero, blue: C.zero, alpha: C.zero }
}

// Multiplies each channel by the alpha. That loses precision at low alpha, and all colour at zero.
pub fn Straight.premultiplied(self) -> Premultiplied<C> {
  Premultiplied {
    red: multiply(@red, @alpha),
    green: multiply(@green, @alpha),
    blue: multiply(@blue, @alpha),
    alpha: @alpha,
  }
}

// Divides each channel by the alpha. A fully transparent colour becomes transparent black.
pub fn Premultiplied.straight(self) -> Straight<C> {
  if @alpha == C.zero {
    return Straight { red: C.zero, green: C.zero, blue: C.zero, alpha: C.zero }
  }

  Straight {
    red: divide(@red, @alpha),
    green: divide(@green, @alpha),
    blue: divide(@blue, @alpha),
    alpha: @alpha,
  }
}

// Applies a layer's opacity or a mask's coverage.
pub fn Premultiplied.faded(self, opacity: C) -> Premultiplied<C> {
  require C.zero <= opacity <= C.full

  Premultiplied {
    red: multiply(@red, opacity),
    green: multiply(@green, opacity),
    blue: multiply(@blue, opacity),
    alpha: multiply(@alpha, opacity),
  }
}

inline fn multiply<C: Channel>(a: C, b: C) -> C {
  C.nearest(a.widen().times(b.widen()), C.full.widen())
}

inline fn divide<C: Channel>(part: C, whole: C) -> C {
  C.nearest(part.widen().times(C.full.widen()), whole.widen())
}
