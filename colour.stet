// The two kinds of colour, and the conversions between them.

part of composite

// A colour whose channels don't depend on its alpha, as in a PNG file or a colour picker.
pub data Straight<C: Channel> { red: C, green: C, blue: C, alpha: C }
  where all_within(red, green, blue, alpha, C.full)

// A colour whose channels have been multiplied by its alpha. This is the kind that's composited.
pub data Premultiplied<C: Channel> { red: C, green: C, blue: C, alpha: C }
  where all_within(red, green, blue, alpha, alpha)

// Whether the alpha is in range, and the other channels are from zero to `limit`. A NaN isn't.
//
// A generic channel's `findings` are only worked out if named, and every colour comes by here.
fn all_within<C: Channel>(red: C, green: C, blue: C, alpha: C, limit: C) -> Bool {
  _ = C.findings
  C.zero <= alpha <= C.full
    and C.zero <= red <= limit
    and C.zero <= green <= limit
    and C.zero <= blue <= limit
}

// Makes a colour from outside data, or returns none if a channel is out of range.
pub fn Straight.checked(red: C, green: C, blue: C, alpha: C) -> Straight<C>? {
  claim never panics
  claim (result is not none)
    == [red, green, blue, alpha].all(channel => C.zero <= channel <= C.full)
  claim if result is some(colour) {
    identical((colour.red, colour.green, colour.blue, colour.alpha), (red, green, blue, alpha))
  }

  if not all_within(red, green, blue, alpha, C.full) { return none }
  Straight { red, green, blue, alpha }
}

// Makes a colour from outside data, or returns none if a channel is out of range or above alpha.
pub fn Premultiplied.checked(red: C, green: C, blue: C, alpha: C) -> Premultiplied<C>? {
  claim never panics
  claim (result is not none)
    == [red, green, blue].all(channel => C.zero <= channel <= alpha <= C.full)
  claim if result is some(colour) {
    identical((colour.red, colour.green, colour.blue, colour.alpha), (red, green, blue, alpha))
  }

  if not all_within(red, green, blue, alpha, alpha) { return none }
  Premultiplied { red, green, blue, alpha }
}

pub fn Premultiplied.transparent() -> Premultiplied<C> {
  claim [result.red, result.green, result.blue, result.alpha].all(channel => channel == C.zero)

  Premultiplied { red: C.zero, green: C.zero, blue: C.zero, alpha: C.zero }
}

// Multiplies each channel by the alpha. That loses precision at low alpha, and all colour at zero.
pub fn Straight.premultiplied(self) -> Premultiplied<C> {
  claim never panics

  Premultiplied {
    red: multiply(@red, @alpha),
    green: multiply(@green, @alpha),
    blue: multiply(@blue, @alpha),
    alpha: @alpha,
  }
}

// Divides each channel by the alpha. A fully transparent colour becomes transparent black.
pub fn Premultiplied.straight(self) -> Straight<C> {
  claim never panics
  claim if @alpha == C.zero {
    [result.red, result.green, result.blue, result.alpha].all(channel => channel == C.zero)
  }

  if @alpha == C.zero {
    return Straight { red: C.zero, green: C.zero, blue: C.zero, alpha: C.zero }
  }

  Straight {
    red: divide(@red, @alpha),
    green: divide(@green, @alpha),
    blue: divide(@blue, @alpha),
    alpha: @alpha,
  }
}

// Applies a layer's opacity or a mask's coverage.
pub fn Premultiplied.faded(self, opacity: C) -> Premultiplied<C> {
  require C.zero <= opacity <= C.full

  claim never panics

  if not C.Wide.is_exact and opacity == C.full { return self }
  weight = opacity.widen()
  colour_from_products<C>(
    red: @red.widen().times(weight),
    green: @green.widen().times(weight),
    blue: @blue.widen().times(weight),
    alpha: @alpha.widen().times(weight),
  )
}

// This and `divide` leave full out of the arithmetic, where it would round a float unless it's 1.
inline fn multiply<C: Channel>(channel: C, alpha: C) -> C {
  require C.zero <= channel <= C.full, C.zero <= alpha <= C.full
  claim C.zero <= result <= alpha

  if channel == C.full { return alpha }
  if alpha == C.full { return channel }
  round_product(channel.widen().times(alpha.widen()), alpha)
}

inline fn divide<C: Channel>(part: C, whole: C) -> C {
  require C.zero <= part <= whole <= C.full, whole != C.zero
  claim C.zero <= result <= C.full

  if whole == C.full { return part }

  // A user's float can widen to nothing, and black would then be taken for white.
  if whole.widen() == 0 and part == C.zero { return part }
  at_most_full(saturating_nearest<C>(part.widen().times(C.full.widen()), whole.widen()))
}

// Rounds sums of products of two channels to a colour.
//
// No channel goes past the alpha, nor the alpha past full. That's how `:plus` saturates, and it
// also stops a float's rounding from taking either just out of range.
inline fn colour_from_products<C: Channel>(
  red: C.Wide,
  green: C.Wide,
  blue: C.Wide,
  alpha: C.Wide,
) -> Premultiplied<C> {
  rounded_alpha = round_product(alpha, C.full)
  Premultiplied {
    red: round_product(red, rounded_alpha),
    green: round_product(green, rounded_alpha),
    blue: round_product(blue, rounded_alpha),
    alpha: rounded_alpha,
  }
}

inline fn round_product<C: Channel>(product: C.Wide, limit: C) -> C {
  claim if product >= 0 and C.zero <= limit { C.zero <= result <= limit }

  min(saturating_nearest<C>(product, C.full.widen()), limit)
}

// The channel that's nearest to a quotient of any size. Full is found without dividing, since a
// float that's multiplied and then divided by the same number can end up on either side of itself.
inline fn saturating_nearest<C: Channel>(numerator: C.Wide, denominator: C.Wide) -> C {
  if numerator >= C.full.widen().times(denominator) { return C.full }
  C.nearest(numerator, denominator)
}
