// Converting a colour to another channel type.

part of composite

// Each channel keeps its fraction of the way from zero to full, rounded to the nearest `To`.
pub fn Straight.converted<C, To: Channel>(self) -> Straight<To> {
  Straight {
    red: convert<C, To>(@red),
    green: convert<C, To>(@green),
    blue: convert<C, To>(@blue),
    alpha: convert<C, To>(@alpha),
  }
}

// The same, for a premultiplied colour, which stays so.
pub fn Premultiplied.converted<C, To: Channel>(self) -> Premultiplied<To> {
  // A user's float may round two near neighbours out of order.
  alpha = convert<C, To>(@alpha)
  Premultiplied {
    red: min(convert<C, To>(@red), alpha),
    green: min(convert<C, To>(@green), alpha),
    blue: min(convert<C, To>(@blue), alpha),
    alpha,
  }
}

inline fn convert<From: Channel, To: Channel>(channel: From) -> To {
  if channel == From.full { return To.full }
  nearest_to_float<To>(rescaled<From, To>(channel).high)
}

// The channel, in the unit of the other type's `widen`. In an F64, the product of two wide integers
// would round, and could take a half to the wrong side. Dividing first would lose a faint float.
inline fn rescaled<From: Channel, To: Channel>(channel: From) -> Precise {
  level_of(channel).times(level_of(To.full)).divided_by(level_of(From.full))
}
