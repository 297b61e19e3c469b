// Alpha compositing and blend modes, one pixel at a time, over any channel type.

pub module

part channel, colour, operators

// Lays this colour over the backdrop, as ordinary layers are.
pub fn Premultiplied.over(self, backdrop: Premultiplied<C>) -> Premultiplied<C> {
  @composite(backdrop, :source_over)
}

// Combines this colour, the source, with the backdrop by a Porter-Duff operator.
pub fn Premultiplied.composite(
  self,
  backdrop: Premultiplied<C>,
  operator: Operator,
) -> Premultiplied<C> {
  source_weight = operator.source_share.weight(backdrop.alpha)
  backdrop_weight = operator.backdrop_share.weight(@alpha)
  colour_from_products<C>(
    red: @red.widen().times(source_weight) + backdrop.red.widen().times(backdrop_weight),
    green: @green.widen().times(source_weight) + backdrop.green.widen().times(backdrop_weight),
    blue: @blue.widen().times(source_weight) + backdrop.blue.widen().times(backdrop_weight),
    alpha: @alpha.widen().times(source_weight) + backdrop.alpha.widen().times(backdrop_weight),
  )
}

// Rounds sums of products of two channels to a colour.
//
// The limits are how `:plus` saturates. They also stop a float's rounding from taking a channel
// just past its alpha, or the alpha past full.
inline fn colour_from_products<C: Channel>(
  red: C.Wide,
  green: C.Wide,
  blue: C.Wide,
  alpha: C.Wide,
) -> Premultiplied<C> {
  rounded_alpha = round_product(alpha, C.full)
  Premultiplied {
    red: round_product(red, rounded_alpha),
    green: round_product(green, rounded_alpha),
    blue: round_product(blue, rounded_alpha),
    alpha: rounded_alpha,
  }
}

inline fn round_product<C: Channel>(product: C.Wide, limit: C) -> C {
  full = C.full.widen()
  min(C.nearest(min(product, full.times(full)), full), limit)
}
