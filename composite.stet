// Alpha compositing and blend modes, one pixel at a time, over any channel type.

pub module

part channel, colour, operators, modes

// Lays this colour over the backdrop, as ordinary layers are.
pub fn Premultiplied.over(self, backdrop: Premultiplied<C>) -> Premultiplied<C> {
  @composite(backdrop, :source_over)
}

// Combines this colour, the source, with the backdrop by a Porter-Duff operator.
pub fn Premultiplied.composite(
  self,
  backdrop: Premultiplied<C>,
  operator: Operator,
) -> Premultiplied<C> {
  source_weight = operator.source_share.weight(backdrop.alpha)
  backdrop_weight = operator.backdrop_share.weight(@alpha)
  colour_from_products<C>(
    red: @red.widen().times(source_weight) + backdrop.red.widen().times(backdrop_weight),
    green: @green.widen().times(source_weight) + backdrop.green.widen().times(backdrop_weight),
    blue: @blue.widen().times(source_weight) + backdrop.blue.widen().times(backdrop_weight),
    alpha: @alpha.widen().times(source_weight) + backdrop.alpha.widen().times(backdrop_weight),
  )
}

// Blends this colour, the source, with the backdrop where they overlap, and then composites them.
// With `:source_atop`, for instance, it tints the backdrop and leaves its alpha alone.
pub fn Premultiplied.blend(
  self,
  backdrop: Premultiplied<C>,
  mode: Mode,
  operator: Operator = :source_over,
) -> Premultiplied<C> {
  shows_overlap =
    operator.source_share is :inside | :whole and @alpha != C.zero and backdrop.alpha != C.zero
  if mode is :normal or not shows_overlap { return @composite(backdrop, operator) }

  // The overlap takes its colour from the mode, so it's left out of the source's weight.
  source_alpha = @alpha.widen()
  backdrop_alpha = backdrop.alpha.widen()
  mixer = Mixer {
    mode,
    source_alpha,
    backdrop_alpha,
    source_weight: operator.source_share.weight(backdrop.alpha) - backdrop_alpha,
    backdrop_weight: operator.backdrop_share.weight(@alpha),
  }

  colour_from_products<C>(
    red: mixer.mix(@red.widen(), backdrop.red.widen()),
    green: mixer.mix(@green.widen(), backdrop.green.widen()),
    blue: mixer.mix(@blue.widen(), backdrop.blue.widen()),
    alpha: source_alpha.times(operator.source_share.weight(backdrop.alpha))
      + backdrop_alpha.times(mixer.backdrop_weight),
  )
}

// What the three colour channels of one blend have in common.
type Mixer<W: Arithmetic> {
  mode: Mode,
  source_alpha: W,
  backdrop_alpha: W,
  source_weight: W,
  backdrop_weight: W,
}

inline fn Mixer.mix(self, source: W, backdrop: W) -> W {
  overlap = @mode.overlap(
    Layer { value: source, alpha: @source_alpha },
    Layer { value: backdrop, alpha: @backdrop_alpha },
  )
  source.times(@source_weight) + backdrop.times(@backdrop_weight) + overlap
}

// Rounds sums of products of two channels to a colour.
//
// The limits are how `:plus` saturates. They also stop a float's rounding from taking a channel
// just past its alpha, or the alpha past full.
inline fn colour_from_products<C: Channel>(
  red: C.Wide,
  green: C.Wide,
  blue: C.Wide,
  alpha: C.Wide,
) -> Premultiplied<C> {
  rounded_alpha = round_product(alpha, C.full)
  Premultiplied {
    red: round_product(red, rounded_alpha),
    green: round_product(green, rounded_alpha),
    blue: round_product(blue, rounded_alpha),
    alpha: rounded_alpha,
  }
}

inline fn round_product<C: Channel>(product: C.Wide, limit: C) -> C {
  full = C.full.widen()
  min(C.nearest(min(product, full.times(full)), full), limit)
}
