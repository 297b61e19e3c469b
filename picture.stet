// A pixel of a stack that's being flattened, before it's rounded to a channel type.

part of composite

// The colour is straight, so that white and black stay exact whatever happens to the alpha.
type Picture<C: Channel> { levels: Levels, alpha: Alpha<C> }

// Red, green and blue, in the unit of `widen`. So an integer channel's steps are whole numbers.
type Levels = [Precise; 3]

// An alpha stays a channel for as long as nothing moves it, and so comes out exactly as it went in.
type Alpha<C: Channel> = exact(C) | unrounded(Precise)

inline fn level_of<C: Channel>(channel: C) -> Precise { Precise(F64(channel.widen())) }

// part / whole, from 0 to 1.
inline fn fraction_of<C: Channel>(part: C, whole: C = C.full) -> Precise {
  if part == whole { return precise.one }

  // The whole may have widened to nothing too.
  level = level_of(part)
  if level == precise.zero { level } else { level.divided_by(level_of(whole)) }
}

inline fn Alpha.covering(area: Precise) -> Alpha<C> {
  if precise.one.excess_over(area) == precise.zero { :exact(C.full) } else { :unrounded(area) }
}

// How much of the pixel is covered, from 0 to 1.
inline fn Alpha.area(self) -> Precise {
  match self {
    :exact(alpha) => fraction_of(alpha)
    :unrounded(area) => area
  }
}

inline fn Alpha.is_exactly(self, wanted: C) -> Bool { self is :exact(alpha) and alpha == wanted }

fn Alpha.rounded(self) -> C {
  match self {
    :exact(alpha) => alpha
    :unrounded(area) => nearest_to_float<C>(area.times(level_of(C.full)).high)
  }
}

inline fn Straight.picture(self) -> Picture<C> {
  Picture { levels: [level_of(@red), level_of(@green), level_of(@blue)], alpha: :exact(@alpha) }
}

inline fn Premultiplied.picture(self) -> Picture<C> {
  levels = [straightened(@red, @alpha), straightened(@green, @alpha), straightened(@blue, @alpha)]
  Picture { levels, alpha: :exact(@alpha) }
}

inline fn straightened<C: Channel>(channel: C, alpha: C) -> Precise {
  if alpha == C.full { return level_of(channel) }
  fraction_of(channel, alpha).times(level_of(C.full))
}

fn Picture.premultiplied(self) -> Premultiplied<C> {
  (alpha, area) = (@alpha.rounded(), @alpha.area())
  Premultiplied {
    red: round_level(@levels[0], area, alpha),
    green: round_level(@levels[1], area, alpha),
    blue: round_level(@levels[2], area, alpha),
    alpha,
  }
}

// Premultiplies a level by the area, which rounds to `alpha`. White comes out as exactly that.
inline fn round_level<C: Channel>(level: Precise, area: Precise, alpha: C) -> C {
  if level.high >= level_of(C.full).high { return alpha }
  min(nearest_to_float<C>(level.times(area).high), alpha)
}

fn Picture.straight(self) -> Straight<C> {
  alpha = @alpha.rounded()
  if alpha == C.zero {
    return Straight { red: alpha, green: alpha, blue: alpha, alpha }
  }

  Straight {
    red: nearest_to_float<C>(@levels[0].high),
    green: nearest_to_float<C>(@levels[1].high),
    blue: nearest_to_float<C>(@levels[2].high),
    alpha,
  }
}

// Some of a pixel's area, and its average colour.
data Patch { levels: Levels, area: Precise }

inline fn Patch.add(edit self, other: Patch) {
  if other.area == precise.zero { return }
  (larger, smaller) = if other.area < @area { (self, other) } else { (other, self) }
  area = @area.plus(other.area)
  share = smaller.area.divided_by(area)
  for i in 0..3 {
    @levels[i] = larger.levels[i].toward(smaller.levels[i], share)
  }

  @area = area
}

// Does as `Premultiplied.blend` does, by adding up the parts of the pixel that the operator keeps.
fn Picture.blend(self, backdrop: Picture<C>, mode: Mode, operator: Operator) -> Picture<C> {
  claim if operator is :source_atop { identical(result.alpha, backdrop.alpha) }
  claim if operator is :source_over and backdrop.alpha.is_exactly(C.full) {
    result.alpha.is_exactly(C.full)
  }

  (top, bottom) = (@alpha.area(), backdrop.alpha.area())
  if top == precise.zero and not operator.is_masking() { return backdrop }

  var kept = Patch { levels: backdrop.levels, area: operator.backdrop_share.area(bottom, top) }
  if operator.source_share is :outside | :whole {
    kept.add(Patch { levels: @levels, area: Share.outside.area(top, bottom) })
  }

  if operator.source_share is :inside | :whole {
    var overlap = Patch { levels: @levels, area: Share.inside.area(top, bottom) }
    if mode is not :normal {
      for i, edit level in overlap.levels { level = mode.mix<C>(level, backdrop.levels[i]) }
    }

    kept.add(overlap)
  }

  if operator is :plus { kept.saturate<C>(backdrop.levels, bottom) }

  giver = operator.alpha_giver(
    self,
    backdrop,
    @alpha.is_exactly(C.full),
    backdrop.alpha.is_exactly(C.full),
  ) else return Picture { levels: kept.levels, alpha: Alpha<C>.covering(kept.area) }

  // If every part underflowed, the giver's is the only colour that's left.
  if kept.area == precise.zero { giver } else { Picture { ..giver, levels: kept.levels } }
}

// Only `:plus` can cover the pixel more than once. Its light is then packed into the one pixel, up
// to full. The arguments are the backdrop's, before it was added to.
inline fn Patch.saturate<C: Channel>(edit self, base_levels: Levels, base_area: Precise) {
  full = level_of(C.full)
  if @area > precise.one {
    for edit level in @levels { level = min(level.times(@area), full) }
  }

  if counts_as_filled<C>(@area.times(full), base_area.times(full)) { @area = precise.one }
  for i, edit level in @levels {
    if counts_as_filled<C>(level, base_levels[i].times(base_area)) { level = full }
  }
}

// The area of this share of a colour, given that colour's own and the other's.
inline fn Share.area(self, own: Precise, other: Precise) -> Precise {
  match self {
    :nothing => precise.zero
    :inside => own.times(other)
    :outside => own.times(precise.one.excess_over(other))
    :whole => own
  }
}

// Moves from this picture, which is without a layer, toward the one that has it, by its strength.
fn Picture.toward(self, target: Picture<C>, opacity: C, mask: C) -> Picture<C> {
  claim every kept: C {
    if @alpha.is_exactly(kept) and target.alpha.is_exactly(kept) { result.alpha.is_exactly(kept) }
  }

  if opacity == C.full and mask == C.full { return target }

  strength = fraction_of(opacity).times(fraction_of(mask))
  var mixed = Patch { levels: @levels, area: Share.outside.area(@alpha.area(), strength) }
  mixed.add(Patch { levels: target.levels, area: Share.inside.area(target.alpha.area(), strength) })
  alpha = if @alpha == target.alpha { @alpha } else { Alpha<C>.covering(mixed.area) }
  Picture { levels: mixed.levels, alpha }
}
