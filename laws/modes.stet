// How far the blend modes' colours can be from exact, for integer channels.
//
// As in Porter and Duff's formulas, s and d are a channel of the source and of the backdrop, and sa
// and da are their alphas.

part of proved

spec data Quotient { numerator: Int, denominator: Int }

spec fn whole(number: Int) -> Quotient { Quotient { numerator: number, denominator: 1 } }

// The standard's B(d / da, s / sa), times both alphas. Soft light has its own law.
spec fn exact_overlap(mode: Mode, s: Int, sa: Int, d: Int, da: Int) -> Quotient {
  match mode {
    :normal => whole(s * da)
    :multiply => whole(s * d)
    :screen => whole(s * da + d * sa - s * d)
    :overlay if 2 * d <= da => whole(2 * s * d)
    :hard_light if 2 * s <= sa => whole(2 * s * d)
    :overlay | :hard_light => whole(sa * da - 2 * (da - d) * (sa - s))
    :darken => whole(min(s * da, d * sa))
    :lighten => whole(max(s * da, d * sa))
    :difference => whole(s * da + d * sa - 2 * min(s * da, d * sa))
    :exclusion => whole(s * da + d * sa - 2 * s * d)
    :colour_dodge if d == 0 => whole(0)
    :colour_dodge if d * sa >= da * (sa - s) => whole(sa * da)
    :colour_dodge => Quotient { numerator: d * sa * sa, denominator: sa - s }
    :colour_burn if d == da => whole(sa * da)
    :colour_burn if (da - d) * sa >= s * da => whole(0)
    :colour_burn => Quotient { numerator: sa * da * s - (da - d) * sa * sa, denominator: s }
    :soft_light => whole(0)
  }
}

// Whether both colours cover some of the pixel, and the operator shows the source there.
spec fn shows_overlap<C: Channel>(
  source: Premultiplied<C>,
  backdrop: Premultiplied<C>,
  operator: Operator,
) -> Bool {
  operator is :source | :source_over | :source_in | :source_atop | :plus
    and source.alpha != C.zero
    and backdrop.alpha != C.zero
}

// What such an operator keeps besides the source's part of the overlap, times full.
spec fn unblended(operator: Operator, s: Int, sa: Int, d: Int, da: Int, full: Int) -> Int {
  match operator {
    :source => s * (full - da)
    :source_over => s * (full - da) + d * (full - sa)
    :source_atop => d * (full - sa)
    :plus => s * (full - da) + d * full
    else => 0
  }
}

// The exact level of a channel, given the two parts that it's the sum of.
spec fn exact_blend(rest: Int, overlap: Quotient, full: Int) -> Quotient {
  Quotient {
    numerator: min(
      rest * overlap.denominator + overlap.numerator,
      full * full * overlap.denominator,
    ),
    denominator: full * overlap.denominator,
  }
}

// This one holds for floats too.
fn modes_only_colour_the_overlap<C: Channel>(
  source: Premultiplied<C>,
  backdrop: Premultiplied<C>,
  mode: Mode,
  operator: Operator,
) {
  spec blended = source.blend(backdrop, mode, operator)
  spec composited = source.composite(backdrop, operator)

  claim blended.alpha == composited.alpha
  claim if not shows_overlap(source, backdrop, operator) { blended == composited }
}

fn modes_round_to_nearest<C: Channel of Int>(
  source: Premultiplied<C>,
  backdrop: Premultiplied<C>,
  mode: Mode,
  operator: Operator,
  component: Component,
) {
  spec s = level(source, component)
  spec sa = level(source, :alpha)
  spec d = level(backdrop, component)
  spec da = level(backdrop, :alpha)
  spec full = C.full.widen()
  spec rest = unblended(operator, s, sa, d, da, full)
  spec wanted = exact_blend(rest, exact_overlap(mode, s, sa, d, da), full)

  claim if shows_overlap(source, backdrop, operator)
      and mode is not :soft_light
      and component is not :alpha {
    is_nearest(
      level(source.blend(backdrop, mode, operator), component),
      wanted.numerator,
      wanted.denominator,
    )
  }

  if source.alpha == C.zero
      or backdrop.alpha == C.zero
      or mode is :soft_light
      or component is :alpha {
    return
  }

  spec top = channel_of(source, component)
  spec bottom = channel_of(backdrop, component)
  proof overlap_is_ready_to_round(mode, top, source.alpha, bottom, backdrop.alpha)
  proof blend_rounds_the_sum(source, backdrop, mode, operator, component)
  spec overlap = mode.overlap(Tone(top, source.alpha), Tone(bottom, backdrop.alpha))
  proof rounding_twice_is_rounding_once(rest, overlap, exact_overlap(mode, s, sa, d, da), full)
}

// Whether `rounded` is the quotient, rounded down if full is even and to the nearest if it's odd.
spec fn is_ready_to_round(rounded: Int, exact: Quotient, full: Int) -> Bool {
  excess = rounded * exact.denominator - exact.numerator
  exact.denominator > 0
    and if full % 2 == 0 {
      -exact.denominator < excess <= 0
    } else {
      -exact.denominator <= 2 * excess <= exact.denominator
    }
}

proof fn overlap_is_ready_to_round<C: Channel of Int>(mode: Mode, s: C, sa: C, d: C, da: C) {
  require mode is not :soft_light
  require C.zero <= s <= sa <= C.full, sa != C.zero, C.zero <= d <= da <= C.full, da != C.zero

  spec overlap = mode.overlap(Tone(s, sa), Tone(d, da))
  spec exact = exact_overlap(mode, s.widen(), sa.widen(), d.widen(), da.widen())

  claim is_ready_to_round(overlap, exact, C.full.widen()) by { cases mode }
  claim overlap <= sa.widen() * da.widen()

  proof overlap_is_at_most_white(mode, s.widen(), sa.widen(), d.widen(), da.widen())
}

proof fn overlap_is_at_most_white(mode: Mode, s: Int, sa: Int, d: Int, da: Int) {
  require 0 <= s <= sa, 0 <= d <= da

  spec exact = exact_overlap(mode, s, sa, d, da)

  claim exact.numerator <= sa * da * exact.denominator

  mul_nonnegative(sa - s, da - d)
}

spec fn rounded_sum(rest: Int, overlap: Int, full: Int) -> Int {
  (min(rest + overlap, full * full) + full / 2) / full
}

// An overlap that's no brighter than white keeps the channel under its alpha, so that limit changes
// nothing.
proof fn blend_rounds_the_sum<C: Channel of Int>(
  source: Premultiplied<C>,
  backdrop: Premultiplied<C>,
  mode: Mode,
  operator: Operator,
  component: Component,
) {
  require source.alpha != C.zero, backdrop.alpha != C.zero, component is not :alpha

  spec sa = level(source, :alpha)
  spec da = level(backdrop, :alpha)
  spec full = C.full.widen()
  spec rest =
    unblended(operator, level(source, component), sa, level(backdrop, component), da, full)
  spec overlap = mode.overlap(
    Tone(channel_of(source, component), source.alpha),
    Tone(channel_of(backdrop, component), backdrop.alpha),
  )

  claim if shows_overlap(source, backdrop, operator) and overlap <= sa * da {
    level(source.blend(backdrop, mode, operator), component) == rounded_sum(rest, overlap, full)
  } by {
    cases component
  }

  prove 0 <= rest <= unblended(operator, sa, sa, da, da, full) by { cases operator }
}

proof fn rounding_twice_is_rounding_once(rest: Int, overlap: Int, exact: Quotient, full: Int) {
  require rest >= 0, overlap >= 0, full > 0, is_ready_to_round(overlap, exact, full)

  spec wanted = exact_blend(rest, exact, full)

  claim is_nearest(rounded_sum(rest, overlap, full), wanted.numerator, wanted.denominator)
}
