// How far soft light can be from exact, for integer channels. The names are as in laws/modes.stet.

part of proved

// The standard's soft light, times both alphas. `root` stands for (2s - sa) * √(d * da).
spec fn exact_soft_light(s: Int, sa: Int, d: Int, da: Int, root: Int) -> Quotient {
  if 2 * s <= sa {
    return Quotient { numerator: d * sa * da - (sa - 2 * s) * d * (da - d), denominator: da }
  }

  if 4 * d > da { return whole(d * sa + root - (2 * s - sa) * d) }
  cubic = ((16 * d - 12 * da) * d + 4 * da * da) * d
  Quotient {
    numerator: d * sa * da * da + (2 * s - sa) * (cubic - d * da * da),
    denominator: da * da,
  }
}

// Whether `root` is the square root, rounded either down or up.
spec fn is_rounded_root(root: Int, square: Int) -> Bool {
  root >= 0 and (root == 0 or (root - 1) * (root - 1) < square) and square < (root + 1) * (root + 1)
}

// Whether the level is within 1/2 + 1.5 / full of a step of what's wanted.
spec fn is_nearly_nearest(level: Int, wanted: Quotient, full: Int) -> Bool {
  limit = wanted.denominator * (full + 3)
  -limit <= 2 * (level * wanted.denominator - wanted.numerator) * full <= limit
}

// This holds with the whole number on either side of the square root, and so with the root itself.
fn soft_light_rounds_nearly_to_nearest<C: Channel of Int>(
  source: Premultiplied<C>,
  backdrop: Premultiplied<C>,
  operator: Operator,
  component: Component,
  root: Int,
) {
  spec s = level(source, component)
  spec sa = level(source, :alpha)
  spec d = level(backdrop, component)
  spec da = level(backdrop, :alpha)
  spec full = C.full.widen()
  spec rest = unblended(operator, s, sa, d, da, full)
  spec wanted = exact_blend(rest, exact_soft_light(s, sa, d, da, root), full)
  spec is_root = is_rounded_root(root, (2 * s - sa) * d * ((2 * s - sa) * da))

  claim if shows_overlap(source, backdrop, operator) and component is not :alpha and is_root {
    is_nearly_nearest(level(source.blend(backdrop, :soft_light, operator), component), wanted, full)
  }

  if source.alpha == C.zero or backdrop.alpha == C.zero or component is :alpha { return }
  spec top = channel_of(source, component)
  spec bottom = channel_of(backdrop, component)
  spec overlap = Mode.soft_light.overlap(Tone(top, source.alpha), Tone(bottom, backdrop.alpha))
  proof soft_light_overlap_is_near(top, source.alpha, bottom, backdrop.alpha, root)
  proof blend_rounds_the_sum(source, backdrop, :soft_light, operator, component)
  prove rest >= 0
  proof rounding_adds_half_a_step(rest, overlap, exact_soft_light(s, sa, d, da, root), full)
}

// Whether `rounded` is within three halves of the quotient.
spec fn is_after_three_roundings(rounded: Int, exact: Quotient) -> Bool {
  exact.denominator > 0
    and -3 * exact.denominator
      <= 2 * (rounded * exact.denominator - exact.numerator)
      <= 3 * exact.denominator
}

// Each branch says what the code works out, and a lemma about plain numbers takes it from there.
proof fn soft_light_overlap_is_near<C: Channel of Int>(
  top: C,
  top_alpha: C,
  bottom: C,
  bottom_alpha: C,
  root: Int,
) {
  require C.zero <= top <= top_alpha <= C.full, top_alpha != C.zero
  require C.zero <= bottom <= bottom_alpha <= C.full, bottom_alpha != C.zero

  spec s = top.widen()
  spec sa = top_alpha.widen()
  spec d = bottom.widen()
  spec da = bottom_alpha.widen()
  spec overlap = Mode.soft_light.overlap(Tone(top, top_alpha), Tone(bottom, bottom_alpha))
  spec strength = 2 * s - sa

  claim if is_rounded_root(root, strength * d * (strength * da)) {
    is_after_three_roundings(overlap, exact_soft_light(s, sa, d, da, root)) and overlap <= sa * da
  }

  if d == da {
    prove overlap == d * sa
    if strength > 0 and is_rounded_root(root, strength * d * (strength * da)) {
      roots_are_adjacent(strength * d, root, strength * d * (strength * da))
    }
  } else if strength <= 0 {
    prove overlap == 2 * s * d + nearest_whole(-strength * d * d, da)
    dark_light_is_near(s, sa, d, da)
  } else if 4 * d > da {
    prove mean(strength * d, strength * da) == (strength * d).geometric_mean(strength * da)
    prove overlap == 2 * (sa - s) * d + (strength * d).geometric_mean(strength * da)
    roots_are_adjacent(
      (strength * d).geometric_mean(strength * da),
      root,
      strength * d * (strength * da),
    )
  } else {
    prove overlap == sa * d + rounded_cubic(strength * d, 4 * d, da)
    cubic_is_near(strength * d, 4 * d, da)
  }
}

spec fn nearest_whole(numerator: Int, denominator: Int) -> Int {
  if denominator > 0 { (numerator + denominator / 2) / denominator } else { 0 }
}

proof fn dark_light_is_near(s: Int, sa: Int, d: Int, da: Int) {
  require 0 <= 2 * s <= sa, 0 <= d <= da, da > 0

  spec overlap = 2 * s * d + nearest_whole((sa - 2 * s) * d * d, da)

  claim is_after_three_roundings(overlap, exact_soft_light(s, sa, d, da, 0))
  claim overlap <= sa * da
}

// This is a lemma, written as code since the prover only follows the float arithmetic there.
fn mean(a: Int, b: Int) -> Int {
  require 0 <= a <= 1 << 48, 0 <= b <= 1 << 48

  claim is_rounded_root(result, a * b)
  claim result == a.geometric_mean(b)

  a.geometric_mean(b)
}

proof fn roots_are_adjacent(one: Int, other: Int, square: Int) {
  claim if is_rounded_root(one, square) and is_rounded_root(other, square) {
    -1 <= one - other <= 1
  }
}

// lift * (3 * (1 - x) + x²), where x is part / all, with the code's three roundings.
spec fn rounded_cubic(lift: Int, part: Int, all: Int) -> Int {
  nearest_whole(3 * lift * (all - part), all)
    + nearest_whole(nearest_whole(lift * part, all) * part, all)
}

proof fn cubic_is_near(lift: Int, part: Int, all: Int) {
  require lift >= 0, 0 <= part <= all, all > 0

  spec exact = Quotient {
    numerator: lift * (3 * (all - part) * all + part * part),
    denominator: all * all,
  }

  claim is_after_three_roundings(rounded_cubic(lift, part, all), exact)
  claim rounded_cubic(lift, part, all) <= 3 * lift

  spec linear = nearest_whole(3 * lift * (all - part), all)
  spec once = nearest_whole(lift * part, all)
  spec twice = nearest_whole(once * part, all)
  scaled_error(linear * all - 3 * lift * (all - part), all, all)
  scaled_error(once * all - lift * part, part, all)
  scaled_error(twice * all - once * part, all, all)
}

proof fn rounding_adds_half_a_step(rest: Int, overlap: Int, exact: Quotient, full: Int) {
  require full > 0

  spec level = rounded_sum(rest, overlap, full)
  spec wanted = exact_blend(rest, exact, full)

  claim if rest >= 0 and overlap >= 0 and is_after_three_roundings(overlap, exact) {
    is_nearly_nearest(level, wanted, full)
  }

  if rest < 0 or overlap < 0 or not is_after_three_roundings(overlap, exact) { return }
  spec sum = min(rest + overlap, full * full)
  prove is_nearest(level, sum, full)
  prove -3 * exact.denominator
    <= 2 * (sum * exact.denominator - wanted.numerator)
    <= 3 * exact.denominator
}
