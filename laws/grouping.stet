// How far layers that are combined by `over` can be from exact, however they're grouped. This is
// for integer channels.

part of proved

// A way to group some layers. A pair has the upper group first.
pub type Group<C: Channel> = layer(Premultiplied<C>) | pair(Group<C>, Group<C>)

// The group's layers, from the top down.
spec fn layers_of<C: Channel>(group: Group<C>) -> [Premultiplied<C>] {
  claim result.size >= 1

  match group {
    :layer(colour) => [colour]
    :pair(upper, lower) => layers_of(upper) + layers_of(lower)
  }
}

fn flattened<C: Channel of Int>(group: Group<C>) -> Premultiplied<C> {
  claim every component: Component { is_close_to_exact(result, layers_of(group), component) }

  match group {
    :layer(colour) => colour
    :pair(upper, lower) => {
      top = flattened(upper)
      bottom = flattened(lower)
      prove every component: Component {
        is_close_to_exact(top.over(bottom), layers_of(group), component)
      } by {
        over_adds_one_step(top, layers_of(upper), bottom, layers_of(lower), component)
      }

      top.over(bottom)
    }
  }
}

fn regrouping_costs_two_steps_a_layer<C: Channel of Int>(
  one: Group<C>,
  other: Group<C>,
  component: Component,
) {
  spec difference = level(flattened(one), component) - level(flattened(other), component)

  claim if layers_of(one) == layers_of(other) {
    is_within(difference, 2 * (layers_of(one).size - 1))
  }
}

// Full to the power of the number of layers, which makes their exact level a whole number.
spec fn scale_of<C: Channel of Int>(layers: [Premultiplied<C>]) -> Int {
  claim result > 0

  if layers.size == 0 { 1 } else { C.full.widen() * scale_of(layers[1..]) }
}

// The level that source-over would give if it never rounded, times `scale_of(layers)`.
spec fn exact_level<C: Channel of Int>(layers: [Premultiplied<C>], component: Component) -> Int {
  if layers.size == 0 { return 0 }
  level(layers[0], component) * scale_of(layers)
    + exact_level(layers[1..], component) * (C.full.widen() - level(layers[0], :alpha))
}

// How far the channel is from exact, times `scale_of(layers)`.
spec fn level_error<C: Channel of Int>(
  colour: Premultiplied<C>,
  layers: [Premultiplied<C>],
  component: Component,
) -> Int {
  level(colour, component) * scale_of(layers) - exact_level(layers, component)
}

// Whether the channel is within n - 1 steps of exact, for n layers. So is its gap below the alpha,
// which is the error that shows on white.
spec fn is_close_to_exact<C: Channel of Int>(
  colour: Premultiplied<C>,
  layers: [Premultiplied<C>],
  component: Component,
) -> Bool {
  limit = (layers.size - 1) * scale_of(layers)
  error = level_error(colour, layers, component)
  -limit <= error <= limit and -limit <= error - level_error(colour, layers, :alpha) <= limit
}

proof fn exact_alpha_is_in_range<C: Channel of Int>(layers: [Premultiplied<C>]) {
  claim 0 <= exact_level(layers, :alpha) <= C.full.widen() * scale_of(layers)

  if layers.size == 0 { return }
  exact_alpha_is_in_range(layers[1..])
}

// With no rounding, source-over is associative.
proof fn exact_level_splits<C: Channel of Int>(
  upper: [Premultiplied<C>],
  lower: [Premultiplied<C>],
  component: Component,
) {
  spec full = C.full.widen()

  claim scale_of(upper + lower) == scale_of(upper) * scale_of(lower)
  claim exact_level(upper + lower, component) * full
    == exact_level(upper, component) * scale_of(lower) * full
      + exact_level(lower, component) * (full * scale_of(upper) - exact_level(upper, :alpha))

  if upper.size == 0 { return }
  exact_level_splits(upper[1..], lower, component)
}

proof fn over_adds_one_step<C: Channel of Int>(
  top: Premultiplied<C>,
  upper: [Premultiplied<C>],
  bottom: Premultiplied<C>,
  lower: [Premultiplied<C>],
  component: Component,
) {
  require is_close_to_exact(top, upper, component), is_close_to_exact(bottom, lower, component)

  claim is_close_to_exact(top.over(bottom), upper + lower, component)

  spec full = C.full.widen()

  // The channel and the alpha each get half a step from rounding, so their gap gets a whole one.
  error_has_three_parts(top, upper, bottom, lower, component)  // The channel's parts.
  error_has_three_parts(top, upper, bottom, lower, :alpha)
  over_rounds_to_nearest(top, bottom, component)
  over_rounds_to_nearest(top, bottom, :alpha)  // The alpha's half.
  exact_alpha_is_in_range(upper)
  exact_level_splits(upper, lower, component)
  spec uncovered = full * scale_of(upper) - exact_level(upper, :alpha)
  spec upper_side = Side {
    error: level_error(top, upper, component),
    steps: upper.size - 1,
    scale: scale_of(upper),
  }

  spec lower_side = Side {
    error: level_error(bottom, lower, component),
    steps: lower.size - 1,
    scale: scale_of(lower),
  }

  spec error = level_error(top.over(bottom), upper + lower, component)
  parts_add_up(
    error,
    upper_side,
    level_error(top, upper, :alpha),
    level(bottom, component),
    lower_side,
    uncovered,
    over_error(top, bottom, component),
    full,
  )
  parts_add_up(
    error - level_error(top.over(bottom), upper + lower, :alpha),
    upper_side,
    level_error(top, upper, :alpha),
    full - level(bottom, :alpha) + level(bottom, component),
    Side { ..lower_side, error: lower_side.error - level_error(bottom, lower, :alpha) },
    uncovered,
    over_error(top, bottom, component) - over_error(top, bottom, :alpha),
    full,
  )
}

// The error comes from the upper group, from the lower one where it shows, and from one rounding.
proof fn error_has_three_parts<C: Channel of Int>(
  top: Premultiplied<C>,
  upper: [Premultiplied<C>],
  bottom: Premultiplied<C>,
  lower: [Premultiplied<C>],
  component: Component,
) {
  spec full = C.full.widen()

  claim level_error(top.over(bottom), upper + lower, component) * full
    == (
      level_error(top, upper, component) * full
        - level_error(top, upper, :alpha) * level(bottom, component)
    ) * scale_of(lower)
      + level_error(bottom, lower, component) * (
        full * scale_of(upper) - exact_level(upper, :alpha)
      )
      + over_error(top, bottom, component) * scale_of(upper) * scale_of(lower)

  exact_level_splits(upper, lower, component)
}

// A group's error, times its scale, and how many steps that's allowed to be.
spec data Side { error: Int, steps: Int, scale: Int }

spec fn is_within(number: Int, limit: Int) -> Bool { -limit <= number <= limit }

proof fn product_is_within(number: Int, limit: Int, weight: Int, largest_weight: Int) {
  require is_within(number, limit), 0 <= weight <= largest_weight

  claim is_within(number * weight, limit * largest_weight)
}

// The same three parts, as plain numbers. `shade` is the level that shows through the upper group.
proof fn parts_add_up(
  total: Int,
  upper: Side,
  alpha_error: Int,
  shade: Int,
  lower: Side,
  uncovered: Int,
  rounding: Int,
  full: Int,
) {
  require upper.scale > 0,
    lower.scale > 0,
    full > 0,
    0 <= shade <= full,
    0 <= uncovered <= full * upper.scale
  require is_within(upper.error, upper.steps * upper.scale),
    is_within(upper.error - alpha_error, upper.steps * upper.scale)
  require is_within(lower.error, lower.steps * lower.scale), is_within(rounding, full)
  require total * full
    == (upper.error * full - alpha_error * shade) * lower.scale
      + lower.error * uncovered
      + rounding * upper.scale * lower.scale

  claim is_within(total, (upper.steps + lower.steps + 1) * upper.scale * lower.scale)

  // On a grey, the upper group's error is between its errors on black and on white.
  spec upper_limit = upper.steps * upper.scale
  product_is_within(upper.error, upper_limit, full - shade, full - shade)  // On black.
  product_is_within(upper.error - alpha_error, upper_limit, shade, shade)  // On white.
  product_is_within(
    upper.error * full - alpha_error * shade,
    upper_limit * full,
    lower.scale,
    lower.scale,
  )
  product_is_within(lower.error, lower.steps * lower.scale, uncovered, full * upper.scale)

  // The rounding adds the one step.
  product_is_within(rounding, full, upper.scale * lower.scale, upper.scale * lower.scale)
}
