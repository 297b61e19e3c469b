// A generic function's claims are only proved for the types that it's used with. So this file uses
// every function with each supplied channel type. The package's users can't import it.
import ./composite {
  Arithmetic, Channel, Layer, Mode, Operator, Premultiplied, Straight, Tone, convert, dither,
  flatten, flatten_straight, nearest_to_float, rescaled, rounded_quotient,
}

part laws/alphas, laws/converting, laws/floats, laws/grouping, laws/modes, laws/soft_light

// Any arguments at all.
pub data Inputs<C: Channel> {
  paint: Straight<C>,
  source: Premultiplied<C>,
  backdrop: Premultiplied<C>,
  mode: Mode,
  operator: Operator,
}

pub fn with_supplied_channels(
  bytes: Inputs<u8>,
  words: Inputs<u16>,
  singles: Inputs<F32>,
  doubles: Inputs<F64>,
) {
  use_everything(bytes)
  use_everything(words)
  use_everything(singles)
  use_everything(doubles)
}

// The widest channel whose products all fit in an Int, written as README.md tells a user to. Unlike
// the supplied ones, its full is even.
pub type TwentyBit = distinct u32

pub TwentyBit is Channel {
  Wide = Int
  zero = 0
  full = 1_048_576
  fn widen(self) -> Int { Int(self) }
  inline fn nearest(numerator: Int, denominator: Int) -> TwentyBit {
    TwentyBit(u32(rounded_quotient(numerator, denominator)))
  }
}

// The widest channel that may use Int.
pub type TwentyFourBit = distinct u32

pub TwentyFourBit is Channel {
  Wide = Int
  zero = 0
  full = 16_777_216
  fn widen(self) -> Int { Int(self) }
  inline fn nearest(numerator: Int, denominator: Int) -> TwentyFourBit {
    TwentyFourBit(u32(rounded_quotient(numerator, denominator)))
  }
}

pub fn with_own_channels(
  narrow: Inputs<TwentyBit>,
  widest: Inputs<TwentyFourBit>,
  component: Component,
) {
  use_everything(narrow)
  use_everything(widest)
  use_integer_laws(narrow, component)
  use_integer_laws(widest, component)
}

fn use_everything<C: Channel>(inputs: Inputs<C>) {
  Inputs { paint, source, backdrop, mode, operator } = inputs
  stays_in_range(paint, source)
  modes_only_colour_the_overlap(source, backdrop, mode, operator)
  operators_keep_alphas(source, backdrop, operator)
  fading_by_full_changes_nothing(source)
  _ = Straight.checked(paint.red, paint.green, paint.blue, paint.alpha)
  _ = Premultiplied.checked(paint.red, paint.green, paint.blue, paint.alpha)
  _ = paint.premultiplied()
  _ = source.straight()
  _ = source.faded(paint.alpha)
  _ = source.over(backdrop)
  _ = source.composite(backdrop, operator)
  _ = source.blend(backdrop, mode, operator)
  _ = flatten([Layer<C>(:straight(paint))], backdrop)
  _ = flatten_straight([Layer<C>(:straight(paint))], backdrop)
}

// This holds of every colour that exists, and so of every result.
fn stays_in_range<C: Channel>(paint: Straight<C>, colour: Premultiplied<C>) {
  claim every channel in [paint.red, paint.green, paint.blue, paint.alpha] {
    C.zero <= channel <= C.full
  }

  claim every channel in [colour.red, colour.green, colour.blue] {
    C.zero <= channel <= colour.alpha <= C.full
  }
}

// The rest of this file says how far the results of integer channels can be from exact.

pub type Component = red | green | blue | alpha

// The laws are worded in terms of `widen` and `full`, so these pin them down.
pub proof fn integers_widen_to_themselves(byte: u8, word: u16) {
  claim byte.widen() == byte and u8.zero == 0 and u8.full == 255
  claim word.widen() == word and u16.zero == 0 and u16.full == 65_535
}

pub fn with_integer_channels(bytes: Inputs<u8>, words: Inputs<u16>, component: Component) {
  use_integer_laws(bytes, component)
  use_integer_laws(words, component)
}

// These calls only choose the type. Each law is then proved for any arguments of that type.
fn use_integer_laws<C: Channel of Int>(inputs: Inputs<C>, component: Component) {
  Inputs { paint, source, backdrop, mode, operator } = inputs
  operators_round_to_nearest(source, backdrop, operator, component)
  modes_round_to_nearest(source, backdrop, mode, operator, component)
  soft_light_rounds_nearly_to_nearest(source, backdrop, operator, component, root: 0)
  regrouping_costs_two_steps_at_most(source, backdrop, source, component)
  regrouping_costs_two_steps_a_layer<C>(:layer(source), :layer(source), component)
  fading_rounds_to_nearest(source, paint.alpha, component)
  premultiplying_rounds_to_nearest(paint)
  straightening_rounds_to_nearest(source)
  straightening_loses_nothing(source)
  premultiplying_loses_more_at_low_alpha(paint)
}

spec fn channel_of<C: Channel>(colour: Premultiplied<C>, component: Component) -> C {
  match component {
    :red => colour.red
    :green => colour.green
    :blue => colour.blue
    :alpha => colour.alpha
  }
}

spec fn level<C: Channel of Int>(colour: Premultiplied<C>, component: Component) -> Int {
  channel_of(colour, component).widen()
}

// Whether no whole number is nearer than `rounded` to numerator / denominator.
spec fn is_nearest(rounded: Int, numerator: Int, denominator: Int) -> Bool {
  -denominator <= 2 * (rounded * denominator - numerator) <= denominator
}

// Porter and Duff's formulas, times full.
spec fn exact(operator: Operator, s: Int, sa: Int, d: Int, da: Int, full: Int) -> Int {
  match operator {
    :clear => 0
    :source => s * full
    :destination => d * full
    :source_over => s * full + d * (full - sa)
    :destination_over => s * (full - da) + d * full
    :source_in => s * da
    :destination_in => d * sa
    :source_out => s * (full - da)
    :destination_out => d * (full - sa)
    :source_atop => s * da + d * (full - sa)
    :destination_atop => s * (full - da) + d * sa
    :xor => s * (full - da) + d * (full - sa)
    :plus => min(s + d, full) * full
  }
}

fn operators_round_to_nearest<C: Channel of Int>(
  source: Premultiplied<C>,
  backdrop: Premultiplied<C>,
  operator: Operator,
  component: Component,
) {
  claim is_nearest(
    level(source.composite(backdrop, operator), component),
    exact(
      operator,
      level(source, component),
      level(source, :alpha),
      level(backdrop, component),
      level(backdrop, :alpha),
      C.full.widen(),
    ),
    C.full.widen(),
  ) by {
    cases operator
  }
}

proof fn over_rounds_to_nearest<C: Channel of Int>(
  source: Premultiplied<C>,
  backdrop: Premultiplied<C>,
  component: Component,
) {
  claim -C.full.widen() <= 2 * over_error(source, backdrop, component) <= C.full.widen()
}

// How far `over` is from exact, times full.
spec fn over_error<C: Channel of Int>(
  source: Premultiplied<C>,
  backdrop: Premultiplied<C>,
  component: Component,
) -> Int {
  full = C.full.widen()
  (level(source.over(backdrop), component) - level(source, component)) * full
    - level(backdrop, component) * (full - level(source, :alpha))
}

proof fn scaled_error(error: Int, weight: Int, full: Int) {
  require -full <= 2 * error <= full, 0 <= weight <= full

  claim -full * full <= 2 * error * weight <= full * full
}

fn regrouping_costs_two_steps_at_most<C: Channel of Int>(
  top: Premultiplied<C>,
  middle: Premultiplied<C>,
  bottom: Premultiplied<C>,
  component: Component,
) {
  claim -2
    <= level(top.over(middle).over(bottom), component)
      - level(top.over(middle.over(bottom)), component)
    <= 2

  // These are the five roundings.
  proof over_rounds_to_nearest(top, middle, component)
  proof over_rounds_to_nearest(top, middle, :alpha)  // The bottom's colour scales this one down.
  proof over_rounds_to_nearest(middle, bottom, component)  // The top's alpha scales this one down.
  proof over_rounds_to_nearest(top.over(middle), bottom, component)
  proof over_rounds_to_nearest(top, middle.over(bottom), component)

  // Both groupings have the same exact value. Five roundings separate them, each by half a step at
  // most, and two of those are scaled down on the way.
  spec full = C.full.widen()
  spec uncovered = full - level(top, :alpha)
  spec upper_error = over_error(top, middle, :alpha)
  spec lower_error = over_error(middle, bottom, component)
  proof scaled_error(upper_error, level(bottom, component), full)
  proof scaled_error(lower_error, uncovered, full)

  // The difference is the sum of those five errors.
  prove (
    level(top.over(middle).over(bottom), component)
      - level(top.over(middle.over(bottom)), component)
  ) * full * full
    == full * (
      over_error(top, middle, component) + over_error(top.over(middle), bottom, component)
        - over_error(top, middle.over(bottom), component)
    )
      - upper_error * level(bottom, component)
      - lower_error * uncovered
}

fn fading_rounds_to_nearest<C: Channel of Int>(
  colour: Premultiplied<C>,
  opacity: C,
  component: Component,
) {
  require C.zero <= opacity <= C.full

  spec before = level(colour, component)
  spec after = level(colour.faded(opacity), component)

  claim is_nearest(after, before * opacity.widen(), C.full.widen())

  // Fading never brightens a colour.
  claim after <= before
}

fn premultiplying_rounds_to_nearest<C: Channel of Int>(paint: Straight<C>) {
  spec colour = paint.premultiplied()
  spec alpha = paint.alpha.widen()

  claim colour.alpha == paint.alpha
  claim is_nearest(colour.red.widen(), paint.red.widen() * alpha, C.full.widen())
  claim is_nearest(colour.green.widen(), paint.green.widen() * alpha, C.full.widen())
  claim is_nearest(colour.blue.widen(), paint.blue.widen() * alpha, C.full.widen())
}

fn straightening_rounds_to_nearest<C: Channel of Int>(colour: Premultiplied<C>) {
  spec paint = colour.straight()
  spec alpha = colour.alpha.widen()

  claim paint.alpha == colour.alpha
  claim is_nearest(paint.red.widen(), colour.red.widen() * C.full.widen(), alpha)
  claim is_nearest(paint.green.widen(), colour.green.widen() * C.full.widen(), alpha)
  claim is_nearest(paint.blue.widen(), colour.blue.widen() * C.full.widen(), alpha)
}

fn straightening_loses_nothing<C: Channel of Int>(colour: Premultiplied<C>) {
  claim colour.straight().premultiplied() == colour

  straightening_rounds_to_nearest(colour)
  premultiplying_rounds_to_nearest(colour.straight())
}

// Whether a channel moved by at most (full / alpha + 1) / 2 steps.
spec fn is_within_loss<C: Channel of Int>(before: C, after: C, alpha: C) -> Bool {
  limit = C.full.widen() + alpha.widen()
  -limit <= 2 * (after.widen() - before.widen()) * alpha.widen() <= limit
}

fn premultiplying_loses_more_at_low_alpha<C: Channel of Int>(paint: Straight<C>) {
  spec back = paint.premultiplied().straight()

  claim if paint.alpha == C.full { back == paint }
  claim is_within_loss(paint.red, back.red, paint.alpha)
  claim is_within_loss(paint.green, back.green, paint.alpha)
  claim is_within_loss(paint.blue, back.blue, paint.alpha)

  premultiplying_rounds_to_nearest(paint)
  straightening_rounds_to_nearest(paint.premultiplied())
}
