// Tries a channel type against README.md's rule, while the program is built.

part of composite

// Why the type would give wrong answers, and what to change. The compiler shows this.
fn objection_to<C: Channel>() -> Text? {
  // The least full is the same in any arithmetic. Below it, products of channels shrink to nothing.
  full = C.full.widen()
  if F64(full) < 1.0 {
    return "A channel's full is 1 at least. Have its widen use a smaller unit."
  }

  if full.objection_as_full() is some(objection) { return objection }
  fault = try fault_in<C>()
  "{fault} {advice}"
}

// A constant's panic would stop the build too, but a package's users aren't shown its message.
fn refuse_if_any(objection: Text?) -> Bool {
  if objection is some(message) { fail Refused { message } }
  true
}

const bad_times: Text = "A channel's arithmetic has to give the plain product in `times`, but this "
  + "one scales it, as fixed point does, or rounds it by more than F64 would. F32 only suits an "
  + "integer of up to 65,536 steps."

const bad_widen: Text = "A channel's `widen` has to be in proportion to how far it is above zero, "
  + "and `nearest` has to undo it. But here widen is uneven or rounds by more than F64 would, or "
  + "else nearest doesn't give the nearest channel."

const advice: Text = "For an integer, have widen give its count of steps above zero, and nearest "
  + "round the quotient to the nearest count. Use Int as its Wide for up to 2^24 steps, and F64 "
  + "for more. For a float, use F64 as its Wide, and do all the work of widen and nearest in F64."

// A few roundings in F64 add up to less than this part of a number.
const f64_error = 4e-15

// Up to this many steps, F32's roundings add up to a thirtieth of one at most.
const most_steps_in_f32 = 65_536.0

// The fractions of full that a type is tried at. Evenly spaced ones could keep time with its
// steps, and so miss all the narrow ones. Multiples of the golden ratio can't.
const trial_points: List<F64> =
  List.filled_by(100, i => (F64(i) * 0.618_033_988_749_895).floor_mod(1.0)) + [0.5, 1.0]

fn trial_gaps<C: Channel>() -> List<Gap<C>> {
  trial_points.map(point => Gap<C>.around(F64(C.full.widen()) * point))
}

fn fault_in<C: Channel>() -> Text? {
  // This comes first, since finding any other channel takes `times`.
  if not multiplies(C.full, C.full, F64(F32.epsilon())) { return bad_times }

  full = F64(C.full.widen())
  trials = trial_gaps<C>()
  suits_f32 = step_of<C>() is some(step) and full / step <= most_steps_in_f32
  error = if suits_f32 { F64(F32.epsilon()) } else { f64_error }
  for gap in trials {
    if not (multiplies(gap.above, gap.below, error) and multiplies(gap.above, gap.above, error)) {
      return bad_times
    }

    if C.Wide.is_exact and not gap.multiplies_exactly() {
      return "This channel's arithmetic rounds, so leave out its `is_exact`."
    }
  }

  if widens_evenly(trials) { none } else { bad_widen }
}

fn widens_evenly<C: Channel>(trials: [Gap<C>]) -> Bool {
  if C.zero.widen() != 0 { return false }

  // Such a `nearest` can't find neighbours. It shows itself, since it makes a black panic.
  if C.nearest(0, C.full.widen()) < C.zero { return true }

  full = F64(C.full.widen())
  (step, last) = (step_of<C>(), Gap<C>.around(full).width())
  trials.filter(gap => not gap.is_too_fine_to_judge()).all(gap => {
    (level, width) = (F64(gap.above.widen()), gap.width())
    misplacement = if step is some(unit) {
      max((width - unit).abs(), (level - (level / unit).round() * unit).abs())
    } else {
      // A float's gaps halve on the way down.
      (width - last * (width / last).log2().round().exp2()).abs()
    }

    misplacement <= full * f64_error
      and gap.below < gap.above
      and rounds_back(gap.below, gap.above)
      and rounds_back(gap.above, gap.below)
  })
}

// Whether F64's rounding or underflow could move a channel a quarter of the way across.
fn Gap.is_too_fine_to_judge(self) -> Bool {
  @width() / 4.0 <= F64(@above.widen()) * f64_error + F64(C.full.widen()) * 1e-30
}

// Whether what's a quarter of the way to the neighbour is rounded to the channel. It isn't if there
// are others between them that `widen` can't tell apart, or if it has put either far out of place.
fn rounds_back<C: Channel>(channel: C, neighbour: C) -> Bool {
  (near, far) = (channel.widen(), neighbour.widen())
  width = max(near, far) - min(near, far)
  C.nearest((near + near + near + far).times(width), width + width + width + width) == channel
}

// `error` is the part of the product that it may be off by.
fn multiplies<C: Channel>(one: C, other: C, error: F64) -> Bool {
  product = F64(one.widen()) * F64(other.widen())
  (F64(one.widen().times(other.widen())) - product).abs() <= product * error
}

fn Gap.multiplies_exactly(self) -> Bool {
  (low, high) = (@below.widen(), @above.widen())
  high.times(high) - high.times(low) == high.times(high - low)
}

// What an integer's first step widens to, or none for a float, whose gaps grow on the way to full.
fn step_of<C: Channel>() -> F64? {
  full = F64(C.full.widen())
  (first, last) = (Gap<C>.around(0.0).width(), Gap<C>.around(full).width())
  if first > full * 1e-30 and last <= first * 2.0 + full * f64_error { first } else { none }
}

// The same, but none if the steps widen to whole numbers that an F64 holds, or to their own count.
fn inexact_step_of<C: Channel>() -> F64? {
  step = try step_of<C>()
  levels = trial_gaps<C>().map(gap => F64(gap.above.widen()))
  is_inexact = levels.any(level => level != level.floor() or (step > 1.0 and level + 1.0 == level))
  if is_inexact { step } else { none }
}
