// Tries a channel type against README.md's rule, while the program is built.

part of composite

// Why the type would give wrong answers, and what to change. The compiler shows this.
fn objection_to<C: Channel>() -> Text? {
  // The least full is the same in any arithmetic. Below it, products of channels shrink to nothing.
  full = C.full.widen()
  if F64(full) < 1.0 {
    return "A channel's full is 1 at least. Have its widen use a smaller unit."
  }

  if full.objection_as_full() is some(objection) { return objection }
  fault = try fault_in<C>()
  "{fault} {advice}"
}

// A constant's panic would stop the build too, but a package's users aren't shown its message.
fn refuse_if_any(objection: Text?) -> Bool {
  if objection is some(message) { fail Refused { message } }
  true
}

const bad_times: Text = "A channel's arithmetic has to give the plain product in `times`, but this "
  + "one scales it, as fixed point does, or rounds it by more than F64 would. F32 only suits an "
  + "integer of up to 65,536 steps."

const bad_widen: Text = "A channel's `widen` has to be in proportion to how far it is above zero, "
  + "and `nearest` has to undo it. But here widen is uneven or rounds by more than F64 would, or "
  + "else nearest doesn't give the nearest channel."

const advice: Text = "For an integer, have widen give its count of steps above zero, and nearest "
  + "round the quotient to the nearest count. Use Int as its Wide for up to 2^24 steps, and F64 "
  + "for more. For a float, use F64 as its Wide, and do all the work of widen and nearest in F64. "
  + "Have widen subtract its zero before any scaling, and nearest add it last, and round once."

// A few roundings in F64 add up to less than this part of a number.
const f64_error = 4e-15

const f32_error = F64(F32.epsilon())

// Up to this many steps, F32's roundings add up to a thirtieth of one at most.
const most_steps_in_f32 = 65_536.0

// The fractions of full that a type is tried at. Evenly spaced ones could keep time with its
// steps, and so miss all the narrow ones. Multiples of the golden ratio can't.
const trial_points: List<F64> =
  List.filled_by(100, i => (F64(i) * 0.618_033_988_749_895).floor_mod(1.0)) + [0.5, 1.0]

// These are in order, from zero to full.
fn trial_gaps<C: Channel>() -> List<Gap<C>> {
  trial_points.sorted().map(point => Gap<C>.around(F64(C.full.widen()) * point))
}

fn fault_in<C: Channel>() -> Text? {
  // This comes first, since finding any other channel takes `times`.
  if not multiplies(C.full, C.full, f32_error) { return bad_times }

  full = F64(C.full.widen())
  trials = trial_gaps<C>()
  suits_f32 = step_of(trials, f32_error) is some(step) and full / step <= most_steps_in_f32
  error = if suits_f32 { f32_error } else { f64_error }
  for gap in trials {
    if not (multiplies(gap.above, gap.below, error) and multiplies(gap.above, gap.above, error)) {
      return bad_times
    }

    if C.Wide.is_exact and not gap.multiplies_exactly() {
      return "This channel's arithmetic rounds, so leave out its `is_exact`."
    }
  }

  if widens_evenly(trials) { none } else { bad_widen }
}

fn widens_evenly<C: Channel>(trials: [Gap<C>]) -> Bool {
  if C.zero.widen() != 0 { return false }

  // Such a `nearest` can't find neighbours. It shows itself, since it makes a black panic.
  if C.nearest(0, C.full.widen()) < C.zero { return true }

  noise = F64(C.full.widen()) * f64_error
  judged = trials.filter(gap => not gap.is_too_fine_to_judge())
  is_in_proportion = if step_of(trials) is some(step) {
    judged
      .map(gap => F64(gap.above.widen()))
      .all(level => (level - (level / step).round() * step).abs() <= noise)
  } else {
    could_be_a_float(trials.map(gap => gap.width()), noise)
  }

  is_in_proportion and judged.all(gap => {
    gap.below < gap.above
      and rounds_back(gap.below, gap.above)
      and rounds_back(gap.above, gap.below)
  })
}

// Whether some float has gaps like these, from its zero to its full.
fn could_be_a_float(widths: [F64], noise: F64) -> Bool {
  [first, .., last] = widths else panic("there are trials")
  [finest, .., widest] = widths.sorted() else panic("there are trials")

  // Each is a half, a quarter or some other whole fraction of the widest.
  if widths.any(width => (width - widest / (widest / width).round()).abs() > noise) { return false }

  // So are gaps of 1 and 2, which an integer has if its `widen` rounds. The rest tells those apart.
  if max(first, last) > min(first, last) * 2.5 { return true }

  // A float's gaps narrow toward 0, which may be at either end, between them or beyond them.
  var is_growing = false
  for i in 1..widths.size {
    if widths[i] > widths[i - 1] + noise { is_growing = true }
    if widths[i] < widths[i - 1] - noise and is_growing { return false }
  }

  if finest >= min(first, last) - noise { return true }

  // If it's between them, the narrower gaps take up at least finest / widest of the range. The
  // trials find over half of that share.
  narrower = widths.count(width => width < widest * 0.75)
  F64(narrower) / F64(widths.size) >= finest / widest / 2.0
}

// Whether F64's rounding or underflow could move a channel a quarter of the way across.
fn Gap.is_too_fine_to_judge(self) -> Bool {
  @width() / 4.0 <= F64(@above.widen()) * f64_error + F64(C.full.widen()) * 1e-30
}

// Whether what's a quarter of the way to the neighbour is rounded to the channel. It isn't if there
// are others between them that `widen` can't tell apart, or if it has put either far out of place.
fn rounds_back<C: Channel>(channel: C, neighbour: C) -> Bool {
  (near, far) = (channel.widen(), neighbour.widen())
  width = max(near, far) - min(near, far)
  C.nearest((near + near + near + far).times(width), width + width + width + width) == channel
}

// `error` is the part of the product that it may be off by.
fn multiplies<C: Channel>(one: C, other: C, error: F64) -> Bool {
  product = F64(one.widen()) * F64(other.widen())
  (F64(one.widen().times(other.widen())) - product).abs() <= product * error
}

fn Gap.multiplies_exactly(self) -> Bool {
  (low, high) = (@below.widen(), @above.widen())
  high.times(high) - high.times(low) == high.times(high - low)
}

// What a step widens to, or none if they differ, as a float's do. But a float that keeps away from
// 0, or whose gaps are too fine to tell apart, may look just like an integer.
fn step_of<C: Channel>(trials: [Gap<C>], error: F64 = f64_error) -> F64? {
  (full, first) = (F64(C.full.widen()), trials[0].width())
  is_even = trials.all(gap => (gap.width() - first).abs() <= full * error)
  if first > full * 1e-30 and is_even { first } else { none }
}

// The same, but none if the steps widen to whole numbers that an F64 holds, or to their own count.
fn inexact_step_of<C: Channel>() -> F64? {
  trials = trial_gaps<C>()
  step = try step_of(trials)
  levels = trials.map(gap => F64(gap.above.widen()))
  is_inexact = levels.any(level => level != level.floor() or (step > 1.0 and level + 1.0 == level))
  if is_inexact { step } else { none }
}

// For a float whose zero isn't 0, a thousandth of its widest step, as a part of full.
fn offset_noise_of<C: Channel>() -> F64? {
  (full, trials) = (F64(C.full.widen()), trial_gaps<C>())
  [first, .., last] = trials.map(gap => gap.width()) else panic("there are trials")
  widest = max(first, last) / full

  // It starts at 0, or is as coarse as a 16-bit float, which a stack treats as an integer.
  if first <= full * 1e-30 or widest > 1.0 / 4_000.0 { return none }

  // An F64's gaps are too fine to look uneven, but they don't widen to a count.
  is_f64 = widest <= f64_error and inexact_step_of<C>() is not none
  if step_of(trials) is not none and not is_f64 { return none }

  // If a gap widens to a power of two, then scaling doesn't round, and less will do.
  noise = widest / 1_000.0
  if first.frexp().0 == 0.5 { min(noise, F64.epsilon()) } else { noise }
}
