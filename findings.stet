// What's learnt about a channel type, and why.
//
// A type doesn't say whether it's an integer or a float, or whether its `widen` rounds. So it's
// tried at about a hundred values while the program is built, and its steps answer four questions.
//
// - `even_step`: Are they all the same size? Then objections.stet holds the type to the rule for an
//   integer, and otherwise to the rule for a float.
// - `inexact_step`: Are they even, but rounded by `widen`? Then a grey and its complement may not
//   add up to full, and a burn or a dodge has to allow for that.
// - `offset_noise`: Is it a float whose zero isn't 0? That holds a faint colour no more finely than
//   a bright one, so a stack has to allow for rounding in whatever nearly cancels.
// - `is_spared_as_integer`: Should a stack's burn and dodge take what's within a thousandth of a
//   step of white or black for that?
//
// The answers don't sort types into the same two kinds, so one can't stand in for another. These
// are the odd types. findings.tests checks the table, and tests/sparing.tests what a user sees.
//
// | Type                                  | Even | Inexact | Offset | Spared |
// | An F32 from 1 to 2                    | yes  | yes     | no     | yes    |
// | An F32 from 1 to 3                    | no   | no      | yes    | no     |
// | A float of 11 bits                    | no   | no      | no     | yes    |
// | 44 bits that widen to a fraction      | yes  | yes     | no     | yes    |
// | 50 bits that widen to a fraction      | yes  | yes     | yes    | no     |
// | 50 bits that widen to their own count | yes  | no      | no     | yes    |

part of composite

// The answers that the formulas read for each pixel. Every channel type has these as a constant.
pub type Findings { inexact_step: F64?, offset_noise: F64? }

// Stops the build if the type is found to break README.md's rule.
fn examine<C: Channel>() -> Findings {
  refuse_if_any(objection_to_full<C>())
  trials = Trials<C>.run()
  refuse_if_any(trials.objection())
  Findings { inexact_step: trials.inexact_step(), offset_noise: trials.offset_noise() }
}

// A few roundings in F64 add up to less than this part of a number.
const f64_error = 4e-15

// A level that's far below any integer's first step, and far above that of a float from 0.
inline fn vanishing_level<C: Channel>() -> F64 { F64(C.full.widen()) * 1e-30 }

// The fractions of full that a type is tried at. Evenly spaced ones could keep time with its
// steps, and so miss all the narrow ones. Multiples of the golden ratio can't.
const trial_points: List<F64> =
  List.filled_by(100, i => (F64(i) * 0.618_033_988_749_895).floor_mod(1.0)) + [0.5, 1.0]

// The step at each of those points, in order, from the first above zero to the last below full.
type Trials<C: Channel> { gaps: List<Gap<C>> }

fn Trials.run() -> Trials<C> {
  Trials { gaps: trial_points.sorted().map(point => Gap<C>.around(F64(C.full.widen()) * point)) }
}

fn Trials.widths(self) -> List<F64> { @gaps.map(gap => gap.width()) }

fn Trials.first_width(self) -> F64 { @gaps[0].width() }

fn Trials.is_float_from_0(self) -> Bool { @first_width() <= vanishing_level<C>() }

// What a step widens to, or none if they differ by over `error` of full, as a float's do. But a
// float that keeps away from 0, or whose steps are too fine to tell apart, may look just as even.
fn Trials.even_step(self, error: F64 = f64_error) -> F64? {
  (full, first) = (F64(C.full.widen()), @first_width())
  is_even = @widths().all(width => (width - first).abs() <= full * error)
  if is_even and not @is_float_from_0() { first } else { none }
}

// The same, but none if the steps widen to whole numbers that an F64 holds, or to their own count.
fn Trials.inexact_step(self) -> F64? {
  step = try @even_step()
  levels = @gaps.map(gap => F64(gap.above.widen()))
  is_inexact = levels.any(level => level != level.floor() or (step > 1.0 and level + 1.0 == level))
  if is_inexact { step } else { none }
}

// A float with a step of over this part of full is as coarse as a 16-bit one. A stack treats that
// as an integer.
const coarse_step = 1.0 / 4_000.0

// For a float whose zero isn't 0, the part of a level that a stack puts down to rounding, if that's
// all that is left after subtracting. It's a thousandth of the widest step, as a part of full.
fn Trials.offset_noise(self) -> F64? {
  [first, .., last] = @widths() else panic("there are trials")
  widest = max(first, last) / F64(C.full.widen())
  if @is_float_from_0() or widest > coarse_step { return none }

  // An F64's steps are too fine to look uneven, but they don't widen to a count.
  is_f64 = widest <= f64_error and @inexact_step() is not none
  if @even_step() is not none and not is_f64 { return none }

  // If a step widens to a power of two, then scaling doesn't round, and less will do.
  noise = widest / 1_000.0
  if first.frexp().0 == 0.5 { min(noise, F64.epsilon()) } else { noise }
}

// This is asked as a stack is flattened, and isn't one of the `Findings`. It calls the type's
// `quotient_to_round`, which the trials never do, so asking it sooner could refuse more types.
fn is_spared_as_integer<C: Channel>() -> Bool {
  C.findings.offset_noise is none and nearest_to_float<C>(vanishing_level<C>()) == C.zero
}
