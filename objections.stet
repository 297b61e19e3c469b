// Judges a channel type by README.md's rule, while the program is built. An objection says why the
// type would give wrong answers, and what to change. The compiler shows it.

part of composite

// A constant's panic would stop the build too, but a package's users aren't shown its message.
fn refuse_if_any(objection: Text?) {
  if objection is some(message) { fail Refused { message } }
}

// This comes before the trials, since finding any channel but full takes `times`.
fn objection_to_full<C: Channel>() -> Text? {
  // The least full is the same in any arithmetic. Below it, products of channels shrink to nothing.
  full = C.full.widen()
  if F64(full) < 1.0 {
    return "A channel's full is 1 at least. Have its widen use a smaller unit."
  }

  if full.objection_as_full() is some(objection) { return objection }
  if multiplies(C.full, C.full, f32_error) { none } else { "{bad_times} {advice}" }
}

fn Trials.objection(self) -> Text? {
  fault = try (@fault_in_times() else @fault_in_widen())
  "{fault} {advice}"
}

const bad_times: Text = "A channel's arithmetic has to give the plain product in `times`, but this "
  + "one scales it, as fixed point does, or rounds it by more than F64 would. F32 only suits an "
  + "integer of up to 65,536 steps."

const bad_widen: Text = "A channel's `widen` has to be in proportion to how far it is above zero, "
  + "and `nearest` has to undo it. But here widen is uneven or rounds by more than F64 would, or "
  + "else nearest doesn't give the nearest channel."

const advice: Text = "For an integer, have widen give its count of steps above zero, and nearest "
  + "round the quotient to the nearest count. Use Int as its Wide for up to 2^24 steps, and F64 "
  + "for more. For a float, use F64 as its Wide, and do all the work of widen and nearest in F64. "
  + "Have widen subtract its zero before any scaling, and nearest add it last, and round once."

const f32_error = F64(F32.epsilon())

// Up to this many steps, F32's roundings add up to a thirtieth of one at most.
const most_steps_in_f32 = 65_536.0

fn Trials.fault_in_times(self) -> Text? {
  full = F64(C.full.widen())
  suits_f32 = @even_step(f32_error) is some(step) and full / step <= most_steps_in_f32
  error = if suits_f32 { f32_error } else { f64_error }
  for gap in @gaps {
    if not (multiplies(gap.above, gap.below, error) and multiplies(gap.above, gap.above, error)) {
      return bad_times
    }

    if C.Wide.is_exact and not gap.multiplies_exactly() {
      return "This channel's arithmetic rounds, so leave out its `is_exact`."
    }
  }

  none
}

// `error` is the part of the product that it may be off by.
fn multiplies<C: Channel>(one: C, other: C, error: F64) -> Bool {
  product = F64(one.widen()) * F64(other.widen())
  (F64(one.widen().times(other.widen())) - product).abs() <= product * error
}

fn Gap.multiplies_exactly(self) -> Bool {
  (low, high) = (@below.widen(), @above.widen())
  high.times(high) - high.times(low) == high.times(high - low)
}

fn Trials.fault_in_widen(self) -> Text? {
  if C.zero.widen() != 0 { return bad_widen }

  // Such a `nearest` can't find neighbours. It shows itself, since it makes a black panic.
  if C.nearest(0, C.full.widen()) < C.zero { return none }

  if @is_in_proportion() and @nearest_undoes_widen() { none } else { bad_widen }
}

// Whether the channels widen to whole numbers of an even step, or else as a float's would.
fn Trials.is_in_proportion(self) -> Bool {
  noise = F64(C.full.widen()) * f64_error
  step = @even_step() else return could_be_a_float(@widths(), noise)
  levels = @judged_gaps().map(gap => F64(gap.above.widen()))
  levels.all(level => (level - (level / step).round() * step).abs() <= noise)
}

// Whether some float has gaps like these, from its zero to its full.
fn could_be_a_float(widths: [F64], noise: F64) -> Bool {
  [first, .., last] = widths else panic("there are trials")
  [finest, .., widest] = widths.sorted() else panic("there are trials")

  // Each is a half, a quarter or some other whole fraction of the widest.
  if widths.any(width => (width - widest / (widest / width).round()).abs() > noise) { return false }

  // So are gaps of 1 and 2, which an integer has if its `widen` rounds. The rest tells those apart.
  if max(first, last) > min(first, last) * 2.5 { return true }

  // A float's gaps narrow toward 0, which may be at either end, between them or beyond them.
  var is_growing = false
  for i in 1..widths.size {
    if widths[i] > widths[i - 1] + noise { is_growing = true }
    if widths[i] < widths[i - 1] - noise and is_growing { return false }
  }

  if finest >= min(first, last) - noise { return true }

  // If it's between them, the narrower gaps take up at least finest / widest of the range. The
  // trials find over half of that share.
  narrower = widths.count(width => width < widest * 0.75)
  F64(narrower) / F64(widths.size) >= finest / widest / 2.0
}

fn Trials.nearest_undoes_widen(self) -> Bool {
  @judged_gaps().all(gap => {
    gap.below < gap.above
      and rounds_back(gap.below, gap.above)
      and rounds_back(gap.above, gap.below)
  })
}

fn Trials.judged_gaps(self) -> List<Gap<C>> { @gaps.filter(gap => not gap.is_too_fine_to_judge()) }

// Whether F64's rounding or underflow could move a channel a quarter of the way across.
fn Gap.is_too_fine_to_judge(self) -> Bool {
  @width() / 4.0 <= F64(@above.widen()) * f64_error + vanishing_level<C>()
}

// Whether what's a quarter of the way to the neighbour is rounded to the channel. It isn't if there
// are others between them that `widen` can't tell apart, or if it has put either far out of place.
fn rounds_back<C: Channel>(channel: C, neighbour: C) -> Bool {
  (near, far) = (channel.widen(), neighbour.widen())
  width = max(near, far) - min(near, far)
  C.nearest((near + near + near + far).times(width), width + width + width + width) == channel
}
