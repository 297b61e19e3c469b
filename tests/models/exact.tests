// The formulas of model.tests in exact fractions, for one channel at a time. That model's own
// rounding hides an error that's tiny, or that's in a tiny number.
import composite { Channel, Mode, Operator, Premultiplied }
import ./fraction { Fraction, ratio }
import ./model

// A premultiplied channel and its alpha, from 0 to 1.
pub data Tone { value: Fraction, alpha: Fraction }

// This is exact for a channel of up to 53 bits.
pub fn level<C: Channel>(channel: C) -> Fraction {
  Fraction(F64(channel.widen())).divided_by(Fraction(F64(C.full.widen())))
}

// The colour's red, green and blue.
pub fn tones<C: Channel>(colour: Premultiplied<C>) -> List<Tone> {
  [colour.red, colour.green, colour.blue].map(value => {
    Tone { value: level(value), alpha: level(colour.alpha) }
  })
}

pub fn Tone.straight(self) -> Fraction {
  if @alpha.is_zero() { ratio(0) } else { @value.divided_by(@alpha) }
}

// Adds up the parts of the pixel that the operator keeps. `blend` is the straight colour that the
// source has where the two overlap.
pub fn kept(source: Tone, backdrop: Tone, blend: Fraction, operator: Operator) -> Fraction {
  (source_alone, _) = model.fractions(operator, 1.0, 0.0)
  (_, backdrop_alone) = model.fractions(operator, 0.0, 1.0)
  (source_in_overlap, backdrop_in_overlap) = model.fractions(operator, 1.0, 1.0)
  var total = ratio(0)
  if source_alone == 1.0 {
    total = total.plus(source.value.times(backdrop.alpha.complement()))
  }

  if backdrop_alone == 1.0 {
    total = total.plus(backdrop.value.times(source.alpha.complement()))
  }

  if source_in_overlap == 1.0 {
    total = total.plus(blend.times(source.alpha).times(backdrop.alpha))
  }

  if backdrop_in_overlap == 1.0 { total = total.plus(backdrop.value.times(source.alpha)) }
  total.at_most(ratio(1))
}

fn Tone.white(self) -> Tone { Tone { value: @alpha, alpha: @alpha } }

// The standard's B(Cb, Cs), of straight channels.
pub fn mixed(mode: Mode, cb: Fraction, cs: Fraction) -> Fraction {
  doubled = cs.times(ratio(2))
  is_dark = cs.is_at_most(ratio(1, 2))
  match mode {
    :normal => cs
    :multiply => cb.times(cs)
    :screen => cb.plus(cs).minus(cb.times(cs))
    :overlay => mixed(:hard_light, cs, cb)
    :darken => if cb.is_at_most(cs) { cb } else { cs }
    :lighten => if cb.is_at_most(cs) { cs } else { cb }
    :colour_dodge if cb.is_zero() => ratio(0)
    :colour_dodge if cs.complement().is_zero() => ratio(1)
    :colour_dodge => cb.divided_by(cs.complement()).at_most(ratio(1))
    :colour_burn if cb.complement().is_zero() => ratio(1)
    :colour_burn if cs.is_zero() => ratio(0)
    :colour_burn => cb.complement().divided_by(cs).at_most(ratio(1)).complement()
    :hard_light if is_dark => mixed(:multiply, cb, doubled)
    :hard_light => mixed(:screen, cb, doubled.minus(ratio(1)))
    :soft_light if is_dark => cb.minus(doubled.complement().times(cb).times(cb.complement()))
    :soft_light => {
      d = if cb.is_at_most(ratio(1, 4)) {
        cb.times(ratio(16)).minus(ratio(12)).times(cb).plus(ratio(4)).times(cb)
      } else {
        cb.sqrt()
      }

      cb.plus(doubled.minus(ratio(1)).times(d.minus(cb)))
    }
    :difference => cb.minus(cs).abs()
    :exclusion => cb.plus(cs).minus(doubled.times(cb))
  }
}

pub fn blended(source: Tone, backdrop: Tone, mode: Mode, operator: Operator) -> Tone {
  Tone {
    value: kept(source, backdrop, mixed(mode, backdrop.straight(), source.straight()), operator),
    alpha: kept(source.white(), backdrop.white(), ratio(1), operator),
  }
}

pub fn composited(source: Tone, backdrop: Tone, operator: Operator) -> Tone {
  blended(source, backdrop, :normal, operator)
}
