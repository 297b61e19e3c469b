// The formulas of tests/model.tests in exact fractions, for one channel at a time. That model's own
// rounding hides an error that's tiny, or that's in a tiny number.
import composite { Channel, Operator, Premultiplied }
import ./fraction { Fraction, ratio }
import ./model

// A premultiplied channel and its alpha, from 0 to 1.
pub data Layer { value: Fraction, alpha: Fraction }

// This is exact for a channel of up to 53 bits.
pub fn level<C: Channel>(channel: C) -> Fraction {
  Fraction(F64(channel.widen())).divided_by(Fraction(F64(C.full.widen())))
}

// The colour's red, green and blue.
pub fn layers<C: Channel>(colour: Premultiplied<C>) -> List<Layer> {
  [colour.red, colour.green, colour.blue].map(value => {
    Layer { value: level(value), alpha: level(colour.alpha) }
  })
}

pub fn Layer.straight(self) -> Fraction {
  if @alpha.is_zero() { ratio(0) } else { @value.divided_by(@alpha) }
}

// Adds up the parts of the pixel that the operator keeps. `mixed` is the straight colour that the
// source has where the two overlap.
fn kept(source: Layer, backdrop: Layer, mixed: Fraction, operator: Operator) -> Fraction {
  (source_alone, _) = model.fractions(operator, 1.0, 0.0)
  (_, backdrop_alone) = model.fractions(operator, 0.0, 1.0)
  (source_in_overlap, backdrop_in_overlap) = model.fractions(operator, 1.0, 1.0)
  var total = ratio(0)
  if source_alone == 1.0 {
    total = total.plus(source.value.times(backdrop.alpha.complement()))
  }

  if backdrop_alone == 1.0 {
    total = total.plus(backdrop.value.times(source.alpha.complement()))
  }

  if source_in_overlap == 1.0 {
    total = total.plus(mixed.times(source.alpha).times(backdrop.alpha))
  }

  if backdrop_in_overlap == 1.0 { total = total.plus(backdrop.value.times(source.alpha)) }
  total.at_most(ratio(1))
}

fn Layer.white(self) -> Layer { Layer { value: @alpha, alpha: @alpha } }

pub fn composited(source: Layer, backdrop: Layer, operator: Operator) -> Layer {
  Layer {
    value: kept(source, backdrop, source.straight(), operator),
    alpha: kept(source.white(), backdrop.white(), ratio(1), operator),
  }
}
