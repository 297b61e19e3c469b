// Flattens a stack in exact fractions. It reads the package's layers, and calls none of its code.
import composite { Layer, Mode, Operator, Paint, Premultiplied, Source }
import ../helpers/channels { Drawn }
import ./exact { level }
import ./fraction { Fraction, ratio }

// Premultiplied red, green and blue, each with the alpha.
pub type Picture = List<exact.Tone>

pub fn flattened<C: Drawn>(layers: [Layer<C>], backdrop: Premultiplied<C>) -> Picture {
  stacked(layers, exact.tones(backdrop))
}

fn stacked<C: Drawn>(layers: [Layer<C>], beneath: Picture) -> Picture {
  var picture = beneath
  for layer in layers {
    laid = match layer.content {
      :pass_through(inner) => stacked(inner, picture)
      :source(source) => {
        colour = with_clipped(source)
        List.filled_by(3, i => blended<C>(colour[i], picture[i], source.mode, source.operator))
      }
    }

    picture = moved(picture, laid, level(layer.opacity).times(level(layer.mask)))
  }

  picture
}

fn with_clipped<C: Drawn>(source: Source<C>) -> Picture {
  var picture = painted(source.paint)
  for layer in source.clipped {
    colour = painted(layer.paint)
    laid = List.filled_by(3, i => blended<C>(colour[i], picture[i], layer.mode, :source_atop))
    picture = moved(picture, laid, level(layer.opacity).times(level(layer.mask)))
  }

  picture
}

// An integer's burn and dodge also spare what's within a thousandth of a step of white or black.
fn blended<C: Drawn>(
  source: exact.Tone,
  backdrop: exact.Tone,
  mode: Mode,
  operator: Operator,
) -> exact.Tone {
  var base = backdrop.straight()
  if C.steps is some(steps) {
    margin = ratio(1, 1_000 * steps)
    if mode is :colour_dodge and not margin.is_at_most(base) { base = ratio(0) }
    if mode is :colour_burn and not margin.is_at_most(base.complement()) { base = ratio(1) }
  }

  exact.Tone {
    value: exact.kept(source, backdrop, exact.mixed(mode, base, source.straight()), operator),
    alpha: exact.composited(source, backdrop, operator).alpha,
  }
}

fn moved(without: Picture, laid: Picture, strength: Fraction) -> Picture {
  List.filled_by(3, i => exact.Tone {
    value: between(without[i].value, laid[i].value, strength),
    alpha: between(without[i].alpha, laid[i].alpha, strength),
  })
}

fn between(start: Fraction, end: Fraction, part: Fraction) -> Fraction {
  start.plus(end.minus(start).times(part)).reduced()
}

fn painted<C: Drawn>(paint: Paint<C>) -> Picture {
  match paint {
    :straight(colour) => [colour.red, colour.green, colour.blue].map(channel => {
      exact.Tone { value: level(channel).times(level(colour.alpha)), alpha: level(colour.alpha) }
    })
    :premultiplied(colour) => exact.tones(colour)
    :isolated(layers) =>
      stacked(layers, List.filled(3, exact.Tone { value: ratio(0), alpha: ratio(0) }))
  }
}
