// Flattens a stack in exact fractions. It reads the package's layers, and calls none of its code.
import composite { Channel, Layer, Paint, Premultiplied }
import ./exact { level }
import ./fraction { Fraction }

// Premultiplied red, green and blue, each with the alpha.
pub type Picture = List<exact.Layer>

pub fn flattened<C: Channel>(layers: [Layer<C>], backdrop: Premultiplied<C>) -> Picture {
  var picture = exact.layers(backdrop)
  for layer in layers {
    source = painted(layer.paint)
    laid = List.filled_by(3, i => exact.blended(source[i], picture[i], layer.mode, layer.operator))
    picture = moved(picture, laid, level(layer.opacity).times(level(layer.mask)))
  }

  picture
}

fn moved(without: Picture, laid: Picture, strength: Fraction) -> Picture {
  List.filled_by(3, i => exact.Layer {
    value: between(without[i].value, laid[i].value, strength),
    alpha: between(without[i].alpha, laid[i].alpha, strength),
  })
}

fn between(start: Fraction, end: Fraction, part: Fraction) -> Fraction {
  start.plus(end.minus(start).times(part)).reduced()
}

fn painted<C: Channel>(paint: Paint<C>) -> Picture {
  match paint {
    :straight(colour) => [colour.red, colour.green, colour.blue].map(channel => {
      exact.Layer { value: level(channel).times(level(colour.alpha)), alpha: level(colour.alpha) }
    })
    :premultiplied(colour) => exact.layers(colour)
  }
}
