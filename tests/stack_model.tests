// Flattens a stack in exact fractions. It reads the package's layers, and calls none of its code.
import composite { Channel, Layer, Paint, Premultiplied }
import ./exact { level }

// Premultiplied red, green and blue, each with the alpha.
pub type Picture = List<exact.Layer>

pub fn flattened<C: Channel>(layers: [Layer<C>], backdrop: Premultiplied<C>) -> Picture {
  var picture = exact.layers(backdrop)
  for layer in layers {
    source = painted(layer.paint)
    picture = List.filled_by(3, i => {
      laid = exact.composited(source[i], picture[i], layer.operator)
      exact.Layer { value: laid.value.reduced(), alpha: laid.alpha.reduced() }
    })
  }

  picture
}

fn painted<C: Channel>(paint: Paint<C>) -> Picture {
  match paint {
    :straight(colour) => [colour.red, colour.green, colour.blue].map(channel => {
      exact.Layer { value: level(channel).times(level(colour.alpha)), alpha: level(colour.alpha) }
    })
    :premultiplied(colour) => exact.layers(colour)
  }
}
