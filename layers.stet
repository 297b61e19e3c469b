// A stack of layers at one pixel, and flattening it.

part of composite

// What a layer shows.
pub type Paint<C: Channel> = straight(Straight<C>) | premultiplied(Premultiplied<C>)

pub data Layer<C: Channel> { paint: Paint<C>, operator: Operator }

pub fn Layer.new(take paint: Paint<C>, operator: Operator = :source_over) -> Layer<C> {
  Layer { paint, operator }
}

// Lays the layers on the backdrop, bottom first, and rounds once, at the end.
pub fn flatten<C: Channel>(layers: [Layer<C>], backdrop: Premultiplied<C>) -> Premultiplied<C> {
  start = backdrop.picture()
  picture = start.under_all(layers)

  // A user's channel may not survive being widened and rounded again.
  if picture == start { backdrop } else { picture.premultiplied() }
}

// The same, for a straight answer. If its alpha rounds to zero, it's transparent black.
pub fn flatten_straight<C: Channel>(layers: [Layer<C>], backdrop: Premultiplied<C>) -> Straight<C> {
  start = backdrop.picture()
  picture = start.under_all(layers)
  if picture == start { backdrop.straight() } else { picture.straight() }
}

fn Picture.under_all(self, layers: [Layer<C>]) -> Picture<C> {
  var picture = self
  for layer in layers {
    picture = layer.paint.picture().blend(picture, layer.operator)
  }

  picture
}

fn Paint.picture(self) -> Picture<C> {
  match self {
    :straight(colour) => colour.picture()
    :premultiplied(colour) => colour.picture()
  }
}
