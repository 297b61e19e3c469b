// A stack of layers at one pixel, and flattening it.

part of composite

// What a layer shows.
pub type Paint<C: Channel> = straight(Straight<C>) | premultiplied(Premultiplied<C>)

// Its strength is its opacity times its mask's coverage. Either one out of range panics.
pub data Layer<C: Channel> { paint: Paint<C>, opacity: C, mask: C, mode: Mode, operator: Operator }
  where C.zero <= opacity <= C.full and C.zero <= mask <= C.full

pub fn Layer.new(
  take paint: Paint<C>,
  opacity: C = C.full,
  mask: C = C.full,
  mode: Mode = :normal,
  operator: Operator = :source_over,
) -> Layer<C> {
  Layer { paint, opacity, mask, mode, operator }
}

// Lays the layers on the backdrop, bottom first, and rounds once, at the end.
pub fn flatten<C: Channel>(layers: [Layer<C>], backdrop: Premultiplied<C>) -> Premultiplied<C> {
  start = backdrop.picture()
  picture = start.under_all(layers)

  // A user's channel may not survive being widened and rounded again.
  if picture == start { backdrop } else { picture.premultiplied() }
}

// The same, for a straight answer. If its alpha rounds to zero, it's transparent black.
pub fn flatten_straight<C: Channel>(layers: [Layer<C>], backdrop: Premultiplied<C>) -> Straight<C> {
  start = backdrop.picture()
  picture = start.under_all(layers)
  if picture == start { backdrop.straight() } else { picture.straight() }
}

fn Picture.under_all(self, layers: [Layer<C>]) -> Picture<C> {
  var picture = self
  for layer in layers { picture = picture.under(layer) }
  picture
}

fn Picture.under(self, layer: Layer<C>) -> Picture<C> {
  if layer.opacity == C.zero or layer.mask == C.zero { return self }
  @toward(layer.paint.picture().blend(self, layer.mode, layer.operator), layer.opacity, layer.mask)
}

fn Paint.picture(self) -> Picture<C> {
  match self {
    :straight(colour) => colour.picture()
    :premultiplied(colour) => colour.picture()
  }
}
