// A stack of layers at one pixel, and flattening it.

part of composite

// Its strength is its opacity times its mask's coverage. Either one out of range panics.
pub data Layer<C: Channel> { content: Content<C>, opacity: C, mask: C }
  where C.zero <= opacity <= C.full and C.zero <= mask <= C.full

// A pass-through group's layers act directly on what's beneath it, so it has no other settings.
pub type Content<C: Channel> = source(Source<C>) | pass_through(List<Layer<C>>)

// A paint, the layers that are clipped to it, bottom first, and how the result is laid down.
pub data Source<C: Channel> {
  paint: Paint<C>,
  mode: Mode,
  operator: Operator,
  clipped: List<Clipped<C>>,
}

// A layer that's laid on its carrier's paint by source-atop, and so only shows where that does.
pub data Clipped<C: Channel> { paint: Paint<C>, opacity: C, mask: C, mode: Mode }
  where C.zero <= opacity <= C.full and C.zero <= mask <= C.full

// An isolated group is flattened on a transparent backdrop, and is then a colour like any other.
pub type Paint<C: Channel> =
  | straight(Straight<C>)
  | premultiplied(Premultiplied<C>)
  | isolated(List<Layer<C>>)

pub fn Layer.new(
  take paint: Paint<C>,
  opacity: C = C.full,
  mask: C = C.full,
  mode: Mode = :normal,
  operator: Operator = :source_over,
  take clipped: List<Clipped<C>> = [],
) -> Layer<C> {
  Layer { content: :source(Source { paint, mode, operator, clipped }), opacity, mask }
}

pub fn Layer.pass_through(
  take layers: List<Layer<C>>,
  opacity: C = C.full,
  mask: C = C.full,
) -> Layer<C> {
  Layer { content: :pass_through(layers), opacity, mask }
}

pub fn Clipped.new(
  take paint: Paint<C>,
  opacity: C = C.full,
  mask: C = C.full,
  mode: Mode = :normal,
) -> Clipped<C> {
  Clipped { paint, opacity, mask, mode }
}

// Lays the layers on the backdrop, bottom first, and rounds once, at the end.
pub fn flatten<C: Channel>(layers: [Layer<C>], backdrop: Premultiplied<C>) -> Premultiplied<C> {
  start = backdrop.picture()
  picture = start.under_all(layers)

  // A user's channel may not survive being widened and rounded again.
  if picture == start { backdrop } else { picture.premultiplied() }
}

// The same, for a straight answer. If its alpha rounds to zero, it's transparent black.
pub fn flatten_straight<C: Channel>(layers: [Layer<C>], backdrop: Premultiplied<C>) -> Straight<C> {
  start = backdrop.picture()
  picture = start.under_all(layers)
  if picture == start { backdrop.straight() } else { picture.straight() }
}

fn Picture.under_all(self, layers: [Layer<C>]) -> Picture<C> {
  var picture = self
  for layer in layers { picture = picture.under(layer) }
  picture
}

fn Picture.under(self, layer: Layer<C>) -> Picture<C> {
  if layer.opacity == C.zero or layer.mask == C.zero { return self }
  laid = match layer.content {
    :source(source) => source.picture().blend(self, source.mode, source.operator)
    :pass_through(layers) => @under_all(layers)
  }

  @toward(laid, layer.opacity, layer.mask)
}

fn Source.picture(self) -> Picture<C> {
  var picture = @paint.picture()
  for layer in @clipped {
    if layer.opacity == C.zero or layer.mask == C.zero { continue }
    laid = layer.paint.picture().blend(picture, layer.mode, :source_atop)
    picture = picture.toward(laid, layer.opacity, layer.mask)
  }

  picture
}

fn Paint.picture(self) -> Picture<C> {
  match self {
    :straight(colour) => colour.picture()
    :premultiplied(colour) => colour.picture()
    :isolated(layers) => Premultiplied<C>.transparent().picture().under_all(layers)
  }
}
