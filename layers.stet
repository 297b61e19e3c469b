// A stack of layers at one pixel, and flattening it.

part of composite

// Its strength is its opacity times its mask's coverage. Either one out of range panics.
pub data Layer<C: Channel> { content: Content<C>, opacity: C, mask: C }
  where C.zero <= opacity <= C.full and C.zero <= mask <= C.full

// A pass-through group's layers act directly on what's beneath it, so it has no other settings.
pub type Content<C: Channel> = source(Source<C>) | pass_through(List<Layer<C>>)

// A paint, the layers that are clipped to it, bottom first, and how the result is laid down.
pub data Source<C: Channel> {
  paint: Paint<C>,
  mode: Mode,
  operator: Operator,
  clipped: List<Clipped<C>>,
}

// A layer that's laid on its carrier's paint by source-atop, and so only shows where that does.
pub data Clipped<C: Channel> { paint: Paint<C>, opacity: C, mask: C, mode: Mode }
  where C.zero <= opacity <= C.full and C.zero <= mask <= C.full

// An isolated group is flattened on a transparent backdrop, and is then a colour like any other.
pub type Paint<C: Channel> =
  | straight(Straight<C>)
  | premultiplied(Premultiplied<C>)
  | isolated(List<Layer<C>>)

pub fn Layer.new(
  take paint: Paint<C>,
  opacity: C = C.full,
  mask: C = C.full,
  mode: Mode = :normal,
  operator: Operator = :source_over,
  take clipped: List<Clipped<C>> = [],
) -> Layer<C> {
  Layer { content: :source(Source { paint, mode, operator, clipped }), opacity, mask }
}

pub fn Layer.pass_through(
  take layers: List<Layer<C>>,
  opacity: C = C.full,
  mask: C = C.full,
) -> Layer<C> {
  Layer { content: :pass_through(layers), opacity, mask }
}

pub fn Clipped.new(
  take paint: Paint<C>,
  opacity: C = C.full,
  mask: C = C.full,
  mode: Mode = :normal,
) -> Clipped<C> {
  Clipped { paint, opacity, mask, mode }
}

// Lays the layers on the backdrop, bottom first, and rounds once, at the end.
pub fn flatten<C: Channel>(layers: [Layer<C>], backdrop: Premultiplied<C>) -> Premultiplied<C> {
  claim if all_keep(layers, backdrop.alpha) { result.alpha == backdrop.alpha }

  start = backdrop.picture()
  picture = start.under(layers)

  // A user's channel may not survive being widened and rounded again.
  if picture == start { backdrop } else { picture.premultiplied() }
}

// The same, for a straight answer. If its alpha rounds to zero, it's transparent black.
pub fn flatten_straight<C: Channel>(layers: [Layer<C>], backdrop: Premultiplied<C>) -> Straight<C> {
  claim if all_keep(layers, backdrop.alpha) { result.alpha == backdrop.alpha }

  start = backdrop.picture()
  picture = start.under(layers)
  if picture == start { backdrop.straight() } else { picture.straight() }
}

// What's left to do to the picture that's being worked on.
type Step<C: Channel> =
  | add_layers([Layer<C>])
  | add_clipped([Clipped<C>])
  | start_on(read Paint<C>)
  | lay_down(Opened<C>, Mode, Operator)
  | end_pass_through(Opened<C>)

// A layer whose contents are being worked on, with the picture as it was without the layer.
data Opened<C: Channel> { beneath: Picture<C>, opacity: C, mask: C }

// This doesn't recurse, since a task or a browser may not have the stack for 1,000 nested groups.
fn Picture.under(self, layers: [Layer<C>]) -> Picture<C> {
  spec alpha = if @alpha is :exact(given) { given } else { C.zero }
  spec should_keep = @alpha.is_exactly(alpha) and all_keep(layers, alpha)

  claim if should_keep { result.alpha.is_exactly(alpha) }

  var picture = self, steps: List<Step<C>> = [:add_layers(layers)]
  while steps.pop() is some(step) {
    invariant if should_keep { will_keep(steps, picture.alpha.is_exactly(alpha), alpha) }

    proof having_it_is_no_worse(steps, alpha)
    match step {
      :add_layers(pending) => {
        layer = pending.first() else continue
        steps.push(:add_layers(pending[1..]))
        if layer.opacity == C.zero or layer.mask == C.zero { continue }
        opened = Opened { beneath: picture, opacity: layer.opacity, mask: layer.mask }
        match layer.content {
          :source(source) => {
            steps.push(:lay_down(opened, source.mode, source.operator))
            steps.push(:add_clipped(source.clipped))
            steps.push(:start_on(source.paint))
          }
          :pass_through(inner) => {
            steps.push(:end_pass_through(opened))
            steps.push(:add_layers(inner))
          }
        }
      }
      :add_clipped(pending) => {
        layer = pending.first() else continue
        steps.push(:add_clipped(pending[1..]))
        if layer.opacity == C.zero or layer.mask == C.zero { continue }
        opened = Opened { beneath: picture, opacity: layer.opacity, mask: layer.mask }
        steps.push(:lay_down(opened, layer.mode, :source_atop))
        steps.push(:start_on(layer.paint))
      }
      :start_on(:straight(colour)) => picture = colour.picture()
      :start_on(:premultiplied(colour)) => picture = colour.picture()
      :start_on(:isolated(inner)) => {
        picture = Premultiplied<C>.transparent().picture()
        steps.push(:add_layers(inner))
      }
      :lay_down(opened, mode, operator) => {
        picture = opened.close(picture.blend(opened.beneath, mode, operator))
      }
      :end_pass_through(opened) => picture = opened.close(picture)
    }
  }

  picture
}

// Takes the picture with the layer at full strength.
inline fn Opened.close(self, laid: Picture<C>) -> Picture<C> {
  @beneath.toward(laid, @opacity, @mask)
}

// The rest of this file is for the claims.

// Whether each layer that acts on a picture with this alpha is source-atop, or else is source-over
// and the picture is opaque.
spec fn all_keep<C: Channel>(layers: [Layer<C>], alpha: C) -> Bool {
  every layer in layers {
    match layer.content {
      :source(source) => source.operator.keeps(alpha)
      :pass_through(inner) => all_keep(inner, alpha)
    }
  }
}

// Whether the picture will have this alpha once the steps are done, given whether it has it now.
spec fn will_keep<C: Channel>(steps: [Step<C>], has_it: Bool, alpha: C) -> Bool {
  step = steps.last() else return has_it
  before = steps[..steps.size - 1]
  will_keep(before, false, alpha) or (step.keeps(has_it, alpha) and will_keep(before, true, alpha))
}

// The steps that come before a `lay_down` only make its source, and so can't matter to it.
spec fn Step.keeps(self, has_it: Bool, alpha: C) -> Bool {
  match self {
    :add_layers(layers) => has_it and all_keep(layers, alpha)
    :add_clipped(_) | :start_on(_) => false
    :lay_down(opened, _, operator) =>
      opened.beneath.alpha.is_exactly(alpha) and operator.keeps(alpha)
    :end_pass_through(opened) => has_it and opened.beneath.alpha.is_exactly(alpha)
  }
}

spec fn Operator.keeps<C: Channel>(self, alpha: C) -> Bool {
  self is :source_atop or (self is :source_over and alpha == C.full)
}

proof fn having_it_is_no_worse<C: Channel>(steps: [Step<C>], alpha: C) {
  claim if will_keep(steps, false, alpha) { will_keep(steps, true, alpha) }
}
