// A generic function's claims are only proved for the types that it's used with. So this file uses
// every function with each supplied channel type. The package's users can't import it.
import ./composite { Channel, Mode, Operator, Premultiplied, Straight }

// Any arguments at all.
pub data Inputs<C: Channel> {
  paint: Straight<C>,
  source: Premultiplied<C>,
  backdrop: Premultiplied<C>,
  mode: Mode,
  operator: Operator,
}

pub fn with_supplied_channels(
  bytes: Inputs<u8>,
  words: Inputs<u16>,
  singles: Inputs<F32>,
  doubles: Inputs<F64>,
) {
  use_everything(bytes)
  use_everything(words)
  use_everything(singles)
  use_everything(doubles)
}

fn use_everything<C: Channel>(inputs: Inputs<C>) {
  Inputs { paint, source, backdrop, mode, operator } = inputs
  _ = paint.premultiplied()
  _ = source.straight()
  _ = source.faded(paint.alpha)
  _ = source.over(backdrop)
  _ = source.composite(backdrop, operator)
  _ = source.blend(backdrop, mode, operator)
}
