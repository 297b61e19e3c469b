// The alphas that have to be exact, for a channel of any kind. These carry over to `blend` by
// `modes_only_colour_the_overlap`.

part of proved

// A user's float from 0 to 255. Unlike in the supplied ones, multiplying by its full rounds.
pub type Level = distinct F64

pub Level is Channel {
  Wide = F64
  zero = 0.0
  full = 255.0
  fn widen(self) -> F64 { F64(self) }
  fn nearest(numerator: F64, denominator: F64) -> Level { Level(numerator / denominator) }
}

pub fn with_own_float(
  source: Premultiplied<Level>,
  backdrop: Premultiplied<Level>,
  operator: Operator,
) {
  operators_keep_alphas(source, backdrop, operator)
  fading_by_full_changes_nothing(source)
}

fn operators_keep_alphas<C: Channel>(
  source: Premultiplied<C>,
  backdrop: Premultiplied<C>,
  operator: Operator,
) {
  spec alpha = source.composite(backdrop, operator).alpha
  spec full = C.full.widen()
  spec should_be_opaque = operator is :source_over | :destination_over | :plus
    and (source.alpha == C.full or backdrop.alpha == C.full)

  // If full is 1, `over` relies on a + (1 - a) rounding to 1, which the prover can't show.
  spec relies_on_rounding =
    full.times(full) == full and operator is :source_over and source.alpha != C.full

  tested claim if should_be_opaque { alpha == C.full }
  claim if should_be_opaque and not relies_on_rounding { alpha == C.full }
  claim if operator is :source_atop | :destination { alpha == backdrop.alpha }
  claim if operator is :destination_in and source.alpha == C.full { alpha == backdrop.alpha }
  claim if operator is :destination_atop | :source { alpha == source.alpha }
  claim if operator is :source_in and backdrop.alpha == C.full { alpha == source.alpha }
}

fn fading_by_full_changes_nothing<C: Channel>(colour: Premultiplied<C>) {
  claim colour.faded(C.full) == colour
}
