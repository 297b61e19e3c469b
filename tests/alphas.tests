// The alphas that rounding mustn't move, even by a float's last digit.
import composite { Channel, Mode, Operator, Premultiplied }
import random { Rng }
import ./helpers/channels { Drawn, Normalised, Steps, UpTo, at_fraction }
import ./helpers/colours { grey, premultiplied }

fn white<C: Drawn>(alpha: F64) -> Premultiplied<C> { grey<C>(alpha, alpha) }

test "a faded shadow leaves paper opaque, in a float channel whose full is 255" {
  shadow = grey<UpTo<255>>(0.0, 50.0).faded(100.0)
  shaded = shadow.over(white<UpTo<255>>(255.0))
  expect shaded.alpha == 255.0
  expect (F64(shaded.red) - 235.392_156_862_745).abs() < 1e-12
}

test "a glaze leaves paper opaque, and white on white is white, in a channel whose full is 100" {
  paper = white<UpTo<100>>(100.0)
  expect white<UpTo<100>>(18.4).over(paper) == paper

  (red, slate) = (premultiplied<UpTo<100>>(18.4, 0.0, 0.0, 18.4), grey<UpTo<100>>(50.0))
  expect red.blend(slate, :multiply).alpha == 100.0
  expect red.blend(slate, :multiply, :source_atop).alpha == 100.0
}

test "tinting atop an F64 colour keeps its alpha" {
  blue = premultiplied<F64>(0.0, 0.0, 0.8, 0.8)
  tinted = premultiplied<F64>(0.3, 0.0, 0.0, 0.3).composite(blue, :source_atop)
  expect tinted.alpha == 0.8
  expect (tinted.red - 0.24).abs() < 1e-15 and (tinted.blue - 0.56).abs() < 1e-15
}

test "white atop white is exactly the white whose alpha is kept" {
  expect white<F64>(0.3).blend(white<F64>(0.8), :multiply, :source_atop) == white<F64>(0.8)
  expect white<F64>(0.8).composite(white<F64>(0.3), :destination_atop) == white<F64>(0.8)
}

test "fading by full changes nothing, in a channel whose full is 100" {
  expect white<UpTo<100>>(0.007).faded(UpTo<100>.full) == white<UpTo<100>>(0.007)
}

// The red is white, the green is black and the blue is a grey. The arguments are from 0 to 1.
fn contrast<C: Drawn>(alpha: F64, blue: F64) -> Premultiplied<C> {
  top = at_fraction<C>(alpha)
  Premultiplied { red: top, green: C.zero, blue: at_fraction<C>(alpha * blue), alpha: top }
}

// The alpha that the result has to have, if there's to be no rounding.
fn kept_alpha<C: Channel>(operator: Operator, source: C, backdrop: C) -> C? {
  match operator {
    :source_over | :destination_over | :plus if max(source, backdrop) == C.full => C.full
    :source_atop | :destination => backdrop
    :destination_in if source == C.full => backdrop
    :destination_atop | :source => source
    :source_in if backdrop == C.full => source
    else => none
  }
}

fn expect_kept<C: Channel>(source: Premultiplied<C>, backdrop: Premultiplied<C>) {
  expect source.faded(C.full) == source
  if backdrop.alpha == C.full { expect source.over(backdrop).alpha == C.full }
  for operator in Operator.all {
    alpha = kept_alpha(operator, source.alpha, backdrop.alpha) else continue
    composited = source.composite(backdrop, operator)
    expect composited.alpha == alpha and composited.red == alpha and composited.green == C.zero
    for mode in Mode.all {
      blended = source.blend(backdrop, mode, operator)
      expect blended.alpha == alpha

      // A mode can lose black to underflow, as NOTES.md's rule 8 allows.
      if F64(alpha.widen()) > 1e-307 { expect blended.green == C.zero }

      // In these two, white on white is black.
      if mode is not :difference | :exclusion { expect blended.red == alpha }
    }
  }
}

fn any_alpha(edit rng: Rng) -> F64 {
  match rng.below(6) {
    0 => [0.0, 0.5, 1.0][rng.below(3)]
    1 => 1.0 - rng.float().ldexp(-rng.below(54))
    2 => rng.float().ldexp(-rng.below(1_074))
    else => rng.float().powi(3)  // A plain `rng.float()` is too round for 1 - alpha to round.
  }
}

fn expect_any_kept<C: Drawn>(edit rng: Rng) {
  one = contrast<C>(any_alpha(edit rng), rng.float())
  other = contrast<C>(any_alpha(edit rng), rng.float())
  opaque = contrast<C>(1.0, rng.float())
  expect_kept(one, other)
  expect_kept(one, opaque)
  expect_kept(opaque, other)
}

test "the supplied channels keep these alphas, and white and black, in every mode" (seed: u64) {
  var rng = random.new(seed)
  expect_any_kept<u8>(edit rng)
  expect_any_kept<u16>(edit rng)
  expect_any_kept<F32>(edit rng)
  expect_any_kept<F64>(edit rng)
}

test "a user's channels keep these alphas, and white and black, in every mode" (seed: u64) {
  var rng = random.new(seed)
  expect_any_kept<UpTo<3>>(edit rng)
  expect_any_kept<UpTo<100>>(edit rng)
  expect_any_kept<UpTo<255>>(edit rng)
  expect_any_kept<Normalised>(edit rng)
  expect_any_kept<Steps<100>>(edit rng)
}

// Half of the smallest float rounds to nothing.
test "the faintest colours keep their alphas, and white and black" {
  alphas = [5e-324, 1e-323, 1.5e-323, 1e-200, 0.25, 0.5, 0.75, 1.0]
  for source in alphas {
    for backdrop in alphas {
      expect_kept(contrast<F64>(source, 0.5), contrast<F64>(backdrop, 0.5))
    }
  }
}
