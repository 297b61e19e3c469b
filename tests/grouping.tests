// Combines as many layers as a painting has by `over`, in several groupings.
import composite { Channel, Premultiplied, Straight }
import random { Rng }
import ./helpers/channels { Drawn, at_fraction }
import ./models/exact { Tone }
import ./models/fraction { Fraction, ratio }

// Most layers are faint, since a few strong ones would hide the errors of all those below.
fn faint_layers<C: Drawn>(edit rng: Rng, opacity: F64) -> List<Premultiplied<C>> {
  count = 2 + rng.below(63)
  strongest = [0.01, 0.05, 0.25, 1.0][rng.below(4)]
  List.filled_by(count, _ => {
    red = at_fraction<C>(rng.float())
    strength = if rng.below(count) == 0 { 1.0 } else { rng.float() * strongest }
    paint = Straight { red, green: C.zero, blue: C.full, alpha: at_fraction<C>(opacity * strength) }
    paint.premultiplied()
  })
}

type Grouping = bottom_up | top_down | halves | anyhow

// The layers are from the top down.
fn combined<C: Channel>(
  layers: [Premultiplied<C>],
  grouping: Grouping,
  edit rng: Rng,
) -> Premultiplied<C> {
  if layers is [only] { return only }
  split = match grouping {
    :bottom_up => 1
    :top_down => layers.size - 1
    :halves => layers.size / 2
    :anyhow => 1 + rng.below(layers.size - 1)
  }

  upper = combined(layers[..split], grouping, edit rng)
  upper.over(combined(layers[split..], grouping, edit rng))
}

// The red, green and blue that the layers would give with no rounding.
fn unrounded<C: Channel>(layers: [Premultiplied<C>]) -> List<Tone> {
  var tones = exact.tones(Premultiplied<C>.transparent())
  for colour in reverse layers {
    for i, top in exact.tones(colour) {
      tones[i] = Tone {
        value: top.value.plus(tones[i].value.times(top.alpha.complement())),
        alpha: top.alpha.plus(tones[i].alpha.times(top.alpha.complement())),
      }
    }
  }

  tones
}

// `allowed` is the error for each `over`, given the exact alpha of all the layers.
fn expect_close<C: Drawn>(edit rng: Rng, opacity: F64, allowed: fn(Fraction) -> Fraction) {
  layers = faint_layers<C>(edit rng, opacity)
  wanted = unrounded(layers)
  limit = allowed(wanted[0].alpha).times(ratio(layers.size - 1))
  for grouping in Grouping.all {
    for i, actual in exact.tones(combined(layers, grouping, edit rng)) {
      expect actual.value.minus(wanted[i].value).abs().is_at_most(limit)
      expect actual.alpha.minus(wanted[i].alpha).abs().is_at_most(limit)
    }
  }
}

test "up to 64 integer layers, grouped in any way, lose a step each at most" (seed: u64) {
  var rng = random.new(seed)
  expect_close<u8>(edit rng, 1.0, _ => ratio(1, 255))
  expect_close<u16>(edit rng, 1.0, _ => ratio(1, 65_535))
}

test "up to 64 float layers, grouped in any way, lose little of their alpha each" (seed: u64) {
  var rng = random.new(seed)
  opacity = [1.0, 1e-20][rng.below(2)]
  expect_close<F32>(edit rng, opacity, alpha => alpha.times(Fraction(1.2e-7)))
  expect_close<F64>(edit rng, opacity, alpha => alpha.times(Fraction(1e-15)))
}

// Each veil darkens the grey by just under half a step, which rounds to nothing.
test "the difference between two groupings of bytes does grow with the number of layers" {
  veil = Premultiplied<u8> { red: 0, green: 0, blue: 0, alpha: 1 }
  grey = Premultiplied<u8> { red: 127, green: 127, blue: 127, alpha: 255 }
  layers = List.filled(48, veil) + [grey]
  var rng = random.new(0)
  expect combined(layers, :bottom_up, edit rng).red == 127
  expect combined(layers, :top_down, edit rng).red == 103
  expect (unrounded(layers)[0].value.float() * 255.0).round() == 105.0
}
