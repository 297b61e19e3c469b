import composite { Channel, Mode, Operator, Premultiplied }
import ./helpers/samples { Sample, pixel }
import ./models/model

test "half-transparent red over blue is purple" {
  red = Premultiplied<u8> { red: 128, green: 0, blue: 0, alpha: 128 }
  blue = Premultiplied<u8> { red: 0, green: 0, blue: 255, alpha: 255 }
  expect red.over(blue) == Premultiplied<u8> { red: 128, green: 0, blue: 127, alpha: 255 }
  expect blue.over(red) == blue
}

test "plus saturates" {
  light = Premultiplied<u8> { red: 200, green: 100, blue: 0, alpha: 200 }
  expect light.composite(light, :plus)
    == Premultiplied<u8> { red: 255, green: 200, blue: 0, alpha: 255 }
}

fn error<C: Channel>(
  source: Premultiplied<C>,
  backdrop: Premultiplied<C>,
  operator: Operator,
) -> F64 {
  exact = model.composited(pixel(source), pixel(backdrop), operator)
  model.distance(pixel(source.composite(backdrop, operator)), exact)
}

test "each operator follows the standard" (source: Sample, backdrop: Sample) {
  for operator in Operator.all {
    expect error(source.bytes(), backdrop.bytes(), operator) < 0.5 / 255.0
    expect error(source.words(), backdrop.words(), operator) < 0.5 / 65_535.0
    expect error(source.singles(), backdrop.singles(), operator) < 3e-8
    expect error(source.doubles(), backdrop.doubles(), operator) < 1e-15
  }
}

fn erases_only_if_masking<C: Channel>(backdrop: Premultiplied<C>, operator: Operator) -> Bool {
  transparent = Premultiplied<C>.transparent()
  expected = if operator.is_masking() { transparent } else { backdrop }
  transparent.composite(backdrop, operator) == expected
}

test "a transparent source changes nothing, unless the operator masks" (backdrop: Sample) {
  for operator in Operator.all {
    expect erases_only_if_masking(backdrop.bytes(), operator)
    expect erases_only_if_masking(backdrop.words(), operator)
    expect erases_only_if_masking(backdrop.singles(), operator)
    expect erases_only_if_masking(backdrop.doubles(), operator)
  }
}

fn regrouping_error<C: Channel>(
  top: Premultiplied<C>,
  middle: Premultiplied<C>,
  bottom: Premultiplied<C>,
) -> F64 {
  model.distance(pixel(top.over(middle).over(bottom)), pixel(top.over(middle.over(bottom))))
}

test "source-over is associative up to rounding" (a: Sample, b: Sample, c: Sample) {
  expect regrouping_error(a.bytes(), b.bytes(), c.bytes()) < 2.001 / 255.0
  expect regrouping_error(a.words(), b.words(), c.words()) < 2.001 / 65_535.0
  expect regrouping_error(a.singles(), b.singles(), c.singles()) < 2e-7
  expect regrouping_error(a.doubles(), b.doubles(), c.doubles()) < 1e-15
}

test "regrouping bytes can make a difference of two steps" {
  top = Premultiplied<u8> { red: 0, green: 0, blue: 0, alpha: 2 }
  middle = Premultiplied<u8> { red: 41, green: 0, blue: 0, alpha: 64 }
  bottom = Premultiplied<u8> { red: 202, green: 0, blue: 0, alpha: 255 }
  expect top.over(middle).over(bottom).red == 192
  expect top.over(middle.over(bottom)).red == 190
}

test "an opaque source hides the backdrop exactly" (top: Sample, backdrop: Sample) {
  opaque = Sample { ..top, alpha: 65_535 }
  expect opaque.bytes().over(backdrop.bytes()) == opaque.bytes()
  expect opaque.words().over(backdrop.words()) == opaque.words()
  expect opaque.singles().over(backdrop.singles()) == opaque.singles()
  expect opaque.doubles().over(backdrop.doubles()) == opaque.doubles()
}

test "an opaque backdrop stays exactly opaque in any mode" (source: Sample, bottom: Sample) {
  opaque = Sample { ..bottom, alpha: 65_535 }
  for mode in Mode.all {
    expect source.bytes().blend(opaque.bytes(), mode).alpha == 255
    expect source.words().blend(opaque.words(), mode).alpha == 65_535
    expect source.singles().blend(opaque.singles(), mode).alpha == 1.0
    expect source.doubles().blend(opaque.doubles(), mode).alpha == 1.0
  }
}
