// Channel types such as a user would bring.
import composite { Channel, Mode, Operator, Premultiplied, Straight }
import sim
import tasks
import ./helpers/channels { Deep, Drawn, Faulty, Steps, StepsInF64, UpTo, Video }
import ./helpers/samples { Sample, at_word, pixel }
import ./models/model

fn expect_standard<C: Drawn>(source: Sample, backdrop: Sample) {
  (top, bottom) = (source.colour<C>(), backdrop.colour<C>())
  steps = F64(C.full.widen())
  for mode in Mode.all {
    expect pixel(Premultiplied<C>.transparent().blend(bottom, mode)) == pixel(bottom)
    for operator in Operator.all {
      exact = model.blended(pixel(top), pixel(bottom), mode, operator)
      expect model.distance(pixel(top.blend(bottom, mode, operator)), exact) * steps < 0.51
    }
  }
}

test "a 20-bit fixed-point channel follows the standard" (source: Sample, backdrop: Sample) {
  expect_standard<Steps<1_048_576>>(source, backdrop)
}

test "a channel whose zero isn't 0 follows the standard" (source: Sample, backdrop: Sample) {
  expect_standard<Video>(source, backdrop)
}

test "a channel with its own arithmetic follows the standard" (source: Sample, backdrop: Sample) {
  expect_standard<Deep>(source, backdrop)
}

test "a channel with F64's arithmetic follows the standard" (source: Sample, backdrop: Sample) {
  expect_standard<StepsInF64<100>>(source, backdrop)
  expect_standard<StepsInF64<16_777_215>>(source, backdrop)
}

// The error is in steps.
fn expect_nearest<C: Channel>(actual: C, wanted: F64) {
  expect (F64(actual.widen()) - wanted).abs() < 0.500_01
}

fn expect_converts_and_fades<C: Drawn>(sample: Sample) {
  (level, alpha, opacity) =
    (at_word<C>(sample.red), at_word<C>(sample.alpha), at_word<C>(sample.blue))
  full = F64(C.full.widen())
  colour = Straight { red: level, green: C.zero, blue: C.full, alpha }.premultiplied()
  expect colour.green == C.zero and colour.blue == alpha and colour.alpha == alpha
  expect_nearest(colour.red, F64(level.widen()) * F64(alpha.widen()) / full)

  faded = colour.faded(opacity)
  expect_nearest(faded.red, F64(colour.red.widen()) * F64(opacity.widen()) / full)
  expect_nearest(faded.alpha, F64(alpha.widen()) * F64(opacity.widen()) / full)

  paint = colour.straight()
  if alpha == C.zero {
    expect paint == Straight { red: C.zero, green: C.zero, blue: C.zero, alpha }
  } else {
    expect_nearest(paint.red, F64(colour.red.widen()) * full / F64(alpha.widen()))
  }

  expect paint.premultiplied() == colour
}

test "each of these channels converts and fades to the nearest step" (sample: Sample) {
  expect_converts_and_fades<Steps<1_048_576>>(sample)
  expect_converts_and_fades<Video>(sample)
  expect_converts_and_fades<Deep>(sample)
  expect_converts_and_fades<StepsInF64<100>>(sample)
  expect_converts_and_fades<StepsInF64<16_777_215>>(sample)
}

test "the largest products of a 20-bit channel fit in an Int" {
  (light, base) = (each(0, 32_767, 65_534, 65_535), each(1, 8_192, 16_383, 16_384, 65_534, 65_535))
  source = Sample { red: u16(light), green: 0, blue: 0, alpha: 65_535 }
  backdrop = Sample { red: u16(base), green: 0, blue: 0, alpha: 65_535 }
  expect_standard<Steps<1_048_576>>(source, backdrop)
}

test "a value outside a channel's own range is refused" {
  (black, white) = (Video { level: 16 }, Video { level: 235 })
  expect Premultiplied.checked(black, black, white, white) is not none
  expect Premultiplied.checked(Video { level: 15 }, black, black, white) is none
  expect Premultiplied.checked(black, black, black, Video { level: 236 }) is none
}

test "a faulty channel panics, and doesn't make an invalid colour" {
  // These are translucent, since converting an opaque colour doesn't round.
  paint = Straight<Faulty> { red: 0, green: 50, blue: 50, alpha: 80 }
  colour = Premultiplied<Faulty> { red: 0, green: 50, blue: 50, alpha: 80 }
  sim.allow_panics(3)
  expect tasks.isolated(() => paint.premultiplied()) fails _
  expect tasks.isolated(() => colour.straight()) fails _
  expect tasks.isolated(() => colour.over(colour)) fails _
}

test "a translucent white is made straight in a float channel whose full is 255" {
  veil = Premultiplied<UpTo<255>> { red: 0.7, green: 0.7, blue: 0.7, alpha: 0.7 }
  expect veil.straight()
    == Straight<UpTo<255>> { red: 255.0, green: 255.0, blue: 255.0, alpha: 0.7 }
}

test "an opaque colour converts exactly in a float channel whose full is 255" {
  paint = Straight<UpTo<255>> { red: 0.0121, green: 0.0, blue: 255.0, alpha: 255.0 }
  colour = Premultiplied<UpTo<255>> { red: 0.0121, green: 0.0, blue: 255.0, alpha: 255.0 }
  expect paint.premultiplied() == colour
  expect colour.straight() == paint
}
