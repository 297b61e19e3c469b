import composite { Channel, Premultiplied }
import sim
import tasks
import ./helpers/samples { Sample, pixel }
import ./models/model

// The opacity is the mask's alpha.
fn error<C: Channel>(colour: Premultiplied<C>, mask: Premultiplied<C>) -> F64 {
  model.distance(pixel(colour.faded(mask.alpha)), model.faded(pixel(colour), pixel(mask).alpha))
}

test "fading multiplies every channel by the opacity" (sample: Sample, mask: Sample) {
  for colour in [sample, Sample { ..sample, alpha: 65_535 }] {
    expect error(colour.bytes(), mask.bytes()) < 0.5 / 255.0
    expect error(colour.words(), mask.words()) < 0.5 / 65_535.0
    expect error(colour.singles(), mask.singles()) < 3e-8
    expect error(colour.doubles(), mask.doubles()) == 0.0
  }
}

fn fades_exactly_at_the_ends<C: Channel>(colour: Premultiplied<C>) -> Bool {
  colour.faded(C.full) == colour and colour.faded(C.zero) == Premultiplied<C>.transparent()
}

test "full opacity changes nothing, and zero opacity leaves nothing" (colour: Sample) {
  expect fades_exactly_at_the_ends(colour.bytes()) and fades_exactly_at_the_ends(colour.words())
  expect fades_exactly_at_the_ends(colour.singles()) and fades_exactly_at_the_ends(colour.doubles())
}

test "a float opacity outside 0 to 1 panics" {
  opacity = each(-0.001, 1.001, F64.nan())
  sim.allow_panics(1)
  expect tasks.isolated(() => Premultiplied<F64>.transparent().faded(opacity)) fails _
}
