// Floats whose zero isn't 0.
import composite { Layer, Mode, Premultiplied, flatten }
import random { Rng }
import ./helpers/channels { Drawn, at_fraction }
import ./helpers/colours { grey, premultiplied, stacked }
import ./helpers/drawing { any_colour, any_layers }
import ./helpers/offsets {
  Cryostat, Divided, Double, Lung, Polar, Pressure, Signed, Thermal, Tissue,
}
import ./models/exact
import ./models/stack_model

test "a float from -1 to 1 blends and converts" {
  expect grey<Signed>(-0.5).blend(grey<Signed>(0.0), :multiply) == grey<Signed>(-0.75)
  expect grey<Signed>(-0.5).blend(grey<Signed>(0.0), :screen) == grey<Signed>(0.25)
  expect premultiplied<Signed>(-1.0, -1.0, -1.0, 0.0).over(grey<Signed>(0.5)) == grey<Signed>(-0.25)
  expect premultiplied<Signed>(-1.0, -0.5, 0.5, 1.0).converted<u8>()
    == premultiplied<u8>(0, 64, 191, 255)
}

test "an alpha that's under half of such a float's first step becomes transparent" {
  expect grey<F64>(1e-8, 1e-8).converted<Signed>() == grey<Signed>(-1.0, -1.0)

  first_step = F64.ldexp(1.0, -24) - 1.0
  expect grey<F64>(2e-8, 2e-8).converted<Signed>() == grey<Signed>(first_step, first_step)
}

test "a stack of floats from -1 to 1 that only just clips stays white or black" {
  expect stacked<Signed>(0.5, [(-0.5, :colour_dodge), (-1.0, :colour_burn)]) == grey<Signed>(1.0)
  expect stacked<Signed>(0.5, [(-0.5, :colour_burn), (1.0, :colour_dodge)]) == grey<Signed>(-1.0)
}

test "a scan is tinted and screened in its own units" {
  (tint, scan) = (
    premultiplied<Tissue>(40.0, -60.0, -160.0, 40.0),
    premultiplied<Tissue>(40.0, 40.0, 40.0, 140.0),
  )
  expect tint.blend(scan, :multiply, :source_atop)
    == premultiplied<Tissue>(40.0, -10.0, -60.0, 140.0)
  expect grey<Lung>(-600.0).blend(grey<Lung>(-600.0), :screen) == grey<Lung>(-225.0)
}

test "a float whose zero is above 0 multiplies" {
  expect grey<Thermal>(30.0).blend(grey<Thermal>(37.0), :multiply) == grey<Thermal>(28.5)

  middle = grey<Pressure>(1_025.0)
  expect middle.blend(middle, :multiply) == grey<Pressure>(1_022.5)
}

test "a colour that's all but white is made straight or converted, and stays in range" {
  veil = premultiplied<Cryostat>(-70.766_870_075_189_71, -271.1, -271.1, -70.766_870_075_189_7)
  expect veil.straight().red == 24.3

  bright = premultiplied<F64>(F64.nextafter(1.0, 0.0), 0.0, 0.0, 1.0)
  expect bright.converted<Polar>().red == 15.4
  expect bright.straight().converted<Polar>().red == 15.4
}

// An answer may be off by half a step of an F32.
fn expect_exact<C: Drawn>(layers: [Layer<C>], backdrop: Premultiplied<C>) {
  allowed = max(C.ends.0.abs(), C.ends.1.abs()) * 6e-8 / (C.ends.1 - C.ends.0)
  wanted = stack_model.flattened(layers, backdrop)
  for i, actual in exact.tones(flatten(layers, backdrop)) {
    expect actual.value.minus(wanted[i].value).abs().float() <= allowed
    expect actual.alpha.minus(wanted[i].alpha).abs().float() <= allowed
  }
}

// Squeezes a grey to far less than a step from black or white, and then lays every mode on it.
fn expect_squeezed_grey_is_kept<C: Drawn + Number>(edit rng: Rng) {
  slight = (1.0 + rng.float()).ldexp(-10 - rng.below(12))
  for (near, squeeze, count) in [(slight, Mode.multiply, 4), (1.0 - slight, Mode.screen, 2)] {
    start = grey<C>(F64(at_fraction<C>(near)))
    squeezed = List.filled(1 + rng.below(count), Layer(:premultiplied(start), mode: squeeze))
    light = grey<C>(F64(at_fraction<C>([0.0, 1.0, slight, 1.0 - slight][rng.below(4)])))
    for mode in Mode.all {
      expect_exact(squeezed + [Layer(:premultiplied(light), mode: mode)], start)
    }
  }
}

test "a stack keeps what's far too faint for such a float to hold" (seed: u64) {
  var rng = random.new(seed)
  match rng.below(6) {
    0 => expect_squeezed_grey_is_kept<Signed>(edit rng)
    1 => expect_squeezed_grey_is_kept<Lung>(edit rng)
    2 => expect_squeezed_grey_is_kept<Pressure>(edit rng)
    3 => expect_squeezed_grey_is_kept<Double<Signed>>(edit rng)
    4 => expect_squeezed_grey_is_kept<Divided<Thermal>>(edit rng)
    else => expect_squeezed_grey_is_kept<Divided<Double<Tissue>>>(edit rng)
  }
}

fn expect_any_stack<C: Drawn>(edit rng: Rng) {
  expect_exact(any_layers<C>(edit rng, 1), any_colour<C>(edit rng))
}

test "any stack of such floats follows the standard" (seed: u64) {
  var rng = random.new(seed)
  expect_any_stack<Signed>(edit rng)
  expect_any_stack<Divided<Lung>>(edit rng)
  expect_any_stack<Cryostat>(edit rng)
}

// Each stack cancels to exactly white or black, and then has the layer that would show any error.
// `part` is how far the first grey is above zero.
fn expect_cancels<C: Drawn>(part: F64) {
  (zero, full) = C.ends
  (base, rest, black, white) = (zero + part, full - part, grey<C>(zero), grey<C>(full))
  expect stacked<C>(base, [(rest, :colour_dodge), (zero, :colour_burn)]) == white
  expect stacked<C>(base, [(rest, :colour_burn), (full, :colour_dodge)]) == black

  halved: List<(F64, Mode)> = [
    ((zero + full) / 2.0, :screen),
    (full - (full - base) / 2.0, :difference),
  ]
  expect stacked<C>(base, halved + [(full, :colour_dodge)]) == black

  burn = Layer(:premultiplied(black), mode: :colour_burn)
  expect flatten([Layer(:premultiplied(grey<C>(rest)), operator: :plus), burn], grey<C>(base))
    == white

  (veil, other) =
    (premultiplied<C>(base, base, base, base), premultiplied<C>(rest, rest, rest, rest))
  expect flatten([Layer(:premultiplied(other), operator: :plus), burn, burn], veil) == white
}

test "what cancels exactly stays white or black, though widening rounds" {
  for eighths in 1..160 {
    expect_cancels<Thermal>(F64(eighths) / 8.0)
    expect_cancels<Divided<Thermal>>(F64(eighths) / 8.0)
    expect_cancels<Divided<Tissue>>(F64(eighths) * 2.25)
    expect_cancels<Divided<Lung>>(F64(eighths) / 1_024.0)
  }
}

test "white is still white after its error has been magnified twice" {
  squeezed: List<(F64, Mode)> = [
    (240.0 - F64.ldexp(1.0, -16), :screen),
    (F64.ldexp(1.0, -16) - 160.0, :colour_burn),
  ]
  for steps in 1..=100 {
    part = F64(steps).ldexp(-16)
    greys = squeezed + [(240.0 - part, :colour_dodge), (-160.0, :colour_burn)]
    expect stacked<Tissue>(part - 160.0, greys) == grey<Tissue>(240.0)
  }
}

test "the difference between two neighbouring F64s doesn't cancel" {
  greys: List<(F64, Mode)> = [(F64.nextafter(30.0, 40.0), :difference), (40.0, :colour_dodge)]
  expect stacked<Double<Thermal>>(30.0, greys) == grey<Double<Thermal>>(40.0)
}
