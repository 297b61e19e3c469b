// Floats whose zero isn't 0.
import composite { Channel, Layer, Mode, Premultiplied, flatten }
import random { Rng }
import ./converting { premultiplied }
import ./exact
import ./helpers/channels { at_fraction }
import ./helpers/drawing { any_colour, any_layers }
import ./helpers/offsets {
  Cryostat, Divided, Double, Lung, Offset, Polar, Pressure, Range, Signed, Thermal, Tissue,
}
import ./stack_model
import ./stack_rules

fn rgba<R: Range>(red: F64, green: F64, blue: F64, alpha: F64) -> Premultiplied<Offset<R>> {
  Premultiplied {
    red: Offset<R> { value: red },
    green: Offset<R> { value: green },
    blue: Offset<R> { value: blue },
    alpha: Offset<R> { value: alpha },
  }
}

fn grey<R: Range>(value: F64) -> Premultiplied<Offset<R>> { rgba<R>(value, value, value, R.ends.1) }

// Lays opaque greys on another, each in its mode.
fn stacked<R: Range>(backdrop: F64, greys: [(F64, Mode)]) -> Premultiplied<Offset<R>> {
  layers = greys.map(((value, mode)) => Layer(:premultiplied(grey<R>(value)), mode: mode))
  flatten(layers, grey<R>(backdrop))
}

test "a float from -1 to 1 blends and converts" {
  expect grey<Signed>(-0.5).blend(grey<Signed>(0.0), :multiply) == grey<Signed>(-0.75)
  expect grey<Signed>(-0.5).blend(grey<Signed>(0.0), :screen) == grey<Signed>(0.25)
  expect rgba<Signed>(-1.0, -1.0, -1.0, 0.0).over(grey<Signed>(0.5)) == grey<Signed>(-0.25)
  expect rgba<Signed>(-1.0, -0.5, 0.5, 1.0).converted<u8>() == premultiplied<u8>(0, 64, 191, 255)
}

test "a stack of floats from -1 to 1 that only just clips stays white or black" {
  expect stacked<Signed>(0.5, [(-0.5, :colour_dodge), (-1.0, :colour_burn)]) == grey<Signed>(1.0)
  expect stacked<Signed>(0.5, [(-0.5, :colour_burn), (1.0, :colour_dodge)]) == grey<Signed>(-1.0)
}

test "a scan is tinted and screened in its own units" {
  (tint, scan) = (rgba<Tissue>(40.0, -60.0, -160.0, 40.0), rgba<Tissue>(40.0, 40.0, 40.0, 140.0))
  expect tint.blend(scan, :multiply, :source_atop) == rgba<Tissue>(40.0, -10.0, -60.0, 140.0)
  expect grey<Lung>(-600.0).blend(grey<Lung>(-600.0), :screen) == grey<Lung>(-225.0)
}

test "a float whose zero is above 0 multiplies" {
  expect grey<Thermal>(30.0).blend(grey<Thermal>(37.0), :multiply) == grey<Thermal>(28.5)

  middle = grey<Pressure>(1_025.0)
  expect middle.blend(middle, :multiply) == grey<Pressure>(1_022.5)
}

test "a colour that's all but white is made straight or converted, and stays in range" {
  veil = rgba<Cryostat>(-70.766_870_075_189_71, -271.1, -271.1, -70.766_870_075_189_7)
  expect veil.straight().red.value == 24.3

  bright = premultiplied(F64.nextafter(1.0, 0.0), 0.0, 0.0, 1.0)
  expect bright.converted<Offset<Polar>>().red.value == 15.4
  expect bright.straight().converted<Offset<Polar>>().red.value == 15.4
}

test "a float from -1 to 1 that's nearly white or black isn't spared" {
  (dark, bright) = (F64(F32(-0.999_999)), F64(F32(0.999_999)))
  expect stacked<Signed>(dark, [(dark, :multiply), (1.0, :colour_dodge)]) == grey<Signed>(1.0)
  expect stacked<Signed>(bright, [(bright, :screen), (-1.0, :colour_burn)]) == grey<Signed>(-1.0)
  expect stacked<Signed>(dark, [(dark, :multiply), (bright, :colour_dodge)]) == grey<Signed>(dark)
}

// An answer may be off by half a step of an F32.
fn expect_exact<R: Range>(layers: [Layer<Offset<R>>], backdrop: Premultiplied<Offset<R>>) {
  allowed = max(R.ends.0.abs(), R.ends.1.abs()) * 6e-8 / (R.ends.1 - R.ends.0)
  wanted = stack_model.flattened(layers, backdrop)
  for i, actual in exact.layers(flatten(layers, backdrop)) {
    expect actual.value.minus(wanted[i].value).abs().float() <= allowed
    expect actual.alpha.minus(wanted[i].alpha).abs().float() <= allowed
  }
}

// Squeezes a grey to far less than a step from black or white, and then lays every mode on it.
fn expect_squeezed_grey_is_kept<R: Range>(edit rng: Rng) {
  slight = (1.0 + rng.float()).ldexp(-10 - rng.below(12))
  for (near, squeeze, count) in [(slight, Mode.multiply, 4), (1.0 - slight, Mode.screen, 2)] {
    start = grey<R>(at_fraction<Offset<R>>(near).value)
    squeezed = List.filled(1 + rng.below(count), Layer(:premultiplied(start), mode: squeeze))
    light = grey<R>(at_fraction<Offset<R>>([0.0, 1.0, slight, 1.0 - slight][rng.below(4)]).value)
    for mode in Mode.all {
      expect_exact(squeezed + [Layer(:premultiplied(light), mode: mode)], start)
    }
  }
}

test "a stack keeps what's far too faint for such a float to hold" (seed: u64) {
  var rng = random.new(seed)
  match rng.below(6) {
    0 => expect_squeezed_grey_is_kept<Signed>(edit rng)
    1 => expect_squeezed_grey_is_kept<Lung>(edit rng)
    2 => expect_squeezed_grey_is_kept<Pressure>(edit rng)
    3 => expect_squeezed_grey_is_kept<Double<Signed>>(edit rng)
    4 => expect_squeezed_grey_is_kept<Divided<Thermal>>(edit rng)
    else => expect_squeezed_grey_is_kept<Divided<Double<Tissue>>>(edit rng)
  }
}

fn expect_any_stack<R: Range>(edit rng: Rng) {
  expect_exact(any_layers<Offset<R>>(edit rng, 1), any_colour<Offset<R>>(edit rng))
  stack_rules.expect_rules<Offset<R>>(edit rng)
}

test "any stack of such floats follows the standard, and keeps the rules" (seed: u64) {
  var rng = random.new(seed)
  expect_any_stack<Signed>(edit rng)
  expect_any_stack<Divided<Lung>>(edit rng)
  expect_any_stack<Cryostat>(edit rng)
}

// Each stack cancels to exactly white or black, and then has the layer that would show any error.
// `part` is how far the first grey is above zero.
fn expect_cancels<R: Range>(part: F64) {
  (zero, full) = R.ends
  (base, rest, black, white) = (zero + part, full - part, grey<R>(zero), grey<R>(full))
  expect stacked<R>(base, [(rest, :colour_dodge), (zero, :colour_burn)]) == white
  expect stacked<R>(base, [(rest, :colour_burn), (full, :colour_dodge)]) == black

  halved: List<(F64, Mode)> = [
    ((zero + full) / 2.0, :screen),
    (full - (full - base) / 2.0, :difference),
  ]
  expect stacked<R>(base, halved + [(full, :colour_dodge)]) == black

  burn = Layer(:premultiplied(black), mode: :colour_burn)
  expect flatten([Layer(:premultiplied(grey<R>(rest)), operator: :plus), burn], grey<R>(base))
    == white

  (veil, other) = (rgba<R>(base, base, base, base), rgba<R>(rest, rest, rest, rest))
  expect flatten([Layer(:premultiplied(other), operator: :plus), burn, burn], veil) == white
}

test "what cancels exactly stays white or black, though widening rounds" {
  for eighths in 1..160 {
    expect_cancels<Thermal>(F64(eighths) / 8.0)
    expect_cancels<Divided<Thermal>>(F64(eighths) / 8.0)
    expect_cancels<Divided<Tissue>>(F64(eighths) * 2.25)
    expect_cancels<Divided<Lung>>(F64(eighths) / 1_024.0)
  }
}

test "white is still white after its error has been magnified twice" {
  squeezed: List<(F64, Mode)> = [
    (240.0 - F64.ldexp(1.0, -16), :screen),
    (F64.ldexp(1.0, -16) - 160.0, :colour_burn),
  ]
  for steps in 1..=100 {
    part = F64(steps).ldexp(-16)
    greys = squeezed + [(240.0 - part, :colour_dodge), (-160.0, :colour_burn)]
    expect stacked<Tissue>(part - 160.0, greys) == grey<Tissue>(240.0)
  }
}

test "the difference between two neighbouring F64s doesn't cancel" {
  greys: List<(F64, Mode)> = [(F64.nextafter(30.0, 40.0), :difference), (40.0, :colour_dodge)]
  expect stacked<Double<Thermal>>(30.0, greys) == grey<Double<Thermal>>(40.0)
}
