// Floats whose zero isn't 0.
import composite { Channel, Layer, Mode, Premultiplied, flatten }
import ./converting { premultiplied }

trait Range {
  const ends: (F64, F64)

  // What `widen` divides by.
  const unit: F64 = 1.0

  stored(value: F64) -> F64 uses nothing { F32(value) }
}

data Offset<R: Range> { value: F64 }
Offset is Ordered

Offset<R: Range> is Channel {
  Wide = F64
  zero = Offset<R> { value: R.ends.0 }
  full = Offset<R> { value: R.ends.1 }
  fn widen(self) -> F64 { (@value - R.ends.0) / R.unit }
  fn nearest(numerator: F64, denominator: F64) -> Offset<R> {
    Offset<R> { value: R.stored(numerator / denominator * R.unit + R.ends.0) }
  }
}

type Signed {}
Signed is Range { ends = (-1.0, 1.0) }

type Tissue {}
Tissue is Range { ends = (-160.0, 240.0) }

type Lung {}
Lung is Range { ends = (-1_350.0, 150.0) }

type Thermal {}
Thermal is Range { ends = (20.0, 40.0) }

type Pressure {}

Pressure is Range {
  ends = (1_020.0, 1_030.0)
  fn stored(value: F64) -> F64 { value }
}

fn rgba<R: Range>(red: F64, green: F64, blue: F64, alpha: F64) -> Premultiplied<Offset<R>> {
  Premultiplied {
    red: Offset<R> { value: red },
    green: Offset<R> { value: green },
    blue: Offset<R> { value: blue },
    alpha: Offset<R> { value: alpha },
  }
}

fn grey<R: Range>(value: F64) -> Premultiplied<Offset<R>> { rgba<R>(value, value, value, R.ends.1) }

// Lays opaque greys on another, each in its mode.
fn stacked<R: Range>(backdrop: F64, greys: [(F64, Mode)]) -> Premultiplied<Offset<R>> {
  layers = greys.map(((value, mode)) => Layer(:premultiplied(grey<R>(value)), mode: mode))
  flatten(layers, grey<R>(backdrop))
}

test "a float from -1 to 1 blends and converts" {
  expect grey<Signed>(-0.5).blend(grey<Signed>(0.0), :multiply) == grey<Signed>(-0.75)
  expect grey<Signed>(-0.5).blend(grey<Signed>(0.0), :screen) == grey<Signed>(0.25)
  expect rgba<Signed>(-1.0, -1.0, -1.0, 0.0).over(grey<Signed>(0.5)) == grey<Signed>(-0.25)
  expect rgba<Signed>(-1.0, -0.5, 0.5, 1.0).converted<u8>() == premultiplied<u8>(0, 64, 191, 255)
}

test "a stack of floats from -1 to 1 that only just clips stays white or black" {
  expect stacked<Signed>(0.5, [(-0.5, :colour_dodge), (-1.0, :colour_burn)]) == grey<Signed>(1.0)
  expect stacked<Signed>(0.5, [(-0.5, :colour_burn), (1.0, :colour_dodge)]) == grey<Signed>(-1.0)
}

test "a scan is tinted and screened in its own units" {
  (tint, scan) = (rgba<Tissue>(40.0, -60.0, -160.0, 40.0), rgba<Tissue>(40.0, 40.0, 40.0, 140.0))
  expect tint.blend(scan, :multiply, :source_atop) == rgba<Tissue>(40.0, -10.0, -60.0, 140.0)
  expect grey<Lung>(-600.0).blend(grey<Lung>(-600.0), :screen) == grey<Lung>(-225.0)
}

test "a float whose zero is above 0 multiplies" {
  expect grey<Thermal>(30.0).blend(grey<Thermal>(37.0), :multiply) == grey<Thermal>(28.5)

  middle = grey<Pressure>(1_025.0)
  expect middle.blend(middle, :multiply) == grey<Pressure>(1_022.5)
}

// In these two, rounding can take `nearest` just past full.
type Cryostat {}

Cryostat is Range {
  ends = (-271.1, 24.3)
  fn stored(value: F64) -> F64 { value }
}

type Polar {}

Polar is Range {
  ends = (-67.6, 15.4)
  unit = 0.7
  fn stored(value: F64) -> F64 { value }
}

test "a colour that's all but white is made straight or converted, and stays in range" {
  veil = rgba<Cryostat>(-70.766_870_075_189_71, -271.1, -271.1, -70.766_870_075_189_7)
  expect veil.straight().red.value == 24.3

  bright = premultiplied(F64.nextafter(1.0, 0.0), 0.0, 0.0, 1.0)
  expect bright.converted<Offset<Polar>>().red.value == 15.4
  expect bright.straight().converted<Offset<Polar>>().red.value == 15.4
}

test "a float from -1 to 1 that's nearly white or black isn't spared" {
  (dark, bright) = (F64(F32(-0.999_999)), F64(F32(0.999_999)))
  expect stacked<Signed>(dark, [(dark, :multiply), (1.0, :colour_dodge)]) == grey<Signed>(1.0)
  expect stacked<Signed>(bright, [(bright, :screen), (-1.0, :colour_burn)]) == grey<Signed>(-1.0)
  expect stacked<Signed>(dark, [(dark, :multiply), (bright, :colour_dodge)]) == grey<Signed>(dark)
}
