// The tests' floats whose zero isn't 0.
import composite { Channel }
import ./channels { Drawn }

// The zero and the full of an `Offset`, and how it's stored.
pub trait Range {
  const ends: (F64, F64)

  // What `widen` divides by.
  const unit: F64 = 1.0

  stored(value: F64) -> F64 uses nothing { F32(value) }
}

pub data Offset<R: Range> { value: F64 }
Offset is Ordered

pub Offset<R: Range> is Channel {
  Wide = F64
  zero = Offset<R> { value: R.ends.0 }
  full = Offset<R> { value: R.ends.1 }
  fn widen(self) -> F64 { (@value - R.ends.0) / R.unit }
  fn nearest(numerator: F64, denominator: F64) -> Offset<R> {
    Offset<R> { value: R.stored(numerator / denominator * R.unit + R.ends.0) }
  }
}

pub Offset<R: Range> is Drawn {
  ends = R.ends
  fn at(number: F64) -> Offset<R> { Offset<R> { value: R.stored(number) } }
}

pub type Signed {}
pub Signed is Range { ends = (-1.0, 1.0) }

pub type Tissue {}
pub Tissue is Range { ends = (-160.0, 240.0) }

pub type Lung {}
pub Lung is Range { ends = (-1_350.0, 150.0) }

pub type Thermal {}
pub Thermal is Range { ends = (20.0, 40.0) }

pub type Pressure {}

pub Pressure is Range {
  ends = (1_020.0, 1_030.0)
  fn stored(value: F64) -> F64 { value }
}

// In these two, rounding can take `nearest` just past full.
pub type Cryostat {}

pub Cryostat is Range {
  ends = (-271.1, 24.3)
  fn stored(value: F64) -> F64 { value }
}

pub type Polar {}

pub Polar is Range {
  ends = (-67.6, 15.4)
  unit = 0.7
  fn stored(value: F64) -> F64 { value }
}

// The same range, with a full that widens to 1.
pub type Divided<R: Range> {}

pub Divided<R: Range> is Range {
  ends = R.ends
  unit = R.ends.1 - R.ends.0
  fn stored(value: F64) -> F64 { R.stored(value) }
}

// The same range, in F64.
pub type Double<R: Range> {}

pub Double<R: Range> is Range {
  ends = R.ends
  fn stored(value: F64) -> F64 { value }
}
