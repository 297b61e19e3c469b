// The tests' floats whose zero isn't 0.
import composite { Channel }
import ./channels { Drawn }

// These are stored as F32s are.
pub type Signed = Offset<SignedRange>
pub type Tissue = Offset<TissueRange>
pub type Lung = Offset<LungRange>
pub type Thermal = Offset<ThermalRange>
pub type OneTo<n> = Offset<OneToRange<n>>

// These are F64s. In the last two, rounding can take `nearest` just past full.
pub type Pressure = Offset<PressureRange>
pub type Cryostat = Offset<CryostatRange>
pub type Polar = Offset<PolarRange>

// The same ends as C, with a full that widens to 1.
pub type Divided<C: Drawn + Number> = Offset<DividedRange<C>>

// The same ends as C, in F64.
pub type Double<C: Drawn> = Offset<DoubleRange<C>>

pub type Offset<R: Range> = distinct F64

// The zero and the full of an `Offset`, and how it's stored.
pub trait Range {
  const ends: (F64, F64)

  // What `widen` divides by.
  const unit: F64 = 1.0

  stored(value: F64) -> F64 uses nothing { F32(value) }
}

pub Offset<R: Range> is Channel {
  Wide = F64
  zero = Offset<R>(R.ends.0)
  full = Offset<R>(R.ends.1)
  fn widen(self) -> F64 { (F64(self) - R.ends.0) / R.unit }
  fn nearest(numerator: F64, denominator: F64) -> Offset<R> {
    Offset<R>(R.stored(numerator / denominator * R.unit + R.ends.0))
  }
}

pub Offset<R: Range> is Drawn {
  ends = R.ends
  fn at(number: F64) -> Offset<R> { Offset<R>(R.stored(number)) }
}

pub type SignedRange {}
pub SignedRange is Range { ends = (-1.0, 1.0) }

pub type TissueRange {}
pub TissueRange is Range { ends = (-160.0, 240.0) }

pub type LungRange {}
pub LungRange is Range { ends = (-1_350.0, 150.0) }

pub type ThermalRange {}
pub ThermalRange is Range { ends = (20.0, 40.0) }

pub type OneToRange<n> {}
pub OneToRange<n> is Range { ends = (1.0, F64(n)) }

pub type PressureRange {}

pub PressureRange is Range {
  ends = (1_020.0, 1_030.0)
  fn stored(value: F64) -> F64 { value }
}

pub type CryostatRange {}

pub CryostatRange is Range {
  ends = (-271.1, 24.3)
  fn stored(value: F64) -> F64 { value }
}

pub type PolarRange {}

pub PolarRange is Range {
  ends = (-67.6, 15.4)
  unit = 0.7
  fn stored(value: F64) -> F64 { value }
}

pub type DividedRange<C: Drawn + Number> {}

pub DividedRange<C: Drawn + Number> is Range {
  ends = C.ends
  unit = C.ends.1 - C.ends.0
  fn stored(value: F64) -> F64 { F64(C.at(value)) }
}

pub type DoubleRange<C: Drawn> {}

pub DoubleRange<C: Drawn> is Range {
  ends = C.ends
  fn stored(value: F64) -> F64 { value }
}
