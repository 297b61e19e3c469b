// Draws stacks of layers, in any channel type.
import composite {
  Arithmetic, Channel, Clipped, Layer, Mode, Operator, Paint, Premultiplied, Straight,
}
import random { Rng }
import ./alphas { Normalised, UpTo }
import ./own_channels { Deep, TwentyFourBit, Video }
import ./rounding { Steps }

pub trait Drawn: Channel {
  // How many steps there are from zero to full, or none for a float.
  const steps: Int?

  // A float is drawn as near to an end as 2 to the minus one of these.
  const depths: [Int; 3] = [3, 10, 20]

  // Takes an integer's step, or a float's fraction of full.
  at(position: F64) -> Self uses nothing
}

pub u8 is Drawn {
  steps = 255
  fn at(position: F64) -> u8 { u8(position) }
}

pub u16 is Drawn {
  steps = 65_535
  fn at(position: F64) -> u16 { u16(position) }
}

pub F32 is Drawn {
  steps = none
  fn at(position: F64) -> F32 { F32(position) }
}

pub F64 is Drawn {
  steps = none
  fn at(position: F64) -> F64 { position }
}

pub Steps<n> is Drawn {
  steps = n
  fn at(position: F64) -> Steps<n> { Steps<n> { count: Int(position) } }
}

pub Video is Drawn {
  steps = 219
  fn at(position: F64) -> Video { Video { level: 16 + u8(position) } }
}

pub TwentyFourBit is Drawn {
  steps = 0xff_ffff
  fn at(position: F64) -> TwentyFourBit { TwentyFourBit(u32(position)) }
}

pub Deep is Drawn {
  steps = 0xffff_ffff
  fn at(position: F64) -> Deep { Deep(u32(position)) }
}

pub UpTo<n> is Drawn {
  steps = none
  fn at(position: F64) -> UpTo<n> { UpTo<n> { value: position * F64(n) } }
}

pub Normalised is Drawn {
  steps = none
  fn at(position: F64) -> Normalised { Normalised(position * 255.0) }
}

// A float with arithmetic of its own, which is drawn all the way down to underflow.
pub type Faint = distinct F64
pub type Real = distinct F64

pub Real is Arithmetic {
  fn times(self, other: Real) -> Real { self * F64(other) }
  fn times_fraction(self, part: Real, whole: Real) -> Real { self * (part / whole) }
  fn geometric_mean(self, other: Real) -> Real { Real(F64(@times(other)).sqrt()) }
}

pub Faint is Channel {
  Wide = Real
  zero = 0.0
  full = 1.0
  fn widen(self) -> Real { Real(F64(self)) }
  fn nearest(numerator: Real, denominator: Real) -> Faint { Faint(numerator / denominator) }
}

pub Faint is Drawn {
  steps = none
  depths = [20, 54, 1_074]
  fn at(position: F64) -> Faint { Faint(position) }
}

// A float with the largest full that's allowed, which is drawn as far down too.
pub type Vast = distinct F64

pub Vast is Channel {
  Wide = F64
  zero = 0.0
  full = 1e70
  fn widen(self) -> F64 { F64(self) }
  fn nearest(numerator: F64, denominator: F64) -> Vast { Vast(numerator / denominator) }
}

pub Vast is Drawn {
  steps = none
  depths = [20, 54, 1_074]
  fn at(position: F64) -> Vast { Vast(position * 1e70) }
}

// It's often at an end, or next to one.
pub fn any_channel<C: Drawn>(edit rng: Rng) -> C {
  if rng.below(3) == 0 { return [C.zero, C.full, C.full][rng.below(3)] }
  steps = C.steps else {
    slight = rng.float().ldexp(-rng.below(C.depths[rng.below(3)]))
    return C.at([slight, 1.0 - slight, rng.float().powi(3)][rng.below(3)])
  }

  C.at(F64([1, steps - 1, steps / 3, rng.below(steps), rng.below(steps)][rng.below(5)]))
}

pub fn any_straight<C: Drawn>(edit rng: Rng) -> Straight<C> {
  Straight {
    red: any_channel<C>(edit rng),
    green: any_channel<C>(edit rng),
    blue: any_channel<C>(edit rng),
    alpha: any_channel<C>(edit rng),
  }
}

pub fn any_colour<C: Drawn>(edit rng: Rng) -> Premultiplied<C> {
  any_straight<C>(edit rng).premultiplied()
}

// `depth` is how deep its groups may be nested.
pub fn any_paint<C: Drawn>(edit rng: Rng, depth: Int) -> Paint<C> {
  match rng.below(5) {
    0 if depth > 0 => :isolated(any_layers<C>(edit rng, depth - 1))
    1 | 2 => :straight(any_straight<C>(edit rng))
    else => :premultiplied(any_colour<C>(edit rng))
  }
}

pub fn any_mode(edit rng: Rng) -> Mode { Mode.all[rng.below(Mode.all.size)] }

// Too many of the others would erase most of the stack.
pub fn any_operator(edit rng: Rng) -> Operator {
  if rng.below(2) == 0 { :source_over } else { Operator.all[rng.below(Operator.all.size)] }
}

// An opacity or a mask.
pub fn any_strength<C: Drawn>(edit rng: Rng) -> C {
  if rng.below(2) == 0 { C.full } else { any_channel<C>(edit rng) }
}

pub fn any_clipped<C: Drawn>(edit rng: Rng, depth: Int) -> Clipped<C> {
  (opacity, mask) = (any_strength<C>(edit rng), any_strength<C>(edit rng))
  Clipped(any_paint<C>(edit rng, depth), opacity, mask, any_mode(edit rng))
}

pub fn any_layer<C: Drawn>(edit rng: Rng, depth: Int) -> Layer<C> {
  (opacity, mask) = (any_strength<C>(edit rng), any_strength<C>(edit rng))
  if depth > 0 and rng.below(6) == 0 {
    return Layer.pass_through(any_layers<C>(edit rng, depth - 1), opacity, mask)
  }

  clipped = List.filled_by([0, 0, 0, 1, 2][rng.below(5)], _ => any_clipped<C>(edit rng, depth))
  paint = any_paint<C>(edit rng, depth)
  Layer(paint, opacity, mask, any_mode(edit rng), any_operator(edit rng), clipped)
}

pub fn any_layers<C: Drawn>(edit rng: Rng, depth: Int = 2) -> List<Layer<C>> {
  List.filled_by(rng.below(3 + depth), _ => any_layer<C>(edit rng, depth))
}
