// Draws channels, colours and stacks of layers at random, in any channel type.
import composite { Clipped, Layer, Mode, Operator, Paint, Premultiplied, Straight }
import random { Rng }
import ./channels { Drawn, at_fraction }

// It's often at an end, or next to one.
pub fn any_channel<C: Drawn>(edit rng: Rng) -> C {
  if rng.below(3) == 0 { return [C.zero, C.full, C.full][rng.below(3)] }
  steps = C.steps else {
    slight = rng.float().ldexp(-rng.below(C.depths[rng.below(3)]))
    return at_fraction<C>([slight, 1.0 - slight, rng.float().powi(3)][rng.below(3)])
  }

  C.at(F64([1, steps - 1, steps / 3, rng.below(steps), rng.below(steps)][rng.below(5)]))
}

pub fn any_straight<C: Drawn>(edit rng: Rng) -> Straight<C> {
  Straight {
    red: any_channel<C>(edit rng),
    green: any_channel<C>(edit rng),
    blue: any_channel<C>(edit rng),
    alpha: any_channel<C>(edit rng),
  }
}

pub fn any_colour<C: Drawn>(edit rng: Rng) -> Premultiplied<C> {
  any_straight<C>(edit rng).premultiplied()
}

// `depth` is how deep its groups may be nested.
pub fn any_paint<C: Drawn>(edit rng: Rng, depth: Int) -> Paint<C> {
  match rng.below(5) {
    0 if depth > 0 => :isolated(any_layers<C>(edit rng, depth - 1))
    1 | 2 => :straight(any_straight<C>(edit rng))
    else => :premultiplied(any_colour<C>(edit rng))
  }
}

pub fn any_mode(edit rng: Rng) -> Mode { Mode.all[rng.below(Mode.all.size)] }

// Too many of the others would erase most of the stack.
pub fn any_operator(edit rng: Rng) -> Operator {
  if rng.below(2) == 0 { :source_over } else { Operator.all[rng.below(Operator.all.size)] }
}

// An opacity or a mask.
pub fn any_strength<C: Drawn>(edit rng: Rng) -> C {
  if rng.below(2) == 0 { C.full } else { any_channel<C>(edit rng) }
}

pub fn any_clipped<C: Drawn>(edit rng: Rng, depth: Int) -> Clipped<C> {
  (opacity, mask) = (any_strength<C>(edit rng), any_strength<C>(edit rng))
  Clipped(any_paint<C>(edit rng, depth), opacity, mask, any_mode(edit rng))
}

pub fn any_layer<C: Drawn>(edit rng: Rng, depth: Int) -> Layer<C> {
  (opacity, mask) = (any_strength<C>(edit rng), any_strength<C>(edit rng))
  if depth > 0 and rng.below(6) == 0 {
    return Layer.pass_through(any_layers<C>(edit rng, depth - 1), opacity, mask)
  }

  clipped = List.filled_by([0, 0, 0, 1, 2][rng.below(5)], _ => any_clipped<C>(edit rng, depth))
  paint = any_paint<C>(edit rng, depth)
  Layer(paint, opacity, mask, any_mode(edit rng), any_operator(edit rng), clipped)
}

pub fn any_layers<C: Drawn>(edit rng: Rng, depth: Int = 2) -> List<Layer<C>> {
  List.filled_by(rng.below(3 + depth), _ => any_layer<C>(edit rng, depth))
}
