// What the package needs of a channel type, and of its arithmetic.

part of composite

// One component of a colour, which runs from `zero` up to `full`, in the order of its `<`.
//
// A formula is worked out in the `Wide` type, and rounded to a channel once, at the end.
pub trait Channel: Plain + Ordered {
  // Int suits a channel of up to 24 bits, and F64 suits most others.
  type Wide: Arithmetic

  const zero: Self
  const full: Self

  // Leave this out of your own type. It's what the package learns about the type, in findings.stet.
  // Working it out stops the build if the type is found to break the rules here, so that it can't
  // work for some colours and modes, and fail for others.
  const findings: Findings = examine<Self>()

  // How far this is above `zero`, in any unit that makes `full` from 1 to 2^24 in Int, or from 1 to
  // 1e70 in F64. It may round as a division in F64 does, and no more.
  widen(self) -> Self.Wide uses nothing

  // The channel whose `widen()` is nearest to numerator / denominator. The denominator is positive,
  // and the quotient is from 0 to `full.widen()`. Adding a float's zero may round to just past
  // full, which is taken as full.
  nearest(numerator: Self.Wide, denominator: Self.Wide) -> Self uses nothing
}

// The arithmetic that formulas need, beyond the `+`, `-` and `<` that every Number has. No argument
// is negative, and a result that the type can't hold exactly is rounded to the nearest. The type
// has to hold four times the square of `full.widen()`. A member's own product may be larger.
pub trait Arithmetic: Number {
  // Whether `+`, `-` and `times` never round. Then no alpha can slip, and none has to be put back.
  const is_exact: Bool = false

  // The plain product, so fixed point won't do. It may round as F64 does, or for an integer channel
  // of up to 65,536 steps, as F32 does.
  times(self, other: Self) -> Self uses nothing

  // self * part / whole, where `whole` is positive.
  times_fraction(self, part: Self, whole: Self) -> Self uses nothing

  // The same, in a formula for a channel whose `full.widen()` is `full`. So self * part is at most
  // three times its cube, which lets Int be quicker for a narrow channel.
  times_fraction_within(self, part: Self, whole: Self, _full: Self) -> Self uses nothing {
    @times_fraction(part, whole)
  }

  // The same again, for a term of a sum that will be rounded to a multiple of `step`, which is
  // `full.widen()`. Rounding twice can turn what's just under half a step into a half, so an
  // integer type should avoid that as Int does.
  times_fraction_before_rounding(self, part: Self, whole: Self, _step: Self) -> Self uses nothing {
    @times_fraction(part, whole)
  }

  // The square root of self * other. This one may be rounded either way.
  geometric_mean(self, other: Self) -> Self uses nothing

  // A numerator and a denominator that every channel's `nearest` rounds as it would this float,
  // which is from 0 to its `full.widen()`. Without them, flattening searches for the channel.
  quotient_to_round(_value: F64) -> (Self, Self)? uses nothing { none }

  // Why a channel's `full.widen()` can't be this large, or none if it can. The compiler shows this.
  objection_as_full(self) -> Text? uses nothing { none }
}
