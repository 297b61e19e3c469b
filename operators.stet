// The Porter-Duff operators.

part of composite

// Says which parts of the source, and of the backdrop or "destination", are kept.
pub table Operator | source_share: Share | backdrop_share: Share {
  clear            | :nothing            | :nothing
  source           | :whole              | :nothing
  destination      | :nothing            | :whole
  source_over      | :whole              | :outside
  destination_over | :outside            | :whole
  source_in        | :inside             | :nothing
  destination_in   | :nothing            | :inside
  source_out       | :outside            | :nothing
  destination_out  | :nothing            | :outside
  source_atop      | :inside             | :outside
  destination_atop | :outside            | :inside
  xor              | :outside            | :outside
  plus             | :whole              | :whole
}

// How much of one colour is kept. `inside` is the part that the other colour covers.
pub type Share = nothing | inside | outside | whole

// What an operator multiplies the source and the backdrop by.
type Weights<C: Channel> { source: C.Wide, backdrop: C.Wide }

spec fn Weights.are_in_range(self) -> Bool {
  0 <= @source <= C.full.widen() and 0 <= @backdrop <= C.full.widen()
}

inline fn Operator.weights<C: Channel>(self, source_alpha: C, backdrop_alpha: C) -> Weights<C> {
  claim if C.zero <= source_alpha <= C.full and C.zero <= backdrop_alpha <= C.full {
    result.are_in_range()
  }

  Weights {
    source: @source_share.weight(backdrop_alpha),
    backdrop: @backdrop_share.weight(source_alpha),
  }
}

inline fn Weights.sum(self, source: C, backdrop: C) -> C.Wide {
  claim if @are_in_range() and C.zero <= source <= C.full and C.zero <= backdrop <= C.full {
    result >= 0
  }

  source.widen().times(@source) + backdrop.widen().times(@backdrop)
}

inline fn Share.weight<C: Channel>(self, other_alpha: C) -> C.Wide {
  match self {
    :nothing => 0
    :inside => other_alpha.widen()
    :outside => C.full.widen() - other_alpha.widen()
    :whole => C.full.widen()
  }
}

// The colour whose alpha is also the result's, if the formula comes down to that.
inline fn Operator.alpha_giver<Colour: Plain>(
  self,
  source: Colour,
  backdrop: Colour,
  source_is_opaque: Bool,
  backdrop_is_opaque: Bool,
) -> Colour? {
  match self {
    :source | :destination_atop => source
    :destination | :source_atop => backdrop
    :source_in if backdrop_is_opaque => source
    :destination_in if source_is_opaque => backdrop
    :source_over | :destination_over | :plus if source_is_opaque => source
    :source_over | :destination_over | :plus if backdrop_is_opaque => backdrop
    else => none
  }
}

// Whether the operator erases the backdrop where the source is transparent, as a mask does.
pub fn Operator.is_masking(self) -> Bool { @backdrop_share is :nothing | :inside }
