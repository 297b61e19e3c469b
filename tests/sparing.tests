// Which channels a stack's burn and dodge spare, as they do an integer, and by how much.
import composite { Layer, flatten }
import ./helpers/channels { Bits, Deep, Drawn, ElevenBit, Steps, Unit }
import ./helpers/colours { grey, stacked }
import ./helpers/offsets { OneTo, Signed }

// The multiplies leave a grey that's 1 / full of a step above black, and the screens one as far
// below white.
fn is_spared<C: Drawn>() -> Bool {
  full = C.ends.1
  dodged = stacked<C>(1.0, [(1.0, :multiply), (full, :colour_dodge)])
  burnt = stacked<C>(full - 1.0, [(full - 1.0, :screen), (0.0, :colour_burn)])
  expect (dodged, burnt) == (grey<C>(0.0), grey<C>(full))
    or (dodged, burnt) == (grey<C>(full), grey<C>(0.0))
  dodged == grey<C>(0.0)
}

test "an integer is spared within a thousandth of a step, and no further" {
  expect is_spared<Steps<1_001>>() and is_spared<Unit<1_001>>() and is_spared<Deep>()
  expect not is_spared<Steps<999>>() and not is_spared<Unit<999>>() and not is_spared<u8>()
}

fn expect_not_spared<C: Drawn>() {
  (black, white) = (grey<C>(0.0), grey<C>(1.0))
  expect stacked<C>(1e-30, [(1e-30, :multiply), (1.0, :colour_dodge)]) == white
  expect stacked<C>(1.0 - 1e-7, [(1.0 - 1e-7, :screen), (0.0, :colour_burn)]) == black
}

test "a float that's nearly white or black isn't spared" {
  expect_not_spared<F32>()
  expect_not_spared<F64>()
}

test "a float from -1 to 1 that's nearly white or black isn't spared" {
  (dark, bright) = (F64(F32(-0.999_999)), F64(F32(0.999_999)))
  expect stacked<Signed>(dark, [(dark, :multiply), (1.0, :colour_dodge)]) == grey<Signed>(1.0)
  expect stacked<Signed>(bright, [(bright, :screen), (-1.0, :colour_burn)]) == grey<Signed>(-1.0)
  expect stacked<Signed>(dark, [(dark, :multiply), (bright, :colour_dodge)]) == grey<Signed>(dark)
}

test "in bytes, a dodge spares just under a thousandth of a step, and not just over" {
  expect stacked<u8>(1, [(1, :multiply), (65, :multiply), (255, :colour_dodge)]) == grey<u8>(0)
  expect stacked<u8>(1, [(1, :multiply), (66, :multiply), (255, :colour_dodge)]) == grey<u8>(255)
}

type Extreme = black | white

// Multiplies a grey by itself, and dodges that with white. It's black only if the dodge spares it.
fn squeezed<C: Drawn>(level: F64) -> Extreme {
  (zero, full) = C.ends
  answer = stacked<C>(level, [(level, :multiply), (full, :colour_dodge)])
  expect answer == grey<C>(zero) or answer == grey<C>(full)
  if answer == grey<C>(zero) { :black } else { :white }
}

const faint = F64.ldexp(1.0, -20)

test "a float whose steps are even is spared as an integer is" {
  expect squeezed<OneTo<2>>(1.0 + faint) == :black
  expect squeezed<OneTo<3>>(1.0 + faint) == :white
}

test "a coarse float is spared, though its steps are uneven" {
  expect squeezed<ElevenBit>(faint) == :black
  expect squeezed<F32>(faint) == :white
}

test "an integer whose steps are as fine as an F64's is spared only if it widens to its count" {
  expect squeezed<Bits<44, 1>>(1) == :black
  expect squeezed<Bits<50, 1>>(1) == :white
  expect squeezed<Bits<50, 50>>(1) == :black
}

test "even an F64 counts as white once it's within 1e-20 of that" {
  (black, veil) = (grey<F64>(0.0), Layer(:premultiplied(grey<F64>(0.5, 0.5))))
  burn = Layer(:premultiplied(black), mode: :colour_burn)
  expect flatten(List.filled(60, veil) + [burn], black) == black
  expect flatten(List.filled(70, veil) + [burn], black) == grey<F64>(1.0)
}
