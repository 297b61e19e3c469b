// The channels that test/refusals.sh refuses, changed as the message says: each widens to its count
// of steps, in Int for up to 2^24 of them, and otherwise in F64.
import composite { Premultiplied }
import ./any_stack { Drawn }
import ./rounding { Steps }

fn grey<C: Drawn>(level: Int, alpha: Int? = none) -> Premultiplied<C> {
  value = C.at(F64(level))
  top = alpha.map(count => C.at(F64(count))) else C.full
  Premultiplied { red: value, green: value, blue: value, alpha: top }
}

type Fixed = Steps<65_536>

test "a 16.16 fixed-point channel blends to the nearest step" {
  dodged = grey<Fixed>(32_767, 32_768).blend(grey<Fixed>(1), :colour_dodge)
  expect dodged == grey<Fixed>(16_385)
  expect grey<Fixed>(32_668, 32_768).blend(grey<Fixed>(101), :colour_dodge) == grey<Fixed>(16_598)
  expect grey<Fixed>(0, 32_768).blend(grey<Fixed>(1, 1), :screen) == grey<Fixed>(1, 32_769)
}
