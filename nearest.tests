test "a float goes to the nearest byte, whether or not it's searched for" {
  for step in 0..255 {
    half = F64(step) + 0.5
    for (value, wanted) in [(F64(step), step), (half.nextafter(0.0), step), (half, step + 1)] {
      expect nearest_to_float<u8>(value) == wanted and search_for<u8>(value) == wanted
    }
  }
}

// Its steps are 3 apart once they're widened, and its halves go down.
type Coarse = distinct u8

Coarse is Channel {
  Wide = Int
  zero = 0
  full = 10
  fn widen(self) -> Int { Int(self) * 3 }
  fn nearest(numerator: Int, denominator: Int) -> Coarse {
    Coarse(u8(10 - rounded_quotient(30 * denominator - numerator, 3 * denominator)))
  }
}

test "a float is rounded by the channel's own steps, and its own rule for halves" {
  for (value, wanted) in [(1e-9, 0), (1.5, 0), (1.500_001, 1), (28.5, 9), (28.51, 10)] {
    expect Int(nearest_to_float<Coarse>(value)) == wanted
    expect Int(search_for<Coarse>(value)) == wanted
  }
}

test "a float of any size is found in a float channel" (word: u16) {
  value = (F64(word) / 65_535.0).ldexp(-each(0, 30, 140, 1_060))
  expect nearest_to_float<F64>(value) == value and search_for<F64>(value) == value
  expect nearest_to_float<F32>(value) == F32(value) and search_for<F32>(value) == F32(value)
}
