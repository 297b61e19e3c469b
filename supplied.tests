test "an integer channel rounds to the nearest step, with halves going up" {
  expect u8.nearest(127, 255) == 0 and u8.nearest(128, 255) == 1
  expect u8.nearest(1, 2) == 1 and u8.nearest(5, 2) == 3
  expect u16.nearest(32_767, 65_535) == 0 and u16.nearest(32_768, 65_535) == 1
}

test "Int's arithmetic rounds to the nearest" {
  expect Int(2).times_fraction(2, 3) == 1 and Int(5).times_fraction(1, 3) == 2
  expect Int(2).geometric_mean(3) == 2 and Int(2).geometric_mean(4) == 3
}

fn survives_widening<C: Channel>(channel: C) -> Bool {
  full = C.full.widen()
  C.nearest(channel.widen().times(full), full) == channel
}

test "a channel times full is itself" (word: u16) {
  expect survives_widening(u8(word / 257)) and survives_widening(word)
  expect survives_widening(F32(word) / 65_535.0) and survives_widening(F64(word) / 65_535.0)
}
