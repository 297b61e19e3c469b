import sim
import tasks

fn straight_grey<C: Channel>(level: C, alpha: C) -> Straight<C> {
  Straight { red: level, green: level, blue: level, alpha }
}

test "premultiplying scales each channel by the alpha" {
  orange = Straight<u8> { red: 255, green: 128, blue: 1, alpha: 128 }
  expect orange.premultiplied() == Premultiplied<u8> { red: 128, green: 64, blue: 1, alpha: 128 }

  teal = Straight<F32> { red: 0.25, green: 0.5, blue: 1.0, alpha: 0.5 }
  expect teal.premultiplied()
    == Premultiplied<F32> { red: 0.125, green: 0.25, blue: 0.5, alpha: 0.5 }
  expect teal.premultiplied().straight() == teal
}

test "premultiplying loses precision at low alpha, and all colour at zero" {
  expect straight_grey<u8>(100, 2).premultiplied().straight() == straight_grey<u8>(128, 2)
  expect straight_grey<u8>(100, 0).premultiplied() == Premultiplied<u8>.transparent()
  expect straight_grey<u8>(100, 0).premultiplied().straight() == straight_grey<u8>(0, 0)
  expect straight_grey<F64>(0.4, 0.0).premultiplied().straight() == straight_grey<F64>(0.0, 0.0)
}

test "every premultiplied byte survives being made straight and back" {
  for alpha in 0..=255 {
    for level in 0..=alpha {
      colour = Premultiplied<u8> { red: u8(level), green: 0, blue: u8(alpha), alpha: u8(alpha) }
      expect colour.straight().premultiplied() == colour
    }
  }
}

test "an opaque float colour converts exactly" (word: u16) {
  single = straight_grey(F32(word) / 65_535.0, 1.0)
  double = straight_grey(F64(word) / 65_535.0, 1.0)
  expect single.premultiplied().straight() == single
  expect double.premultiplied().straight() == double
}

test "outside data is refused if it's out of range" {
  bad = each(-0.001, 1.001, F64.nan(), F64.infinity())
  var channels = [0.5, 0.5, 0.5, 0.5]
  channels[each(0..4)] = bad
  [red, green, blue, alpha] = channels
  expect Straight.checked(red, green, blue, alpha) is none
  expect Premultiplied.checked(red, green, blue, alpha) is none
}

test "only a straight colour may have a channel above its alpha" {
  expect Straight<u8>.checked(1, 2, 9, 8) == Straight<u8> { red: 1, green: 2, blue: 9, alpha: 8 }
  expect Premultiplied<u8>.checked(1, 2, 9, 8) is none
  expect Premultiplied<u8>.checked(1, 2, 8, 8)
    == Premultiplied<u8> { red: 1, green: 2, blue: 8, alpha: 8 }
}

test "a valid colour is accepted when its alpha is zero" {
  expect Straight<u8>.checked(1, 2, 255, 0)
    == Straight<u8> { red: 1, green: 2, blue: 255, alpha: 0 }
  expect Premultiplied<u8>.checked(0, 0, 0, 0) == Premultiplied<u8>.transparent()

  zero = each(0.0, -0.0)
  expect Straight<F64>.checked(0.5, 0.5, 0.5, zero) == straight_grey<F64>(0.5, 0.0)
  expect Premultiplied<F64>.checked(0.0, 0.0, 0.0, zero) == Premultiplied<F64>.transparent()
}

test "an additive colour, which has light but no alpha, is refused" {
  var channels: [u8; 3] = [0, 0, 0]
  channels[each(0..3)] = 1
  [red, green, blue] = channels
  expect Premultiplied.checked(red, green, blue, 0) is none
}

fn with_red(take colour: Premultiplied<u8>, red: u8) -> Premultiplied<u8> {
  var edited = colour
  edited.red = red
  edited
}

test "writing an invalid colour, or editing one to be invalid, panics" {
  colour = Premultiplied<u8> { red: 1, green: 2, blue: 3, alpha: 8 }
  expect with_red(colour, 8) == Premultiplied { ..colour, red: 8 }

  red = each(u8(9), 255)
  sim.allow_panics(3)
  expect tasks.isolated(() => Premultiplied { ..colour, red }) fails _
  expect tasks.isolated(() => with_red(colour, red)) fails _
  expect tasks.isolated(() => straight_grey(F64(red), 1.0)) fails _
}

test "fading scales the alpha along with the other channels" {
  colour = Premultiplied<u8> { red: 200, green: 100, blue: 10, alpha: 250 }
  expect colour.faded(51) == Premultiplied<u8> { red: 40, green: 20, blue: 2, alpha: 50 }
  expect colour.faded(255) == colour
  expect colour.faded(0) == Premultiplied<u8>.transparent()
}

test "an opaque colour fades too, by a high opacity as well as a low one" {
  colour = Premultiplied<u8> { red: 255, green: 100, blue: 0, alpha: 255 }
  expect colour.faded(51) == Premultiplied<u8> { red: 51, green: 20, blue: 0, alpha: 51 }
  expect colour.faded(204) == Premultiplied<u8> { red: 204, green: 80, blue: 0, alpha: 204 }
  expect colour.faded(254) == Premultiplied<u8> { red: 254, green: 100, blue: 0, alpha: 254 }
}
