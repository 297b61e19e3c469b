// Stacks of layers whose answers are known.
import composite { Channel, Layer, Paint, Premultiplied, Straight, flatten, flatten_straight }
import sim
import tasks
import ./alphas { UpTo }

fn paint(red: u8, green: u8, blue: u8, alpha: u8 = 255) -> Paint<u8> {
  :straight(Straight { red, green, blue, alpha })
}

fn pixel(red: u8, green: u8, blue: u8, alpha: u8 = 255) -> Premultiplied<u8> {
  Premultiplied { red, green, blue, alpha }
}

fn grey<C: Channel>(level: C) -> Premultiplied<C> {
  Premultiplied { red: level, green: level, blue: level, alpha: C.full }
}

const nothing = pixel(0, 0, 0, 0)
const sky = pixel(0, 0, 255)

test "faint layers add up" {
  veils = List.filled(48, Layer(:premultiplied(pixel(0, 0, 0, 1))))
  expect flatten(veils, grey<u8>(127)) == grey<u8>(105)

  washes = List.filled(600, Layer(paint(200, 60, 30), opacity: 3))
  expect flatten(washes, grey<u8>(255)) == pixel(200, 60, 30)
}

test "a straight answer keeps a faint layer's colour" {
  layers = [Layer(paint(200, 100, 50, 3))]
  expect flatten(layers, nothing) == pixel(2, 1, 1, 3)
  expect flatten_straight(layers, nothing) == Straight { red: 200, green: 100, blue: 50, alpha: 3 }
}

test "a layer is laid by its operator" {
  expect flatten([Layer(paint(255, 0, 0, 128), operator: :source)], sky) == pixel(128, 0, 0, 128)
  expect flatten([Layer(paint(200, 200, 0), operator: :plus)], pixel(100, 0, 0))
    == pixel(255, 200, 0)
}

test "a straight answer whose alpha rounds to zero is transparent black" {
  layers = [Layer(paint(200, 100, 50, 3), mask: 20)]
  expect flatten(layers, nothing) == nothing
  expect flatten_straight(layers, nothing) == Straight { red: 0, green: 0, blue: 0, alpha: 0 }
}

test "a masking operator erases only where its mask lets it" {
  red = paint(255, 0, 0, 128)
  expect flatten([Layer(red, mask: 102, operator: :source)], sky) == pixel(51, 0, 153, 204)
  expect flatten([Layer(red, mask: 0, operator: :source)], sky) == sky

  eraser = Layer(red, opacity: 128, mask: 102, operator: :clear)
  expect flatten([eraser], sky) == pixel(0, 0, 204, 204)
}

test "plus saturates before the layer's strength applies" {
  light = Layer(paint(200, 200, 200), opacity: 102, operator: :plus)
  expect flatten([light], grey<u8>(100)) == grey<u8>(162)
}

type Percent = UpTo<100>

fn percent(value: F64) -> Percent { Percent { value } }

fn percents(red: F64, green: F64, blue: F64, alpha: F64) -> Straight<Percent> {
  Straight { red: percent(red), green: percent(green), blue: percent(blue), alpha: percent(alpha) }
}

const film = Premultiplied {
  red: percent(7.0),
  green: percent(14.0),
  blue: percent(28.0),
  alpha: percent(57.0),
}

test "a float's backdrop comes back exactly if no layer acts on it" {
  white = Paint<Percent>.straight(percents(100.0, 100.0, 100.0, 100.0))
  expect flatten([], film) == film
  expect flatten([Layer(white, mask: percent(0.0), operator: :clear)], film) == film
}

test "a float's alpha is kept exactly by source-atop layers, and by source-over ones if it's full" {
  glaze = Layer(:straight(percents(30.0, 60.0, 90.0, 18.4)), percent(33.0), mode: :multiply)
  tint = Layer { ..glaze, operator: :source_atop }
  expect flatten([tint, tint, tint], film).alpha == percent(57.0)
  expect flatten([glaze, glaze, glaze], grey(percent(50.0))).alpha == percent(100.0)
}

test "an opacity or a mask that's out of range panics, even if the other is zero" {
  (wrong, other) = (percent(each(100.5, -0.5, F64.nan())), percent(each(0.0, 100.0)))
  sim.allow_panics(2)
  expect tasks.isolated(() => Layer(:premultiplied(film), opacity: wrong, mask: other)) fails _
  expect tasks.isolated(() => Layer(:premultiplied(film), opacity: other, mask: wrong)) fails _
}

test "10,000 layers are flattened in 16 bits" {
  veil = Layer(:straight(Straight<u16> { red: 0, green: 0, blue: 0, alpha: 1 }))
  expect flatten(List.filled(10_000, veil), grey<u16>(65_535)) == grey<u16>(56_261)
}
