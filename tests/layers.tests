// Stacks of layers whose answers are known.
import composite { Channel, Layer, Paint, Premultiplied, Straight, flatten, flatten_straight }

fn paint(red: u8, green: u8, blue: u8, alpha: u8 = 255) -> Paint<u8> {
  :straight(Straight { red, green, blue, alpha })
}

fn pixel(red: u8, green: u8, blue: u8, alpha: u8 = 255) -> Premultiplied<u8> {
  Premultiplied { red, green, blue, alpha }
}

fn grey<C: Channel>(level: C) -> Premultiplied<C> {
  Premultiplied { red: level, green: level, blue: level, alpha: C.full }
}

const nothing = pixel(0, 0, 0, 0)
const sky = pixel(0, 0, 255)

test "faint layers add up" {
  veils = List.filled(48, Layer(:premultiplied(pixel(0, 0, 0, 1))))
  expect flatten(veils, grey<u8>(127)) == grey<u8>(105)
}

test "a straight answer keeps a faint layer's colour" {
  layers = [Layer(paint(200, 100, 50, 3))]
  expect flatten(layers, nothing) == pixel(2, 1, 1, 3)
  expect flatten_straight(layers, nothing) == Straight { red: 200, green: 100, blue: 50, alpha: 3 }
}

test "a layer is laid by its operator" {
  expect flatten([Layer(paint(255, 0, 0, 128), operator: :source)], sky) == pixel(128, 0, 0, 128)
  expect flatten([Layer(paint(200, 200, 0), operator: :plus)], pixel(100, 0, 0))
    == pixel(255, 200, 0)
}

test "10,000 layers are flattened in 16 bits" {
  veil = Layer(:straight(Straight<u16> { red: 0, green: 0, blue: 0, alpha: 1 }))
  expect flatten(List.filled(10_000, veil), grey<u16>(65_535)) == grey<u16>(56_261)
}
