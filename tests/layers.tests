// Stacks of layers whose answers are known.
import composite { Clipped, Layer, Paint, Premultiplied, Straight, flatten, flatten_straight }
import sim
import tasks
import ./helpers/channels { UpTo }
import ./helpers/colours { grey, premultiplied, straight }

fn paint(red: F64, green: F64, blue: F64, alpha: F64? = none) -> Paint<u8> {
  :straight(straight<u8>(red, green, blue, alpha))
}

const nothing = premultiplied<u8>(0, 0, 0, 0)
const sky = premultiplied<u8>(0, 0, 255)

test "faint layers add up" {
  veils = List.filled(48, Layer(:premultiplied(premultiplied<u8>(0, 0, 0, 1))))
  expect flatten(veils, grey<u8>(127)) == grey<u8>(105)
  expect flatten([Layer(:isolated(veils))], grey<u8>(127)) == grey<u8>(105)

  washes = List.filled(600, Layer(paint(200, 60, 30), opacity: 3))
  expect flatten(washes, grey<u8>(255)) == premultiplied<u8>(200, 60, 30)
}

test "a straight answer keeps a faint layer's colour" {
  layers = [Layer(paint(200, 100, 50, 3))]
  expect flatten(layers, nothing) == premultiplied<u8>(2, 1, 1, 3)
  expect flatten_straight(layers, nothing) == Straight { red: 200, green: 100, blue: 50, alpha: 3 }
}

test "a layer is laid by its operator" {
  expect flatten([Layer(paint(255, 0, 0, 128), operator: :source)], sky)
    == premultiplied<u8>(128, 0, 0, 128)
  expect flatten([Layer(paint(200, 200, 0), operator: :plus)], premultiplied<u8>(100, 0, 0))
    == premultiplied<u8>(255, 200, 0)
}

test "a straight answer whose alpha rounds to zero is transparent black" {
  layers = [Layer(paint(200, 100, 50, 3), mask: 20)]
  expect flatten(layers, nothing) == nothing
  expect flatten_straight(layers, nothing) == Straight { red: 0, green: 0, blue: 0, alpha: 0 }
}

test "a masking operator erases only where its mask lets it" {
  red = paint(255, 0, 0, 128)
  expect flatten([Layer(red, mask: 102, operator: :source)], sky)
    == premultiplied<u8>(51, 0, 153, 204)
  expect flatten([Layer(red, mask: 0, operator: :source)], sky) == sky

  eraser = Layer(red, opacity: 128, mask: 102, operator: :clear)
  expect flatten([eraser], sky) == premultiplied<u8>(0, 0, 204, 204)
}

test "plus saturates before the layer's strength applies" {
  light = Layer(paint(200, 200, 200), opacity: 102, operator: :plus)
  expect flatten([light], grey<u8>(100)) == grey<u8>(162)
}

test "a mode reaches what's beneath a pass-through group, and not an isolated one" {
  (group, backdrop) =
    ([Layer(paint(128, 64, 255), mode: :multiply)].list(), premultiplied<u8>(200, 100, 50))
  expect flatten([Layer(:isolated(group))], backdrop) == premultiplied<u8>(128, 64, 255)
  expect flatten([Layer(:isolated(group), opacity: 102)], backdrop)
    == premultiplied<u8>(171, 86, 132)
  expect flatten([Layer.pass_through(group)], backdrop) == premultiplied<u8>(100, 25, 50)
  expect flatten([Layer.pass_through(group, opacity: 102)], backdrop)
    == premultiplied<u8>(160, 70, 50)
}

test "an eraser reaches what's beneath a pass-through group, and not an isolated one" {
  group = [Layer(paint(255, 0, 0)), Layer(paint(0, 0, 0, 102), operator: :destination_out)].list()
  expect flatten([Layer(:isolated(group))], sky) == premultiplied<u8>(153, 0, 102)
  expect flatten([Layer.pass_through(group)], sky) == premultiplied<u8>(153, 0, 0, 153)
}

test "an empty isolated group is a transparent colour, so it erases with a masking operator" {
  expect flatten([Layer<u8>(:isolated([]), mode: :multiply)], sky) == sky
  expect flatten([Layer<u8>(:isolated([]), operator: :destination_in)], sky) == nothing
}

test "clipped layers colour their carrier, and are laid down with it" {
  clipped =
    [Clipped(paint(128, 128, 128), mode: :multiply), Clipped(paint(0, 0, 255), opacity: 51)].list()
  carrier = Layer(paint(255, 200, 0, 102), clipped: clipped)
  expect flatten([carrier], nothing) == premultiplied<u8>(41, 32, 20, 102)

  screened = Layer(paint(255, 200, 0, 102), opacity: 204, mode: :screen, clipped: clipped)
  expect flatten([screened], grey<u8>(100)) == premultiplied<u8>(120, 116, 110)

  unseen = Layer(paint(255, 200, 0, 0), opacity: 204, mode: :screen, clipped: clipped)
  expect flatten([unseen], grey<u8>(100)) == grey<u8>(100)
}

test "a stack is built once, and its masks and paints are changed for each pixel" {
  var layers: List<Layer<u8>> = [Layer(paint(255, 64, 0), mode: :multiply)]
  paper = grey<u8>(200)
  expect flatten(layers, paper) == premultiplied<u8>(200, 50, 0)

  layers[0].mask = 102
  expect flatten(layers, paper) == premultiplied<u8>(200, 140, 120)

  if edit layers[0].content is :source(source) { source.paint = paint(0, 0, 255) }
  expect flatten(layers, paper) == premultiplied<u8>(120, 120, 200)

  layers[0].mask = 0
  expect flatten(layers, paper) == paper
}

const film = premultiplied<UpTo<100>>(7.0, 14.0, 28.0, 57.0)

test "a float's backdrop comes back exactly if no layer acts on it" {
  white = Paint.straight(straight<UpTo<100>>(100.0, 100.0, 100.0, 100.0))
  expect flatten([], film) == film
  expect flatten([Layer<UpTo<100>>.pass_through([])], film) == film
  expect flatten([Layer.pass_through([], opacity: 33.0)], film) == film
  expect flatten([Layer(white, mask: 0.0, operator: :clear)], film) == film
}

test "a float's alpha is kept exactly by source-atop layers, and by source-over ones if it's full" {
  ink = Paint.straight(straight<UpTo<100>>(30.0, 60.0, 90.0, 18.4))
  tint = Layer(ink, opacity: 33.0, mode: :multiply, operator: :source_atop)
  glaze = Layer(ink, opacity: 33.0, mode: :multiply)
  expect flatten([tint, tint, tint], film).alpha == 57.0
  expect flatten([glaze, glaze, glaze], grey<UpTo<100>>(50.0)).alpha == 100.0
}

test "an opacity or a mask that's out of range panics, even if the other is zero" {
  (wrong, other) = (UpTo<100>(each(100.5, -0.5, F64.nan())), UpTo<100>(each(0.0, 100.0)))
  ink = Paint.premultiplied(film)
  sim.allow_panics(6)
  for (opacity, mask) in [(wrong, other), (other, wrong)] {
    expect tasks.isolated(() => Layer(ink, opacity, mask)) fails _
    expect tasks.isolated(() => Layer.pass_through([], opacity, mask)) fails _
    expect tasks.isolated(() => Clipped(ink, opacity, mask)) fails _
  }
}

test "changing a layer's mask to one that's out of range panics" {
  sim.allow_panics(1)
  expect tasks.isolated(() => {
    var layer = Layer(:premultiplied(film))
    layer.mask = 100.5
    flatten([layer], film)
  }) fails _
}

test "10,000 layers are flattened in 16 bits" {
  veil = Layer(:straight(Straight<u16> { red: 0, green: 0, blue: 0, alpha: 1 }))
  expect flatten(List.filled(10_000, veil), grey<u16>(65_535)) == grey<u16>(56_261)
}

test "groups are nested 1,000 deep" {
  var isolated = Layer(:premultiplied(grey<u16>(65_535))), passing = isolated, clipping = isolated
  for _ in 0..1_000 {
    isolated = Layer(:isolated([isolated]), opacity: 65_500)
    passing = Layer.pass_through([passing], opacity: 65_500)
    inner = Clipped<u16>(:isolated([clipping]), opacity: 65_500)
    clipping = Layer(:premultiplied(grey<u16>(0)), clipped: [inner])
  }

  veil = Premultiplied<u16> { red: 38_412, green: 38_412, blue: 38_412, alpha: 38_412 }
  expect flatten([isolated], Premultiplied<u16>.transparent()) == veil
  expect flatten([passing], Premultiplied<u16>.transparent()) == veil
  expect flatten([clipping], Premultiplied<u16>.transparent()) == grey<u16>(38_412)
}
