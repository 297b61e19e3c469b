// Times each blend mode on a layer of a million random pixels, then a stack of 30 layers, and then
// converting, for each supplied channel type.
import composite { Channel, Clipped, Layer, Mode, Paint, Premultiplied, Straight, flatten }
import random { Rng }

const pixel_count = 1_000_000
const stack_count = 1_000

fn random_colour<C: Channel>(edit rng: Rng, channel: fn(Int) -> C) -> Straight<C> {
  Straight {
    red: channel(rng.below(65_536)),
    green: channel(rng.below(65_536)),
    blue: channel(rng.below(65_536)),
    alpha: channel(rng.below(65_536)),
  }
}

fn random_layer<C: Channel>(seed: u64, channel: fn(Int) -> C) -> List<Premultiplied<C>> {
  var rng = random.new(seed)
  List.filled_by(pixel_count, _ => random_colour(edit rng, channel).premultiplied())
}

fn report<C: Channel>(title: Str, elapsed: Duration, canvas: [Premultiplied<C>]) {
  nanoseconds = F64(elapsed.micros()) * 1000.0 / F64(pixel_count)

  // Printing this keeps the work from being optimized away.
  checksum = canvas.count(pixel => pixel.red < pixel.green and pixel.blue < pixel.alpha)
  Console.print("{title}: {nanoseconds.to_fixed(1)} ns a pixel (checksum {checksum})")
}

fn time_modes<C: Channel>(name: Str, channel: fn(Int) -> C) {
  layer = random_layer(1, channel)
  for mode in Mode.all {
    var canvas = random_layer(2, channel)
    start = Clock.monotonic()
    for i in 0..pixel_count { canvas[i] = layer[i].blend(canvas[i], mode) }
    report("{name} {mode.name}", Clock.monotonic() - start, canvas)
  }
}

// It has 30 layers: 26 colours, 2 that are clipped, and 2 groups. Each mode is used.
fn random_stack<C: Channel>(edit rng: Rng, channel: fn(Int) -> C) -> List<Layer<C>> {
  paints = List.filled_by(28, _ => Paint.straight(random_colour(edit rng, channel)))
  layers = List.filled_by(25, i => {
    mode = if i % 2 == 0 { :normal } else { Mode.all[i / 2] }
    Layer(paints[i], opacity: channel(50_000), mask: channel(rng.below(65_536)), mode: mode)
  })

  clipped = [Clipped(paints[25], mode: :multiply), Clipped(paints[26])].list()
  layers[..15] + [
    Layer<C>(:isolated(layers[15..20])),
    Layer.pass_through(layers[20..], opacity: channel(40_000)),
    Layer(paints[27], clipped: clipped),
  ]
}

fn time_stack<C: Channel>(name: Str, channel: fn(Int) -> C) {
  var rng = random.new(3), canvas = random_layer(2, channel)
  stacks = List.filled_by(stack_count, _ => random_stack(edit rng, channel))
  start = Clock.monotonic()
  for i in 0..pixel_count { canvas[i] = flatten(stacks[i % stack_count], canvas[i]) }
  report("{name} stack of 30 layers", Clock.monotonic() - start, canvas)
}

fn time_converting<C: Channel>(name: Str, channel: fn(Int) -> C) {
  layer = random_layer(1, channel)
  var bytes = List.filled(pixel_count, Premultiplied<u8>.transparent()), start = Clock.monotonic()
  for i in 0..pixel_count { bytes[i] = layer[i].converted<u8>() }
  report("{name} converted to bytes", Clock.monotonic() - start, bytes)

  start = Clock.monotonic()
  for i in 0..pixel_count { bytes[i] = layer[i].dithered((F64(i % 64) + 0.5) / 64.0) }
  report("{name} dithered to bytes", Clock.monotonic() - start, bytes)
}

fn time_all<C: Channel>(name: Str, channel: fn(Int) -> C) {
  time_modes(name, channel)
  time_stack(name, channel)
  time_converting(name, channel)
}

fn main() {
  time_all("u8", word => u8(word / 256))
  time_all("u16", word => u16(word))
  time_all("F32", word => F32(word) / 65_535.0)
  time_all("F64", word => F64(word) / 65_535.0)
}
