// Times each blend mode on a layer of a million random pixels, for each supplied channel type.
import composite { Channel, Mode, Premultiplied, Straight }
import random

const pixel_count = 1_000_000

fn random_layer<C: Channel>(seed: u64, channel: fn(Int) -> C) -> List<Premultiplied<C>> {
  var rng = random.new(seed)
  List.filled_by(pixel_count, _ => {
    colour = Straight {
      red: channel(rng.below(65_536)),
      green: channel(rng.below(65_536)),
      blue: channel(rng.below(65_536)),
      alpha: channel(rng.below(65_536)),
    }

    colour.premultiplied()
  })
}

fn time_modes<C: Channel>(name: Str, channel: fn(Int) -> C) {
  layer = random_layer(1, channel)
  for mode in Mode.all {
    var canvas = random_layer(2, channel)
    start = Clock.monotonic()
    for i in 0..pixel_count { canvas[i] = layer[i].blend(canvas[i], mode) }
    nanoseconds = F64((Clock.monotonic() - start).micros()) * 1000.0 / F64(pixel_count)

    // Printing this keeps the work from being optimized away.
    checksum = canvas.count(pixel => pixel.red < pixel.green and pixel.blue < pixel.alpha)
    Console.print("{name} {mode.name}: {nanoseconds.to_fixed(1)} ns a pixel (checksum {checksum})")
  }
}

fn main() {
  time_modes("u8", word => u8(word / 256))
  time_modes("u16", word => u16(word))
  time_modes("F32", word => F32(word) / 65_535.0)
  time_modes("F64", word => F64(word) / 65_535.0)
}
