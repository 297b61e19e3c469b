// Draws a chart of the blend modes, in the top row, and the operators, below them, in the order
// that they're declared. It prints a PPM picture, so send its output to a file.
import composite { Mode, Operator, Premultiplied, Straight }

const tile_size = 96
const disc_radius = 30.0

// The part of a pixel that a disc covers, which smooths the disc's edge.
fn coverage(x: Int, y: Int, centre: F64) -> F32 {
  distance = (F64(x) - centre).hypot(F64(y) - centre)
  F32((disc_radius + 0.5 - distance).clamp(0.0, 1.0))
}

// An orange disc that darkens toward the bottom.
fn source(x: Int, y: Int) -> Premultiplied<F32> {
  height = 1.0 - F32(y) / F32(tile_size)
  paint = Straight<F32> { red: 0.95, green: height, blue: 0.15, alpha: 0.9 }
  paint.premultiplied().faded(coverage(x, y, 58.0))
}

// A blue disc that brightens toward the right.
fn backdrop(x: Int, y: Int) -> Premultiplied<F32> {
  across = F32(x) / F32(tile_size)
  paint = Straight<F32> { red: 0.2, green: across, blue: 0.85, alpha: 1.0 }
  paint.premultiplied().faded(coverage(x, y, 38.0))
}

// The checkerboard that shows through wherever a picture is transparent.
fn paper(x: Int, y: Int) -> Premultiplied<F32> {
  grey: F32 = if (x / 8 + y / 8) % 2 == 0 { 1.0 } else { 0.9 }
  Premultiplied { red: grey, green: grey, blue: grey, alpha: 1.0 }
}

fn chart(x: Int, y: Int) -> Straight<F32> {
  top = source(x % tile_size, y % tile_size)
  bottom = backdrop(x % tile_size, y % tile_size)
  column = x / tile_size
  layers = if y >= tile_size {
    top.composite(bottom, Operator.all[column])
  } else if Mode.all.get(column) is some(mode) {
    top.blend(bottom, mode)
  } else {
    Premultiplied<F32>.transparent()
  }

  layers.over(paper(x, y)).straight()
}

fn to_byte(channel: F32) -> u8 { u8((channel * 255.0).round()) }

fn main() {
  width = Operator.all.size * tile_size
  height = 2 * tile_size
  Console.print("P3 {width} {height} 255")
  for y in 0..height {
    for x in 0..width {
      pixel = chart(x, y)
      Console.print("{to_byte(pixel.red)} {to_byte(pixel.green)} {to_byte(pixel.blue)}")
    }
  }
}
