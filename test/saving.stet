// Saves a 16-bit sky of 16 million pixels as dithered bytes, in optimized code. It runs from grey
// 100 to 104, and each 8 by 8 tile has to average out to its own grey, so that there are no bands.
import composite { Premultiplied }

const side = 4_096

fn main() {
  for tile in 0..side * side / 64 {
    word = u16(100 * 257 + tile % (4 * 257 + 1))
    grey = Premultiplied<u16> { red: word, green: word, blue: word, alpha: 65_535 }
    var total = 0
    for cell in 0..64 {
      pixel = grey.dithered((F64(cell) + 0.5) / 64.0)
      if pixel.converted<F32>().converted<u8>() != pixel { panic("{pixel} didn't come back") }
      total += pixel.red
    }

    average = F64(total) / 64.0
    if (average - F64(word) / 257.0).abs() > 0.5 / 64.0 { panic("{word} averaged {average}") }
  }
}
