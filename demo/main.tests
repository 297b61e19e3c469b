fn bytes_at(x: Int, y: Int) -> [u8; 3] {
  pixel = chart(x, y)
  [to_byte(pixel.red), to_byte(pixel.green), to_byte(pixel.blue)]
}

test "the discs blend where they overlap, and clear leaves only paper" {
  expect bytes_at(48, 48) == [223, 128, 56]
  expect bytes_at(tile_size + 48, 48) == [49, 70, 51]
  expect bytes_at(48, tile_size + 48) == [255, 255, 255]
}
