// Converting colours to other channel types.
import composite { Channel, Premultiplied, Straight }
import ./helpers/channels { Deep, Steps, UpTo, Video }
import ./helpers/colours { premultiplied, straight }

test "bytes convert to 16 bits and to floats, and back" {
  orange = premultiplied<u8>(200, 100, 50, 255)
  expect orange.converted<u16>() == premultiplied<u16>(51_400, 25_700, 12_850, 65_535)
  expect orange.converted<u16>().converted<u8>() == orange

  unseen = straight<u8>(255, 128, 0, 0)
  expect unseen.converted<u16>() == straight<u16>(65_535, 32_896, 0, 0)
  expect unseen.converted<u16>().converted<u8>() == unseen

  sky = straight<u8>(51, 102, 255, 204)
  expect sky.converted<F64>() == straight<F64>(0.2, 0.4, 1.0, 0.8)
  expect sky.converted<F64>().converted<u8>() == sky
}

test "16 bits go to the nearest byte" {
  colour = premultiplied<u16>(25_828, 25_829, 128, 51_400)
  expect colour.converted<u8>() == premultiplied<u8>(100, 101, 0, 200)
}

test "floats convert to bytes, and to a user's integer or float" {
  brown = premultiplied<F32>(0.5, 0.25, 0.0, 1.0)
  expect brown.converted<u8>() == premultiplied<u8>(128, 64, 0, 255)

  Premultiplied { red, green, blue, alpha } = brown.converted<Steps<1_023>>()
  expect (red.count, green.count, blue.count, alpha.count) == (512, 256, 0, 1_023)
  expect brown.converted<UpTo<100>>().alpha == 100.0
}

test "bytes convert to a channel whose zero isn't 0, and back" {
  azure = straight<u8>(0, 128, 255, 255)
  Straight { red, green, blue, alpha } = azure.converted<Video>()
  expect (red.level, green.level, blue.level, alpha.level) == (16, 126, 235, 235)
  expect azure.converted<Video>().converted<u8>() == azure
}

test "bytes convert to a channel with arithmetic of its own" {
  expect straight<u8>(1, 0, 255, 1).converted<Deep>()
    == straight<Deep>(16_843_009, 0, 0xffff_ffff, 16_843_009)
}

fn expect_bytes_survive<C: Channel>(byte: u8) {
  paint = Straight { red: byte, green: 255 - byte, blue: byte / 2, alpha: byte }
  colour = Premultiplied<u8> { red: byte, green: 0, blue: byte / 2, alpha: byte }
  expect paint.converted<C>().converted<u8>() == paint
  expect colour.converted<C>().converted<u8>() == colour
  for threshold in [0.0, 1e-9, 0.5, 1.0 - 1e-9, 1.0] {
    expect paint.converted<C>().dithered(threshold) == paint
    expect colour.converted<C>().dithered(threshold) == colour
  }
}

test "every byte survives being converted to a supplied type and back, with or without dither" {
  for byte in 0..=255 {
    expect_bytes_survive<u8>(u8(byte))
    expect_bytes_survive<u16>(u8(byte))
    expect_bytes_survive<F32>(u8(byte))
    expect_bytes_survive<F64>(u8(byte))
  }
}
