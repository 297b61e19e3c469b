// Makes colours of any channel type for tests, and reads them as the model's.
import composite { Channel, Premultiplied, Straight }
import ./model { Pixel }

// The generator would seldom hit on a valid premultiplied float colour, so tests take one of these.
pub data Sample { red: u16, green: u16, blue: u16, alpha: u16 }

pub fn Sample.bytes(self) -> Premultiplied<u8> { @colour(word => u8.wrap(word)) }
pub fn Sample.words(self) -> Premultiplied<u16> { @colour(word => word) }
pub fn Sample.singles(self) -> Premultiplied<F32> { @colour(word => F32(word) / 65_535.0) }
pub fn Sample.doubles(self) -> Premultiplied<F64> { @colour(word => F64(word) / 65_535.0) }

pub fn Sample.colour<C: Channel>(self, channel: fn(u16) -> C) -> Premultiplied<C> {
  straight = Straight {
    red: channel(@red),
    green: channel(@green),
    blue: channel(@blue),
    alpha: channel(@alpha),
  }

  straight.premultiplied()
}

pub fn pixel<C: Channel>(colour: Premultiplied<C>) -> Pixel {
  Pixel {
    channels: [fraction(colour.red), fraction(colour.green), fraction(colour.blue)],
    alpha: fraction(colour.alpha),
  }
}

fn fraction<C: Channel>(channel: C) -> F64 { F64(channel.widen()) / F64(C.full.widen()) }
