// Makes colours of any channel type for tests, and reads them as the model's.
import composite { Channel, Premultiplied, Straight }
import ../models/model { Pixel }
import ./channels { Drawn, at_fraction }

// The generator would seldom hit on a valid premultiplied float colour, so tests take one of these.
pub data Sample { red: u16, green: u16, blue: u16, alpha: u16 }

// These are the words' low bytes, so that a small word isn't always black.
pub fn Sample.bytes(self) -> Premultiplied<u8> {
  (red, green, blue, alpha) = (u8.wrap(@red), u8.wrap(@green), u8.wrap(@blue), u8.wrap(@alpha))
  Straight { red, green, blue, alpha }.premultiplied()
}

pub fn Sample.words(self) -> Premultiplied<u16> { @colour<u16>() }
pub fn Sample.singles(self) -> Premultiplied<F32> { @colour<F32>() }
pub fn Sample.doubles(self) -> Premultiplied<F64> { @colour<F64>() }

pub fn Sample.colour<C: Drawn>(self) -> Premultiplied<C> {
  straight = Straight {
    red: at_word<C>(@red),
    green: at_word<C>(@green),
    blue: at_word<C>(@blue),
    alpha: at_word<C>(@alpha),
  }

  straight.premultiplied()
}

// Spreads a word evenly from zero to full.
pub fn at_word<C: Drawn>(word: u16) -> C {
  steps = C.steps else return at_fraction<C>(F64(word) / 65_535.0)
  C.at(F64(Int(word) * steps / 65_535))
}

pub fn pixel<C: Channel>(colour: Premultiplied<C>) -> Pixel {
  Pixel {
    channels: [fraction(colour.red), fraction(colour.green), fraction(colour.blue)],
    alpha: fraction(colour.alpha),
  }
}

fn fraction<C: Channel>(channel: C) -> F64 { F64(channel.widen()) / F64(C.full.widen()) }
