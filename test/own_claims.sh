#!/bin/sh
# Checks that calling the package with a user's channel never stops a program from proving a claim
# that doesn't depend on the package's answers.
set -eu

. test/common.sh
make_importer

percent='type Percent = distinct F64

Percent is composite.Channel {
  Wide = F64
  zero = 0.0
  full = 100.0
  fn widen(self) -> F64 { F64(self) / 100.0 }
  fn nearest(n: F64, d: F64) -> Percent { Percent(n / d * 100.0) }
}'

light='type Light = distinct F64
type Real = distinct F64

Real is composite.Arithmetic {
  fn times(self, other: Real) -> Real { self * F64(other) }
  fn times_fraction(self, part: Real, whole: Real) -> Real { self * (part / whole) }
  fn geometric_mean(self, other: Real) -> Real { Real(F64(@times(other)).sqrt()) }
}

Light is composite.Channel {
  Wide = Real
  zero = 0.0
  full = 1.0
  fn widen(self) -> Real { Real(F64(self)) }
  fn nearest(n: Real, d: Real) -> Light { Light(n / d) }
}'

# The arguments are a channel's declaration, its name, and how to lay a colour on itself.
release() {
  cat > src/main.stet <<END
import local/composite { Premultiplied }

$1

fn paint(colour: Premultiplied<$2>, strokes: u8) -> Int {
  claim result == Int(strokes) + 1

  Console.print("{$3}")
  Int(strokes) + 1
}

fn main() { _ = paint(Premultiplied<$2>.transparent(), 0) }
END
  stet release
}

release "$percent" Percent 'colour.blend(colour, :multiply)'
release "$light" Light 'colour.over(colour)'

# A program has to prove each `proved require` and each type's claim in the code that it calls, for
# its own channels. So this makes every call, under several kinds of claim. One of its channels is
# worked out by loops, which leave the prover knowing nothing about it.
cat > src/main.stet <<END
import local/composite { Channel, Clipped, Layer, Mode, Operator, Premultiplied, Straight }

$percent

$light

data Digits { digits: [u8; 3] }
Digits is Ordered

Digits is Channel {
  Wide = Int
  zero = Digits { digits: [0, 0, 0] }
  full = Digits { digits: [255, 255, 255] }
  fn widen(self) -> Int {
    var count = 0
    for digit in @digits { count = (count *% 256) ^ Int(digit) }
    count
  }

  fn nearest(n: Int, d: Int) -> Digits {
    var count = composite.rounded_quotient(n, d), digits: [u8; 3] = [0, 0, 0]
    for i in reverse 0..3 { (digits[i], count) = (u8.wrap(count), count >> 8) }
    Digits { digits }
  }
}

fn call_everything<C: Channel>(
  colour: Premultiplied<C>,
  mode: Mode,
  operator: Operator,
) -> Premultiplied<C> {
  paint = colour.straight()
  _ = Straight.checked(paint.red, paint.green, paint.blue, paint.alpha)
  _ = Premultiplied.checked(paint.red, paint.green, paint.blue, paint.alpha)
  _ = (paint.dithered(0.5).converted<C>(), colour.dithered(0.5).converted<C>())
  _ = (paint.converted<F32>(), colour.converted<u16>(), operator.is_masking())

  layer = Layer<C>(:straight(paint), mode: mode, clipped: [Clipped<C>(:straight(paint))])
  flat = composite.flatten([Layer<C>.pass_through([layer])], colour)
  stroke = composite.flatten_straight([layer], flat).premultiplied().faded(colour.alpha)
  stroke.blend(colour, mode, operator).composite(colour, operator).over(colour)
}

type Canvas<C: Channel> { pixel: Premultiplied<C>, strokes: Int, light: Int, dark: Int }
  claim @strokes == @light + @dark

fn Canvas.paint(edit self, modes: [Mode], operator: Operator, pressure: F64) -> F64 {
  claim @strokes == old @strokes + modes.size
  claim if 0.0 <= pressure <= 1.0 { 0.0 <= result <= 2.0 }

  for done, mode in modes {
    invariant @strokes == old @strokes + done, @strokes == @light + @dark

    @pixel = call_everything(@pixel, mode, operator)
    if @pixel.red == @pixel.alpha { @light += 1 } else { @dark += 1 }
    @strokes += 1
  }

  pressure * 2.0
}

fn count_stroke<C: Channel>(colour: Premultiplied<C>, mode: Mode, strokes: u8) -> Int {
  claim result == Int(strokes) + 1

  _ = call_everything(colour, mode, :source_atop)
  Int(strokes) + 1
}

fn paint_in<C: Channel>() {
  var canvas = Canvas { pixel: Premultiplied<C>.transparent(), strokes: 0, light: 0, dark: 0 }
  _ = canvas.paint(Mode.all, :source_over, 0.5)
  _ = count_stroke(canvas.pixel, :multiply, 0)
}

fn main() {
  paint_in<Percent>()
  paint_in<Light>()
  paint_in<Digits>()
}
END
stet release

# The claims about converting can't be proved for every user's channel. That mustn't stop a program
# which has one from proving claims of its own.
cat > src/main.stet <<'END'
import local/composite { Channel, Premultiplied, Straight }

type Vast = distinct F64

Vast is Channel {
  Wide = F64
  zero = 0.0
  full = 1e70
  fn widen(self) -> F64 { F64(self) }
  fn nearest(numerator: F64, denominator: F64) -> Vast { Vast(numerator / denominator) }
}

fn saved(colour: Premultiplied<Vast>) -> Premultiplied<u16> {
  claim result.red <= result.alpha

  colour.converted<u16>()
}

fn main() {
  paint = Straight<u8> { red: 51, green: 102, blue: 255, alpha: 204 }.converted<Vast>()
  _ = (paint.dithered(0.5), paint.premultiplied().dithered(0.5))
  _ = (paint.converted<u16>(), saved(paint.premultiplied()))
}
END
stet prove --thorough
