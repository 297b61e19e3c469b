#!/bin/sh
# Checks that calling the package with a user's channel never stops a program from proving a claim
# that doesn't depend on the package's answers.
set -eu

package=$(pwd)
folder=$(mktemp -d)
trap 'rm -rf "$folder"' EXIT

stet new "$folder/painter" tool empty
cd "$folder/painter"
stet add "$package" local/composite

percent='type Percent = distinct F64

Percent is composite.Channel {
  Wide = F64
  zero = 0.0
  full = 100.0
  fn widen(self) -> F64 { F64(self) / 100.0 }
  fn nearest(n: F64, d: F64) -> Percent { Percent(n / d * 100.0) }
}'

light='type Light = distinct F64
type Real = distinct F64

Real is composite.Arithmetic {
  fn times(self, other: Real) -> Real { self * F64(other) }
  fn times_fraction(self, part: Real, whole: Real) -> Real { self * (part / whole) }
  fn geometric_mean(self, other: Real) -> Real { Real(F64(@times(other)).sqrt()) }
}

Light is composite.Channel {
  Wide = Real
  zero = 0.0
  full = 1.0
  fn widen(self) -> Real { Real(F64(self)) }
  fn nearest(n: Real, d: Real) -> Light { Light(n / d) }
}'

# The arguments are a channel's declaration, its name, and how to lay a colour on itself.
release() {
  cat > src/main.stet <<END
import local/composite { Premultiplied }

$1

fn paint(colour: Premultiplied<$2>, strokes: u8) -> Int {
  claim result == Int(strokes) + 1

  Console.print("{$3}")
  Int(strokes) + 1
}

fn main() { _ = paint(Premultiplied<$2>.transparent(), 0) }
END
  stet release
}

release "$percent" Percent 'colour.blend(colour, :multiply)'
release "$light" Light 'colour.over(colour)'
