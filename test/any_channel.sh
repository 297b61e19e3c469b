#!/bin/sh
# Puts together integer channels from many steps, units and kinds of arithmetic, and checks that
# each one is either refused or gives the right answers. Those come from its count of steps, and
# never from its `widen`.
set -eu

. test/common.sh
make_importer

cat > src/channels.stet <<'END'
import local/composite { Arithmetic, Channel }

pub trait Rounding: Arithmetic {
  // How much of full this arithmetic may add to an answer's error, as README.md says.
  const error: F64 = 1e-15

  // The number that stands for 1.
  const one: F64 = 1.0

  rounded(value: F64) -> Self uses nothing
}

pub Int is Rounding { fn rounded(value: F64) -> Int { Int(value.round()) } }
pub F64 is Rounding { fn rounded(value: F64) -> F64 { value } }

pub type Single = distinct F32

pub Single is Rounding {
  error = 5e-7
  fn rounded(value: F64) -> Single { Single(F32(value)) }
}

pub type Fixed = distinct Int

pub Fixed is Rounding {
  one = 65_536.0
  fn rounded(value: F64) -> Fixed { Fixed(Int(value.round())) }
}

pub type Places = Decimal(4)

pub Places is Rounding {
  fn rounded(value: F64) -> Places { Places.units(Int((value * 10_000.0).round())) }
}

// It has n steps, and its full widens to `top`.
pub data Own<W: Rounding, n, top> { count: Int }
Own is Ordered

pub Own<W: Rounding, n, top> is Channel {
  Wide = W
  zero = Own<W, n, top> { count: 0 }
  full = Own<W, n, top> { count: n }
  fn widen(self) -> W { W.rounded(F64(@count) / (F64(n) / F64(top))) }
  fn nearest(numerator: W, denominator: W) -> Own<W, n, top> {
    quotient = F64(numerator) / F64(denominator) * W.one
    Own<W, n, top> { count: Int((quotient * F64(n) / F64(top)).round()) }
  }
}

// A float from 0 to n, which gives an answer in steps, before it's rounded to one.
pub data Unrounded<n> { count: F64 }
Unrounded is Ordered

pub Unrounded<n> is Channel {
  Wide = F64
  zero = Unrounded<n> { count: 0.0 }
  full = Unrounded<n> { count: F64(n) }
  fn widen(self) -> F64 { @count }
  fn nearest(numerator: F64, denominator: F64) -> Unrounded<n> {
    Unrounded<n> { count: numerator / denominator }
  }
}
END

# The argument is the type.
arithmetic() {
  cat >> src/channels.stet <<END

pub $1 is Arithmetic {
  fn times(self, other: $1) -> $1 { $1.rounded(F64(self) * F64(other) / $1.one) }
  fn geometric_mean(self, other: $1) -> $1 { $1.rounded((F64(self) * F64(other)).sqrt()) }
  fn times_fraction(self, part: $1, whole: $1) -> $1 {
    $1.rounded(F64(self) * F64(part) / F64(whole))
  }
}
END
}

arithmetic Single
arithmetic Fixed
arithmetic Places

cat > src/answers.stet <<'END'
import local/composite { Layer, Mode, Premultiplied, flatten }
import ./channels { Own, Rounding, Unrounded }

fn grey<W: Rounding, n, top>(level: Int, alpha: Int) -> Premultiplied<Own<W, n, top>> {
  value = Own<W, n, top> { count: level }
  Premultiplied { red: value, green: value, blue: value, alpha: Own<W, n, top> { count: alpha } }
}

fn unrounded<W: Rounding, n, top>(
  colour: Premultiplied<Own<W, n, top>>,
) -> Premultiplied<Unrounded<n>> {
  value = Unrounded<n> { count: F64(colour.red.count) }
  alpha = Unrounded<n> { count: F64(colour.alpha.count) }
  Premultiplied { red: value, green: value, blue: value, alpha }
}

fn check_pair<W: Rounding, n, top>(
  source: Premultiplied<Own<W, n, top>>,
  backdrop: Premultiplied<Own<W, n, top>>,
) {
  for mode in Mode.all {
    wanted = unrounded(source).blend(unrounded(backdrop), mode).red.count
    magnified = if mode is :colour_dodge | :colour_burn { F64(n) * F64(n) * 5e-16 } else { 0.0 }
    allowed = 0.5 + 1.5 / F64(n) + W.error * F64(n) + if n == top { 0.0 } else { magnified }
    if (F64(source.blend(backdrop, mode).red.count) - wanted).abs() > allowed {
      panic("{source} on {backdrop} in {mode.name} should give {wanted}")
    }

    if source.blend(backdrop, mode, :source_atop).alpha != backdrop.alpha {
      panic("{source} atop {backdrop} moves its alpha")
    }
  }
}

// A grey's complement dodges it to white and burns it to black, and the next layer spares those.
fn check_complement<W: Rounding, n, top>(level: Int) {
  (base, light) = (grey<W, n, top>(level, n), grey<W, n, top>(n - level, n))
  (black, white) = (grey<W, n, top>(0, n), grey<W, n, top>(n, n))
  (dodge, burn) = (Mode.colour_dodge, Mode.colour_burn)
  for (mode, wanted, then, next) in [(dodge, white, burn, black), (burn, black, dodge, white)] {
    layers = [Layer(:premultiplied(light), mode: mode), Layer(:premultiplied(next), mode: then)]
    if light.blend(base, mode) != wanted or flatten(layers, base) != wanted {
      panic("the complement of {level} doesn't clip in {mode.name}")
    }
  }
}

// With source-in, so do translucent ones, even if the answer's alpha is halfway between two steps.
fn check_translucent_complement<W: Rounding, n, top>(fifth: Int) {
  (base, light) = (grey<W, n, top>(4 * fifth, 5 * fifth), grey<W, n, top>(n / 10, n / 10 * 5))
  (dodged, burnt) =
    (light.blend(base, :colour_dodge, :source_in), light.blend(base, :colour_burn, :source_in))
  if dodged.red != dodged.alpha or burnt.red.count != 0 { panic("{light} doesn't clip {base}") }
}

fn check_grey<W: Rounding, n, top>(colour: Premultiplied<Own<W, n, top>>) {
  if colour.faded(Own<W, n, top>.full) != colour { panic("fading by full changes {colour}") }
  if colour.straight().premultiplied() != colour { panic("making {colour} straight loses it") }

  converted = colour.converted<Unrounded<4_294_967_295>>().red.count
  if (converted - F64(colour.red.count) / F64(n) * 4_294_967_295.0).abs() > 1e-5 {
    panic("{colour} is converted to {converted}")
  }
}

pub fn check<W: Rounding, n, top>() {
  var greys = List<Premultiplied<Own<W, n, top>>>()
  for alpha in [1, 7, n / 3, n / 2, n - 1, n] {
    for level in [0, 1, alpha / 5, alpha * 5 / 7, alpha - 1, alpha] {
      greys.push(grey<W, n, top>(level, alpha))
    }
  }

  for source in greys {
    check_grey(source)
    for backdrop in greys { check_pair(source, backdrop) }
  }

  for level in 1..100 {
    check_complement<W, n, top>(level)
    check_complement<W, n, top>(n - level)
  }

  for fifth in 1..=20 { check_translucent_complement<W, n, top>(fifth) }
}
END

# The arguments are a channel's arithmetic, its count of steps, and what its full widens to.
try() {
  cat > src/main.stet <<END
import local/composite
import ./channels

fn main() { _ = composite.Premultiplied<channels.Own<$1, $2, $3>>.transparent() }
END
  if stet run src/main.stet > report 2>&1; then
    echo "  Console.print(\"$*\")" >> accepted
    echo "  answers.check<$1, $2, $3>()" >> accepted
  elif ! grep -q 'error: refused: ' report; then
    fail "This should run, or else be refused."
  fi
}

for wide in Int F64 channels.Single channels.Fixed channels.Places; do
  for steps in 65_536 100 16_777_215; do try $wide $steps $steps; done
  for steps in 100 65_535 10_000_000 2_147_483_648 4_000_000_000; do
    for top in 1 255 16_777_216; do try $wide $steps $top; done
  done
done

cat > src/main.stet <<END
import ./answers
import ./channels

fn main() {
$(cat accepted)
}
END
stet run src/main.stet
