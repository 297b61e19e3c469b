#!/bin/sh
# Makes float channels with many zeros, fulls and units, and checks that each one is accepted and
# gives the right answers. Those come from its value, and never from its `widen`.
set -eu

. test/common.sh
make_importer

cat > src/answers.stet <<'END'
import local/composite { Channel, Layer, Mode, Premultiplied, flatten, flatten_straight }

pub trait Measured: Channel {
  const epsilon: F64

  value(self) -> F64 uses nothing
  rounded(value: F64) -> Self uses nothing
}

fn length<C: Measured>() -> F64 { C.full.value() - C.zero.value() }

fn at<C: Measured>(part: F64) -> C {
  if part == 1.0 { C.full } else { C.rounded(C.zero.value() + part * length<C>()) }
}

fn grey<C: Channel>(level: C, alpha: C) -> Premultiplied<C> {
  Premultiplied { red: level, green: level, blue: level, alpha }
}

fn plain<C: Measured>(colour: Premultiplied<C>) -> Premultiplied<F64> {
  zero = C.zero.value()
  grey((colour.red.value() - zero) / length<C>(), (colour.alpha.value() - zero) / length<C>())
}

// As README.md says, it may be off by half a step, and by the rounding of the work in F64.
fn is_near<C: Measured>(actual: Premultiplied<C>, wanted: Premultiplied<F64>, gain: F64) -> Bool {
  half_step = max(C.zero.value().abs(), C.full.value().abs()) * C.epsilon / 2.0 / length<C>()
  (plain(actual).red - wanted.red).abs() <= half_step + 1e-15 * gain
    and (plain(actual).alpha - wanted.alpha).abs() <= half_step + 1e-15
}

// How many times the mode can magnify that rounding.
fn gain_of(source: Premultiplied<F64>, mode: Mode) -> F64 {
  light = source.straight().red
  match mode {
    :colour_dodge if light < 1.0 => 1.0 / (1.0 - light)
    :colour_burn if light > 0.0 => 1.0 / light
    else => 1.0
  }
}

fn check_pair<C: Measured>(source: Premultiplied<C>, backdrop: Premultiplied<C>) {
  for mode in Mode.all {
    wanted = plain(source).blend(plain(backdrop), mode)
    stacked = flatten([Layer(:premultiplied(source), mode: mode)], backdrop)
    for actual in [source.blend(backdrop, mode), stacked] {
      if not is_near(actual, wanted, gain_of(plain(source), mode)) {
        panic("{plain(source)} on {plain(backdrop)} in {mode.name} gives {plain(actual)}")
      }
    }
  }
}

// Rounding mustn't take any call's answer past full, which would panic.
fn check_nearly_white<C: Measured>(alpha: F64, level: F64) {
  (veil, bright) = (grey(at<C>(level * alpha), at<C>(alpha)), grey(level, level))
  stacked = flatten_straight([Layer(:premultiplied(veil))], Premultiplied<C>.transparent())
  for paint in [veil.straight(), stacked] {
    if not is_near(grey(paint.red, C.full), grey(plain(veil).straight().red, 1.0), 1.0) {
      panic("{plain(veil)} is made straight as {paint.red.value()}")
    }
  }

  converted = bright.converted<C>()
  for actual in [converted, converted.over(converted), converted.faded(converted.alpha)] {
    if actual.red != actual.alpha { panic("{bright} doesn't stay white") }
  }

  if not is_near(converted, bright, 1.0) { panic("{bright} is converted to {plain(converted)}") }
}

pub fn check<C: Measured>() {
  var greys = List<Premultiplied<C>>()
  for alpha in [1e-6, 0.3, 1.0] {
    for level in [0.0, 1e-7, 0.2, 0.5, 0.8, 1.0 - 1e-7, 1.0] {
      greys.push(grey(at<C>(level * alpha), at<C>(alpha)))
    }
  }

  for source in greys {
    for backdrop in greys { check_pair(source, backdrop) }
  }

  for percent in 1..=100 {
    for short in 1..=4 {
      check_nearly_white<C>(F64(percent) / 100.0, 1.0 - F64(short) * F64.epsilon() / 2.0)
    }
  }
}

pub fn build<C: Measured>() { _ = Premultiplied<C>.transparent() }
END

count=0

# The arguments are the function of answers.stet to call, the type that the channel is stored in,
# its zero and its full, and what `widen` divides by.
channel() {
  count=$((count + 1))
  own=Own$count
  cat >> channels <<END

type $own = distinct $2

$own is Channel {
  Wide = F64
  zero = $3
  full = $4
  fn widen(self) -> F64 { (F64(self) - F64($own.zero)) / ($5) }
  fn nearest(n: F64, d: F64) -> $own { $own.rounded(n / d * ($5) + F64($own.zero)) }
}

$own is Measured {
  epsilon = F64($2.epsilon())
  fn value(self) -> F64 { F64(self) }
  fn rounded(value: F64) -> $own { $own($2(value)) }
}
END
  echo "  Console.print(\"$*\")" >> calls
  echo "  answers.$1<$own>()" >> calls
}

# The arguments are the function to call, and then ranges.
ranges() {
  call=$1
  shift
  for range; do
    zero=${range%:*} full=${range#*:}
    for float in F32 F64; do
      channel $call $float $zero $full 1.0
      channel $call $float $zero $full "F64($float($full)) - F64($float($zero))"
    done
  done
}

# Pictures, scans and temperatures.
ranges check -1.0:1.0 -160.0:240.0 -1350.0:150.0 20.0:40.0 1020.0:1030.0 -0.5:0.5 -128.0:127.0 \
  -100.0:0.0 -1000.0:400.0 -1000.0:1000.0 200.0:300.0 -1024.0:3071.0 16.0:235.0 1.0:2.0

# These have an end that's tiny, huge or one step past a power of two, or have very few steps.
ranges check 1e-20:1.0 -1.0:1e-20 -3e38:3e38 1.0:2.0000002 -2.0000002:-1.0 16777215.0:16777218.0

# Subtracting the zero from these fulls rounds up, so adding it again overshoots.
ranges check -271.1:24.3 -183.8:94.3 -40.7:137.1 -1.0:-1e-20
channel check F64 213.6 487.3 0.7
channel check F32 -108.0 0.0 0.7

# Checking answers takes a while to compile, so the rest are only built.
ranges build $(
  for zero in -65537 -4099 -273 -33 -3 -1 0 1 7 127 273 1021 32767 1048570; do
    for length in 2 5 37 1000 100000; do echo "$zero.15:$((zero + length)).05"; done
  done
)

cat > src/main.stet <<END
import local/composite { Channel }
import ./answers { Measured }
$(cat channels)

fn main() {
$(cat calls)
}
END
stet run src/main.stet
