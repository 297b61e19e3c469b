#!/bin/sh
# Checks that a channel doesn't compile if it breaks README.md's rule, or is too wide or too narrow
# for its arithmetic, and that the message says why. tests/counted_steps.tests has some of the same
# channels, as the message advises.
#
# The program adds the package as a user's would, since the compiler then shows less of its errors.
set -eu

. test/common.sh
make_importer

cat > src/wide.stet <<'END'
import local/composite { Arithmetic, rounded_quotient }

// 65,536 stands for 1.
pub type Fixed = distinct Int

pub Fixed is Arithmetic {
  fn times(self, other: Fixed) -> Fixed { @times_fraction(other, 65_536) }
  fn times_fraction(self, part: Fixed, whole: Fixed) -> Fixed {
    Fixed(rounded_quotient(Int(self) * Int(part), Int(whole)))
  }

  fn geometric_mean(self, other: Fixed) -> Fixed { Fixed(Int((F64(self) * F64(other)).sqrt())) }
}
END

# The arguments are a name, the float that it's made from, and one more member.
float_arithmetic() {
  cat >> src/wide.stet <<END

pub type $1 = distinct $2

pub $1 is Arithmetic {
  $3
  fn times(self, other: $1) -> $1 { self * $2(other) }
  fn times_fraction(self, part: $1, whole: $1) -> $1 { self * (part / whole) }
  fn geometric_mean(self, other: $1) -> $1 { $1($2(@times(other)).sqrt()) }
}
END
}

float_arithmetic Single F32 'is_exact = false'
float_arithmetic Boastful F64 'is_exact = true'
float_arithmetic Limited F64 \
  'fn objection_as_full(self) -> Text? { if self <= 1e6 { none } else { "Too large." } }'

# Declares a channel called Own. The arguments are the type that it's stored in, its full, its Wide,
# the body of `widen`, what `nearest` makes of n and d, and its zero if it isn't 0.
channel() {
  cat <<END
type Own = distinct $1

Own is Channel {
  Wide = $3
  zero = ${6:-0}
  full = $2
  fn widen(self) -> $3 { $4 }
  fn nearest(n: $3, d: $3) -> Own { Own($1($5)) }
}
END
}

# The arguments are the declaration of Own, and the body of main.
run() {
  cat > src/main.stet <<END
import local/composite { Channel, rounded_quotient }
import ./wide { Boastful, Fixed, Limited, Single }

$1

fn main() {
  $2
}
END
  stet run src/main.stet > report 2>&1
}

should_run() { run "$@" || fail "This should run."; }

# The first argument is a pattern for the message, and the rest are as for `run`.
should_be_refused() {
  if run "$2" "$3"; then fail "This runs, and shouldn't."; fi
  grep -q "error: refused: .*$1" report || fail "This should say: $1"
}

# First comes the rule. These two take the arguments of `channel`, and `refused` has a pattern for
# the message before them.
make_colour='_ = composite.Premultiplied<Own>.transparent()'

accepted() { should_run "$(channel "$@")" "$make_colour"; }

refused() {
  message=$1
  shift
  should_be_refused "$message" "$(channel "$@")" "$make_colour"
}

advice='count of steps.*Int as its Wide.*F64'
bad_times="plain product.*$advice"
bad_widen="in proportion.*$advice"

refused "$bad_times" Int 65_536 Fixed 'Fixed(Int(self))' 'n.times_fraction(65_536, d)'

count='(F64(n) / F64(d)).round()'

accepted u32 65_536 Single 'Single(F32(self))' "$count"
refused "$bad_times" u32 65_537 Single 'Single(F32(self))' "$count"
refused "$bad_times" F32 1.0 Single 'Single(F32(self))' 'n / d'
refused 'is_exact' F64 1.0 Boastful 'Boastful(F64(self))' 'n / d'

word='(F64(n) / F64(d) * 65_535.0).round()'

refused "$bad_widen" u16 65_535 Single 'Single(F32(self) / 65_535.0)' "$word"
refused "$bad_widen" u32 '1 << 31' Int \
  'rounded_quotient(Int(self), 128)' 'rounded_quotient(n * 128, d)'
refused "$bad_widen" u8 100 Int \
  'rounded_quotient(Int(self) * 255, 100)' 'rounded_quotient(n * 100, d * 255)'

# These round down, round in F32 on the way to F64, follow a curve, and leave in their zero.
refused "$bad_widen" u32 '1 << 31' Int 'Int(self) >> 7' 'rounded_quotient(n * 128, d)'
refused "$bad_widen" u32 0xffff_ffff Int 'Int(self) >> 8' 'rounded_quotient(n, d) << 8'
refused "$bad_widen" u16 65_535 F64 'F64(F32(self) / 65_535.0)' "$word"
refused "$bad_widen" u8 255 Int 'Int(self) * Int(self)' '(F64(n) / F64(d)).sqrt().round()'
refused "$bad_widen" u8 219 Int 'Int(self) + 16' 'rounded_quotient(n, d) - 16'

# Only one of this channel's steps is out of line.
refused "$bad_widen" u16 256 Int \
  'rounded_quotient(Int(self) * 65_535, 256)' 'rounded_quotient(n * 256, d * 65_535)'

# A float's widen mustn't round either.
accepted F32 100.0 F64 'F64(self) / 100.0' 'n / d * 100.0'
refused "$bad_widen" F32 100.0 F64 'F64(F32(self) / 100.0)' 'n / d * 100.0'
refused "$bad_widen" F64 1.0 F64 'F64(F32(self))' 'n / d'
refused "$bad_widen" F32 1.0 Int 'Int((F64(self) * 16_777_216.0).round())' \
  'F64(n) / F64(d) / 16_777_216.0'

# This float has 11 bits, and is no fainter than 2^-24. Its steps are uneven, but it widens exactly.
accepted F32 1.0 F64 'F64(self)' \
  '(n / d).ldexp(min(11 - (n / d).frexp().1, 24)).round().ldexp(max((n / d).frexp().1 - 11, -24))'

# This one has three decimal digits, so its gaps grow tenfold.
places='F64.powi(10.0, 2 - Int(max(n / d, 1e-3).log10().floor()))'
accepted F64 1.0 F64 'F64(self)' "(n / d * $places).round() / $places"

# These integers have gaps of 1 and 2, as a float can, but not in a float's order. In the last two,
# only the middle step is out of line.
for top in 190 102 201; do
  refused "$bad_widen" u8 101 Int \
    "rounded_quotient(Int(self) * $top, 101)" "rounded_quotient(n * 101, d * $top)"
done

# A float whose zero isn't 0 is held to the same rule. These round in F32, follow a curve, leave in
# their zero, and use F32's arithmetic.
for range in '-1.0 1.0' '20.0 40.0' '-100.0 0.0' '1023.0 1025.0'; do
  zero=${range% *} full=${range#* }
  accepted F32 $full F64 "F64(self) - ($zero)" "n / d + ($zero)" $zero
  refused "$bad_widen.*subtract its zero" F32 $full F64 \
    "F64((F32(self) - ($zero)) * 1.1)" "n / d / 1.1 + ($zero)" $zero
  refused "$bad_widen" F32 $full F64 \
    "(F64(self) - ($zero)).powi(2)" "(n / d).sqrt() + ($zero)" $zero
  refused "$bad_widen" F32 $full F64 'F64(self) + 200.0' 'n / d - 200.0' $zero
  refused "$bad_times" F32 $full Single "Single(F32(self) - ($zero))" "F32(n / d) + ($zero)" $zero
done

# Then come the limits. A channel that's just at one runs in every mode, and one that's beyond it is
# refused, whatever the program does with it. The arguments are those two channels, the body of
# main, and a pattern for the message.
limited() {
  should_run "$1" "$3"
  should_be_refused "$4" "$2" "$3"
}

# The argument of each of these is the channel's full.
integer() { channel u32 "$1" Int 'Int(self)' 'rounded_quotient(n, d)'; }
float() { channel F64 "$1" F64 'F64(self)' 'n / d'; }
own_arithmetic() { channel F64 "$1" Limited 'Limited(F64(self))' 'n / d'; }

use_f64='16,777,216.*F64'

lay_nothing='clear = composite.Premultiplied<Own>.transparent()
  _ = clear.over(clear)'

limited "$(integer 16_777_216)" "$(integer 16_777_217)" "$lay_nothing" "$use_f64"

every_mode='(light, dark) = (Own(12_000_000), Own(2_000_000))
  opaque = composite.Premultiplied { red: light, green: dark, blue: Own.zero, alpha: Own.full }
  for mode in composite.Mode.all {
    for colour in [opaque, opaque.faded(15_000_000)] {
      _ = colour.blend(colour, mode)
    }
  }'

limited "$(integer 16_777_216)" "$(integer 16_777_217)" "$every_mode" "$use_f64"

# A generic channel is only checked where it's used, so this tries each way to come by a colour.
# The argument is how far its full is above its zero, once it's widened.
generic() {
  cat <<END
data Offset<n> { level: Int }
Offset is Ordered

Offset<n> is Channel {
  Wide = Int
  zero = Offset<n> { level: 1_000 }
  full = Offset<n> { level: 1_000 + n }
  fn widen(self) -> Int { @level - 1_000 }
  fn nearest(numerator: Int, denominator: Int) -> Offset<n> {
    Offset<n> { level: 1_000 + rounded_quotient(numerator, denominator) }
  }
}

type Own = Offset<$1>
END
}

for make in \
  'Premultiplied<Own>.transparent()' \
  'Premultiplied { red: full, green: full, blue: full, alpha: full }' \
  'Straight { red: full, green: full, blue: full, alpha: full }' \
  'Premultiplied<u8>.transparent().converted<Own>()' \
  'Premultiplied.checked(full, full, full, full)' \
  'Straight.checked(full, full, full, full)'
do
  limited "$(generic 16_777_216)" "$(generic 16_777_217)" "full = Own.full
  _ = (full, composite.$make)" "$use_f64"
done

# F64 has a limit too. Past it, this is the first to go wrong, by turning a grey white.
soft_light='level = Own(F64(Own.full) * 0.75)
  grey = composite.Premultiplied { red: level, green: level, blue: level, alpha: Own.full }
  if grey.blend(grey, :soft_light).red == Own.full { panic("soft light gave white") }'

limited "$(float 1e70)" "$(float 1e100)" "$soft_light" '1e70'
limited "$(float 1e70)" "$(float 1.1e70)" "$lay_nothing" '1e70'

# No arithmetic takes a full below 1, even one with a limit of its own.
too_small='1 at least'

limited "$(float 1.0)" "$(float 0.5)" "$lay_nothing" "$too_small"
limited "$(integer 1)" "$(integer 0)" "$lay_nothing" "$too_small"
limited "$(own_arithmetic 1.0)" "$(own_arithmetic 0.999)" "$lay_nothing" "$too_small"
