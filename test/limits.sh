#!/bin/sh
# Checks that a channel which is too wide for its arithmetic, or too narrow, doesn't compile,
# whatever the program does with it, and that one which is just at the limit runs in every mode.
#
# The program adds the package as a user's would, since the compiler then shows less of its errors.
set -eu

. test/common.sh
make_importer

# The arguments are the declaration of a channel called Own, and the body of main.
run() {
  cat > src/main.stet <<END
import local/composite

$1

fn main() {
  $2
}
END
  stet run src/main.stet > report 2>&1
}

# The arguments are the channel at its limit, the same one beyond it, the body of main, and a
# pattern for the message.
refused() {
  run "$1" "$3" || fail "This should run."
  if run "$2" "$3"; then fail "This runs, and shouldn't."; fi
  grep -q "error: refused: .*$4" report || fail "This should say: $4"
}

# The argument is its full.
integer() {
  cat <<END
type Own = distinct u32

Own is composite.Channel {
  Wide = Int
  zero = 0
  full = $1
  fn widen(self) -> Int { Int(self) }
  fn nearest(numerator: Int, denominator: Int) -> Own {
    Own(composite.rounded_quotient(numerator, denominator))
  }
}
END
}

use_f64='16,777,216.*F64'

lay_nothing='clear = composite.Premultiplied<Own>.transparent()
  _ = clear.over(clear)'

refused "$(integer 16_777_216)" "$(integer 16_777_217)" "$lay_nothing" "$use_f64"

every_mode='(light, dark) = (Own(12_000_000), Own(2_000_000))
  opaque = composite.Premultiplied { red: light, green: dark, blue: Own.zero, alpha: Own.full }
  for mode in composite.Mode.all {
    for colour in [opaque, opaque.faded(15_000_000)] {
      _ = colour.blend(colour, mode)
    }
  }'

refused "$(integer 16_777_216)" "$(integer 16_777_217)" "$every_mode" "$use_f64"

# A generic channel is only checked where it's used, so this tries each way to come by a colour.
# The argument is how far its full is above its zero, once it's widened.
generic() {
  cat <<END
data Offset<n> { level: Int }
Offset is Ordered

Offset<n> is composite.Channel {
  Wide = Int
  zero = Offset<n> { level: 1_000 }
  full = Offset<n> { level: 1_000 + n }
  fn widen(self) -> Int { @level - 1_000 }
  fn nearest(numerator: Int, denominator: Int) -> Offset<n> {
    Offset<n> { level: 1_000 + composite.rounded_quotient(numerator, denominator) }
  }
}

type Own = Offset<$1>
END
}

for make in \
  'Premultiplied<Own>.transparent()' \
  'Premultiplied { red: full, green: full, blue: full, alpha: full }' \
  'Straight { red: full, green: full, blue: full, alpha: full }' \
  'Premultiplied<u8>.transparent().converted<Own>()' \
  'Premultiplied.checked(full, full, full, full)' \
  'Straight.checked(full, full, full, full)'
do
  refused "$(generic 16_777_216)" "$(generic 16_777_217)" "full = Own.full
  _ = (full, composite.$make)" "$use_f64"
done

# F64 has a limit too. The argument is the channel's full.
float() {
  cat <<END
type Own = distinct F64

Own is composite.Channel {
  Wide = F64
  zero = 0.0
  full = $1
  fn widen(self) -> F64 { F64(self) }
  fn nearest(numerator: F64, denominator: F64) -> Own { Own(numerator / denominator) }
}
END
}

# Past the limit, this is the first to go wrong, by turning a grey white.
soft_light='level = Own(F64(Own.full) * 0.75)
  grey = composite.Premultiplied { red: level, green: level, blue: level, alpha: Own.full }
  if grey.blend(grey, :soft_light).red == Own.full { panic("soft light gave white") }'

refused "$(float 1e70)" "$(float 1e100)" "$soft_light" '1e70'
refused "$(float 1e70)" "$(float 1.1e70)" "$lay_nothing" '1e70'

# No arithmetic takes a full below 1, even one with a limit of its own. The argument is the full.
own_arithmetic() {
  cat <<END
type Own = distinct F64
type Real = distinct F64

Real is composite.Arithmetic {
  fn times(self, other: Real) -> Real { self * F64(other) }
  fn times_fraction(self, part: Real, whole: Real) -> Real { self * (part / whole) }
  fn geometric_mean(self, other: Real) -> Real { Real(F64(@times(other)).sqrt()) }
  fn objection_as_full(self) -> Text? { if self <= 1e6 { none } else { "That's too large." } }
}

Own is composite.Channel {
  Wide = Real
  zero = 0.0
  full = $1
  fn widen(self) -> Real { Real(F64(self)) }
  fn nearest(numerator: Real, denominator: Real) -> Own { Own(numerator / denominator) }
}
END
}

too_small='1 at least'

refused "$(float 1.0)" "$(float 0.5)" "$lay_nothing" "$too_small"
refused "$(integer 1)" "$(integer 0)" "$lay_nothing" "$too_small"
refused "$(own_arithmetic 1.0)" "$(own_arithmetic 0.999)" "$lay_nothing" "$too_small"
