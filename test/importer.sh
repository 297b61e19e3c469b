#!/bin/sh
# Checks that a program which imports the package can prove that its calls never panic.
#
# Such a program proves the package's claims again, for its own types, with none of the help that
# proved.stet and proofs/ give. So the package's own `stet prove` doesn't show this.
set -eu

package=$(pwd)
folder=$(mktemp -d)
trap 'rm -rf "$folder"' EXIT

stet new "$folder/painter" tool empty
cd "$folder/painter"
stet add "$package" local/composite
cat > src/main.stet <<'END'
import local/composite { Mode, Straight }

fn tint(brush: Straight<u8>, mode: Mode) -> Straight<u8> {
  claim never panics

  brush.premultiplied().blend(brush.premultiplied(), mode).straight()
}

fn main() {
  brush = Straight<u8> { red: 255, green: 64, blue: 0, alpha: 128 }
  for mode in Mode.all { Console.print("{tint(brush, mode)}") }
}
END
stet prove --thorough
