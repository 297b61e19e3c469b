#!/bin/sh
# Checks that a program which imports the package can prove that its calls never panic.
#
# Such a program proves the package's claims again, for its own types, with none of the help that
# proved.stet and proofs/ give. So the package's own `stet prove` doesn't show this.
set -eu

. test/common.sh
make_importer

cat > src/main.stet <<'END'
import local/composite { Channel, Mode, Operator, Premultiplied, Straight }

fn paint<C: Channel>(brush: Straight<C>, canvas: Premultiplied<C>, mode: Mode, operator: Operator) {
  claim never panics

  _ = Straight.checked(brush.red, brush.green, brush.blue, brush.alpha)
  _ = Premultiplied.checked(brush.red, brush.green, brush.blue, brush.alpha)
  stroke = brush.premultiplied().faded(canvas.alpha)
  _ = stroke.blend(canvas, mode, operator).composite(canvas, operator).over(canvas).straight()
}

fn paint_in<C: Channel>(mode: Mode, operator: Operator) {
  canvas = Premultiplied<C>.transparent()
  paint(canvas.straight(), canvas, mode, operator)
}

fn main() {
  for mode in Mode.all {
    for operator in Operator.all {
      paint_in<u8>(mode, operator)
      paint_in<u16>(mode, operator)
      paint_in<F32>(mode, operator)
      paint_in<F64>(mode, operator)
    }
  }
}
END
stet prove --thorough

# The same goes for a program that converts between the supplied types.
cat > src/main.stet <<'END'
import local/composite { Channel, Premultiplied }

fn save<From: Channel, To: Channel>(canvas: Premultiplied<From>, threshold: F64) {
  require 0.0 <= threshold <= 1.0

  claim never panics

  _ = canvas.converted<To>().dithered(threshold)
  _ = canvas.straight().converted<To>().dithered(threshold)
}

fn save_from<C: Channel>(threshold: F64) {
  canvas = Premultiplied<C>.transparent()
  save<C, u8>(canvas, threshold)
  save<C, u16>(canvas, threshold)
  save<C, F32>(canvas, threshold)
  save<C, F64>(canvas, threshold)
}

fn main() {
  for threshold in [0.0, 0.5, 1.0] {
    save_from<u8>(threshold)
    save_from<u16>(threshold)
    save_from<F32>(threshold)
    save_from<F64>(threshold)
  }
}
END
stet prove --thorough

# And for one that flattens layers, and relies on their keeping an alpha.
cat > src/main.stet <<'END'
import local/composite { Channel, Layer, Premultiplied, flatten }

fn tint<C: Channel>(group: [Layer<C>], scan: Premultiplied<C>) -> Premultiplied<C> {
  claim result.alpha == scan.alpha

  flatten([Layer<C>(:isolated(group), mode: :multiply, operator: :source_atop)], scan)
}

fn main() {
  _ = tint([], Premultiplied<u8>.transparent())
  _ = tint([], Premultiplied<F32>.transparent())
}
END
stet prove --thorough
