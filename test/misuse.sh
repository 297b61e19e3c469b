#!/bin/sh
# Checks that a straight colour can't be used as a premultiplied one, or the other way round,
# and that a layer can't be given a setting that it doesn't have.
#
# Each case is a program that must be refused, and the same one done properly, which must pass.
# So a case can't be refused for some other reason, such as a function that was renamed.
set -eu

. test/common.sh
make_importer

check() {
  cat > src/main.stet <<END
import local/composite { Clipped, Layer, Premultiplied, Straight }

pub fn attempt(paint: Straight<u8>, layer: Premultiplied<u8>) {
  _ = (paint, layer, Layer(:straight(paint)), Clipped(:straight(paint)))
  $1
}

fn main() {}
END
  stet check src/main.stet > report 2>&1
}

# The arguments are the error's code, the misuse and the right way.
refused() {
  if check "$2"; then fail "This compiles, and shouldn't: $2"; fi
  grep -q "main.stet:5:.*error: $1:" report || fail "This should be a $1 error: $2"
  check "$3" || fail "This should compile: $3"
}

refused type-mismatch '_ = layer.over(paint)' '_ = layer.over(paint.premultiplied())'
refused type-mismatch '_ = layer.composite(paint, :xor)' \
  '_ = layer.composite(paint.premultiplied(), :xor)'
refused type-mismatch '_ = layer.blend(paint, :screen)' \
  '_ = layer.blend(paint.premultiplied(), :screen)'

refused unknown-member '_ = paint.over(layer)' '_ = paint.premultiplied().over(layer)'
refused unknown-member '_ = paint.composite(layer, :xor)' \
  '_ = paint.premultiplied().composite(layer, :xor)'
refused unknown-member '_ = paint.blend(layer, :screen)' \
  '_ = paint.premultiplied().blend(layer, :screen)'
refused unknown-member '_ = paint.faded(128)' '_ = paint.premultiplied().faded(128)'

# Neither conversion can be done twice.
refused unknown-member '_ = layer.premultiplied()' '_ = layer.straight().premultiplied()'
refused unknown-member '_ = paint.straight()' '_ = paint.premultiplied().straight()'

# A colour stays straight or premultiplied when its channel type changes.
refused type-mismatch '_ = layer.over(paint.converted<u8>())' \
  '_ = layer.over(layer.converted<u8>())'
refused type-mismatch '_ = layer.over(paint.dithered(0.5))' '_ = layer.over(layer.dithered(0.5))'

refused type-mismatch '_ = List<Premultiplied<u8>>() + [paint]' \
  '_ = List<Premultiplied<u8>>() + [paint.premultiplied()]'
refused type-mismatch '_ = List<Straight<u8>>() + [layer]' \
  '_ = List<Straight<u8>>() + [layer.straight()]'
refused not-comparable '_ = paint == layer' '_ = paint == layer.straight()'
refused type-mismatch '_ = Premultiplied<u8> { ..paint, red: 0 }' \
  '_ = Premultiplied<u8> { ..paint.premultiplied(), red: 0 }'
refused type-mismatch '_ = Straight<u8> { ..layer, red: 0 }' \
  '_ = Straight<u8> { ..layer.straight(), red: 0 }'

refused type-mismatch '_ = Layer<u8>(:straight(layer))' '_ = Layer<u8>(:premultiplied(layer))'
refused type-mismatch '_ = Layer<u8>(:premultiplied(paint))' '_ = Layer<u8>(:straight(paint))'

for setting in 'mode: :normal' 'operator: :source_over' 'clipped: []'; do
  refused unknown-member "_ = Layer<u8>.pass_through([], $setting)" \
    "_ = Layer<u8>(:isolated([]), $setting)"
done

for setting in 'operator: :source_atop' 'clipped: []'; do
  refused unknown-member "_ = Clipped(:straight(paint), $setting)" \
    "_ = Layer(:straight(paint), $setting)"
done

refused unknown-member '_ = Clipped<u8>(:pass_through([]))' '_ = Clipped<u8>(:isolated([]))'
refused type-mismatch '_ = Layer(:straight(paint), clipped: [Layer(:straight(paint))])' \
  '_ = Layer(:straight(paint), clipped: [Clipped(:straight(paint))])'
