import composite { Channel, Mode, Operator, Premultiplied }
import ./model
import ./samples { Sample, pixel }

fn opaque(red: u8, green: u8, blue: u8) -> Premultiplied<u8> {
  Premultiplied { red, green, blue, alpha: 255 }
}

// The source is 0.2, 0.6 and 0.8, and the backdrop is 0.8, 0.2 and 0.4.
table worked_by_hand(mode: Mode) -> Premultiplied<u8> {
  :normal     => opaque(51, 153, 204)
  :multiply   => opaque(41, 31, 82)
  :screen     => opaque(214, 173, 224)
  :overlay    => opaque(173, 61, 163)
  :darken     => opaque(51, 51, 102)
  :lighten    => opaque(204, 153, 204)
  :hard_light => opaque(82, 92, 194)
  :difference => opaque(153, 102, 102)
  :exclusion  => opaque(173, 143, 143)
}

test "each mode gives the colour that was worked out by hand" {
  mode = each(Mode.all)
  expect opaque(51, 153, 204).blend(opaque(204, 51, 102), mode) == worked_by_hand(mode)
}

test "a tint that's blended atop keeps the backdrop's alpha" {
  tissue = Premultiplied<u8> { red: 100, green: 100, blue: 100, alpha: 128 }
  tinted = opaque(255, 51, 0).blend(tissue, :multiply, :source_atop)
  expect tinted == Premultiplied<u8> { red: 100, green: 20, blue: 0, alpha: 128 }
}

test "multiplying white atop a translucent colour doesn't lighten it" {
  shadow = Premultiplied<u8> { red: 0, green: 10, blue: 20, alpha: 128 }
  expect opaque(255, 255, 255).blend(shadow, :multiply, :source_atop) == shadow
}

test "a blend mode needn't be associative" {
  (top, middle, bottom) = (opaque(200, 0, 0), opaque(150, 0, 0), opaque(100, 0, 0))
  expect top.blend(middle, :difference).blend(bottom, :difference).red == 50
  expect top.blend(middle.blend(bottom, :difference), :difference).red == 150
}

// The largest error with any operator.
fn error<C: Channel>(source: Premultiplied<C>, backdrop: Premultiplied<C>, mode: Mode) -> F64 {
  standard = model.blended_over(pixel(source), pixel(backdrop), mode)
  var largest = model.distance(pixel(source.blend(backdrop, mode)), standard)
  for operator in Operator.all {
    exact = model.blended(pixel(source), pixel(backdrop), mode, operator)
    largest = max(largest, model.distance(pixel(source.blend(backdrop, mode, operator)), exact))
  }

  largest
}

test "each mode follows the standard" (source: Sample, backdrop: Sample) {
  for mode in Mode.all {
    expect error(source.bytes(), backdrop.bytes(), mode) < 0.5 / 255.0
    expect error(source.words(), backdrop.words(), mode) < 0.5 / 65_535.0
    expect error(source.singles(), backdrop.singles(), mode) < 3e-8
    expect error(source.doubles(), backdrop.doubles(), mode) < 1e-15
  }
}

fn ignores_transparent<C: Channel>(colour: Premultiplied<C>, mode: Mode) -> Bool {
  transparent = Premultiplied<C>.transparent()
  transparent.blend(colour, mode) == colour and colour.blend(transparent, mode) == colour
}

test "a transparent layer changes nothing, above or below, in any mode" (colour: Sample) {
  for mode in Mode.all {
    expect ignores_transparent(colour.bytes(), mode) and ignores_transparent(colour.words(), mode)
    expect ignores_transparent(colour.singles(), mode)
      and ignores_transparent(colour.doubles(), mode)
  }
}
