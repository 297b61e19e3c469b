import composite { Channel, Mode, Operator, Premultiplied }
import ./helpers/colours { premultiplied }
import ./helpers/samples { Sample, pixel }
import ./models/model

// The source is 0.2, 0.6 and 0.8, and the backdrop is 0.8, 0.2 and 0.4.
table worked_by_hand(mode: Mode) -> Premultiplied<u8> {
  :normal       => premultiplied<u8>(51, 153, 204)
  :multiply     => premultiplied<u8>(41, 31, 82)
  :screen       => premultiplied<u8>(214, 173, 224)
  :overlay      => premultiplied<u8>(173, 61, 163)
  :darken       => premultiplied<u8>(51, 51, 102)
  :lighten      => premultiplied<u8>(204, 153, 204)
  :colour_dodge => premultiplied<u8>(255, 128, 255)
  :colour_burn  => premultiplied<u8>(0, 0, 64)
  :soft_light   => premultiplied<u8>(180, 64, 138)
  :hard_light   => premultiplied<u8>(82, 92, 194)
  :difference   => premultiplied<u8>(153, 102, 102)
  :exclusion    => premultiplied<u8>(173, 143, 143)
}

test "each mode gives the colour that was worked out by hand" {
  mode = each(Mode.all)
  expect premultiplied<u8>(51, 153, 204).blend(premultiplied<u8>(204, 51, 102), mode)
    == worked_by_hand(mode)
}

test "a tint that's blended atop keeps the backdrop's alpha" {
  tissue = Premultiplied<u8> { red: 100, green: 100, blue: 100, alpha: 128 }
  tinted = premultiplied<u8>(255, 51, 0).blend(tissue, :multiply, :source_atop)
  expect tinted == Premultiplied<u8> { red: 100, green: 20, blue: 0, alpha: 128 }
}

test "multiplying white atop a translucent colour doesn't lighten it" {
  shadow = Premultiplied<u8> { red: 0, green: 10, blue: 20, alpha: 128 }
  expect premultiplied<u8>(255, 255, 255).blend(shadow, :multiply, :source_atop) == shadow
}

test "a blend mode needn't be associative" {
  (top, middle, bottom) =
    (premultiplied<u8>(200, 0, 0), premultiplied<u8>(150, 0, 0), premultiplied<u8>(100, 0, 0))
  expect top.blend(middle, :difference).blend(bottom, :difference).red == 50
  expect top.blend(middle.blend(bottom, :difference), :difference).red == 150
}

// The largest error with any operator.
fn error<C: Channel>(source: Premultiplied<C>, backdrop: Premultiplied<C>, mode: Mode) -> F64 {
  standard = model.blended_over(pixel(source), pixel(backdrop), mode)
  var largest = model.distance(pixel(source.blend(backdrop, mode)), standard)
  for operator in Operator.all {
    exact = model.blended(pixel(source), pixel(backdrop), mode, operator)
    largest = max(largest, model.distance(pixel(source.blend(backdrop, mode, operator)), exact))
  }

  largest
}

// An integer result is the nearest step. A mode that divides can land halfway between two, and soft
// light rounds up to three terms on the way, each by half of 1 / full of a step.
fn allowed_error(mode: Mode, full: F64) -> F64 {
  if mode is :soft_light { return (0.5 + 1.5 / full) / full }
  if mode is :colour_dodge | :colour_burn { return 0.5 / full + 1e-12 }
  0.5 / full
}

test "each mode follows the standard" (source: Sample, backdrop: Sample) {
  for mode in Mode.all {
    expect error(source.bytes(), backdrop.bytes(), mode) < allowed_error(mode, 255.0)
    expect error(source.words(), backdrop.words(), mode) < allowed_error(mode, 65_535.0)
    expect error(source.singles(), backdrop.singles(), mode) < 3e-8

    // These two divide by as little as 1 / 65,535 here, which magnifies the model's own rounding.
    allowed = if mode is :colour_dodge | :colour_burn { 65_535.0 * 1e-15 } else { 1e-15 }
    expect error(source.doubles(), backdrop.doubles(), mode) < allowed
  }
}

// The channels are at each end of their range, and on both sides of where a formula changes.
fn edge_bytes() -> List<Premultiplied<u8>> {
  var colours = List<Premultiplied<u8>>()
  for alpha in [0, 1, 2, 4, 128, 255] {
    for level in [0, alpha / 4, alpha / 2, max(alpha - 1, 0)] {
      colours.push(Premultiplied {
        red: u8(level),
        green: u8(min(level + 1, alpha)),
        blue: u8(alpha),
        alpha: u8(alpha),
      })
    }
  }

  colours
}

test "each mode follows the standard at the edges of its cases" {
  colours = edge_bytes()
  for mode in Mode.all {
    for source in colours {
      for backdrop in colours {
        expect error(source, backdrop, mode) < allowed_error(mode, 255.0)
      }
    }
  }
}

test "floats that are tiny, or nearly full, blend without a NaN" {
  levels = [0.0, -0.0, 5e-324, 1e-200, 1e-160, 1e-17, 0.5, 1.0 - 1e-16, 1.0]
  var colours = List<Premultiplied<F64>>()
  for alpha in levels {
    for level in levels {
      if Premultiplied.checked(level, level / 4.0, level, alpha) is some(colour) {
        colours.push(colour)
      }
    }
  }

  for mode in Mode.all {
    for source in colours {
      for backdrop in colours {
        exact = model.blended_over(pixel(source), pixel(backdrop), mode)
        expect model.distance(pixel(source.blend(backdrop, mode)), exact) < 1e-15
      }
    }
  }
}

fn ignores_transparent<C: Channel>(colour: Premultiplied<C>, mode: Mode) -> Bool {
  transparent = Premultiplied<C>.transparent()
  transparent.blend(colour, mode) == colour and colour.blend(transparent, mode) == colour
}

test "a transparent layer changes nothing, above or below, in any mode" (colour: Sample) {
  for mode in Mode.all {
    expect ignores_transparent(colour.bytes(), mode) and ignores_transparent(colour.words(), mode)
    expect ignores_transparent(colour.singles(), mode)
      and ignores_transparent(colour.doubles(), mode)
  }
}
