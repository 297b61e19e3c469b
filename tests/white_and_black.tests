// What should be white or black stays so, in `flatten`, `blend` and `straight`. Colour burn spares
// only white, and colour dodge only black, so the least error there can become the whole range.
import composite { Layer, Mode, Premultiplied, Straight, flatten, flatten_straight }
import ./helpers/channels { Deep, Drawn, Normalised, Steps, StepsInF64, Stretched, Unit, Video }
import ./helpers/colours { grey, stacked }

fn full_steps<C: Drawn>() -> F64 { F64(C.steps else panic("it's an integer")) }

fn expect_only_just_clips<C: Drawn>(g: F64) {
  full = full_steps<C>()
  (black, white) = (grey<C>(0.0), grey<C>(full))
  expect stacked<C>(g, [(full - g, :colour_dodge), (0.0, :colour_burn)]) == white
  expect stacked<C>(g, [(full - g - 1.0, :colour_dodge), (0.0, :colour_burn)]) == black
  expect stacked<C>(g, [(full - g, :colour_burn), (full, :colour_dodge)]) == black
}

// Tries each grey that's near either end.
fn expect_all_only_just_clip<C: Drawn>() {
  for g in 1..=127 {
    expect_only_just_clips<C>(F64(g))
    expect_only_just_clips<C>(full_steps<C>() - F64(g))
  }
}

test "a dodge or a burn that only just clips gives white or black, and one step less doesn't" {
  expect_all_only_just_clip<u8>()
  expect_all_only_just_clip<u16>()
  expect_all_only_just_clip<Video>()
  expect_all_only_just_clip<Steps<16_777_215>>()
  expect_all_only_just_clip<StepsInF64<16_777_215>>()
  expect_all_only_just_clip<Deep>()
  expect_all_only_just_clip<Unit<255>>()
  expect_all_only_just_clip<Unit<16_777_215>>()
}

test "a stack only just clips in the same way if the steps widen to large fractions" {
  expect_all_only_just_clip<Stretched>()
}

test "a blend that only just clips gives white or black, though widening rounds" {
  for source in 5..=100 by 5 {
    for backdrop in 5..=100 by 5 {
      light = grey<Unit<100>>(F64(source / 5), F64(source))
      base = grey<Unit<100>>(F64(backdrop / 5 * 4), F64(backdrop))
      dodged = light.blend(base, :colour_dodge, :source_in)
      expect dodged.red == dodged.alpha
    }
  }

  for g in 1..=100 {
    (dark, bright) = (grey<Unit<4_000_000_000>>(F64(g)), grey<Unit<4_000_000_000>>(4e9 - F64(g)))
    expect bright.blend(dark, :colour_dodge).red.count == 4_000_000_000
    expect dark.blend(bright, :colour_burn).red.count == 0
  }
}

test "a black stays black when it's made straight, though its alpha widens to nothing" {
  faint = Premultiplied<Normalised> { red: 0.0, green: 0.0, blue: 0.0, alpha: 5e-324 }
  black = Straight<Normalised> { red: 0.0, green: 0.0, blue: 0.0, alpha: 5e-324 }
  expect faint.straight() == black and flatten_straight([], faint) == black
}

test "a dodge that falls short of clipping by 1 / full of a step doesn't clip" {
  below = full_steps<Deep>() - 1.0
  expect stacked<Deep>(1.0, [(below, :multiply), (below, :colour_dodge)]) == grey<Deep>(below)
}

// The screen squeezes the grey into the top step, and the burn stretches it out again.
fn expect_magnified_twice<C: Drawn>(g: F64) {
  full = full_steps<C>()
  squeezed: List<(F64, Mode)> = [(full - 1.0, :screen), (1.0, :colour_burn)]
  expect stacked<C>(g, squeezed + [(full - g, :colour_dodge), (0.0, :colour_burn)]) == grey<C>(full)
}

test "white is still white after its error has been magnified twice" {
  for g in 1..=100 {
    expect_magnified_twice<u8>(F64(g))
    expect_magnified_twice<u16>(F64(g))
    expect_magnified_twice<Steps<16_777_215>>(F64(g))
    expect_magnified_twice<Unit<255>>(F64(g))
  }
}

// The grey is always some sevenths of a step past a byte. Each difference leaves just those, and
// each dodge multiplies them by 255, along with their error.
test "black is still black after ten of the strongest dodges in bytes" {
  var sevenths = 255 * each(1..7)
  var greys: List<(F64, Mode)> = [(248.0, :colour_dodge)]
  backdrop = F64(sevenths / 255)
  for _ in 0..10 {
    greys.extend([(F64(sevenths / 7), :difference), (254.0, :colour_dodge)])
    sevenths = sevenths % 7 * 255
  }

  // Multiplying by 252 makes it a whole number of steps, which the difference then cancels.
  greys.extend([(252.0, :multiply), (F64(sevenths / 255 * 36), :difference)])
  expect stacked<u8>(backdrop, greys + [(255.0, :colour_dodge)]) == grey<u8>(0.0)
}

fn expect_cancels<C: Drawn>(level: C, top: C, bottom: C) {
  paint = Straight { red: level, green: level, blue: level, alpha: top }
  layers = [
    Layer(:straight(Straight { ..paint, alpha: bottom })),
    Layer(:straight(paint), mode: :difference, operator: :source_in),
    Layer(:premultiplied(grey<C>(1.0)), mode: :colour_dodge, operator: :source_atop),
  ]

  expect flatten(layers, Premultiplied<C>.transparent()).red == C.zero
}

test "a float's difference from the same colour at another alpha stays black" (words: [u16; 3]) {
  [level, top, bottom] = words.map(word => F64(word) / 65_535.0) else panic("there are three")
  expect_cancels(level, top, bottom)
  expect_cancels(F32(level), F32(top), F32(bottom))
}
