// Integer channels that widen to their count of steps, as a refusal's message advises. They're the
// right way to write those that test/refusals.sh refuses.
import composite { Straight, flatten_straight }
import ./helpers/channels { Deep, Drawn, Steps, StepsInF64, Unit, Word }
import ./helpers/colours { grey, stacked }

type FixedPoint = Steps<65_536>

test "a 16.16 fixed-point channel blends to the nearest step" {
  dodged = grey<FixedPoint>(32_767, 32_768).blend(grey<FixedPoint>(1), :colour_dodge)
  expect dodged == grey<FixedPoint>(16_385)
  expect grey<FixedPoint>(32_668, 32_768).blend(grey<FixedPoint>(101), :colour_dodge)
    == grey<FixedPoint>(16_598)
  expect grey<FixedPoint>(0, 32_768).blend(grey<FixedPoint>(1, 1), :screen)
    == grey<FixedPoint>(1, 32_769)
}

fn expect_every_complement_clips<C: Drawn>() {
  steps = C.steps else panic("it's an integer")
  full = F64(steps)
  (black, white) = (grey<C>(0), grey<C>(full))
  for count in 1..steps {
    g = F64(count)
    (base, light) = (grey<C>(g), grey<C>(full - g))
    expect stacked<C>(g, [(full - g, :colour_dodge), (0, :colour_burn)]) == white
    expect stacked<C>(g, [(full - g, :colour_burn), (full, :colour_dodge)]) == black
    expect light.blend(base, :colour_dodge) == white and light.blend(base, :colour_burn) == black
  }
}

test "every grey is dodged to white by its complement, and burnt to black, and stays so" {
  expect_every_complement_clips<Steps<65_535>>()
  expect_every_complement_clips<Unit<65_535>>()
  expect_every_complement_clips<Word>()
  expect_every_complement_clips<Steps<100>>()
}

test "a 16-bit channel converts to the nearest of 32 bits" {
  wanted = grey<Deep>(4_286_578_559)
  expect grey<Steps<65_535>>(65_407).converted<Deep>() == wanted
  expect grey<Unit<65_535>>(65_407).converted<Deep>() == wanted
  expect grey<Word>(65_407).converted<Deep>() == wanted
}

type Scan = StepsInF64<2_147_483_648>

test "a channel whose full is 2^31 keeps its exact alphas, and a faint black" {
  (tint, faint) = (grey<Scan>(0x2000_0000, 0x4000_0000), grey<Scan>(0, 63))
  expect tint.blend(grey<Scan>(0, 1_000_001), :multiply, :source_atop).alpha == 1_000_001
  expect tint.composite(faint, :source_atop).alpha == 63
  expect grey<Scan>(0, 1_000).faded(Scan.full).alpha == 1_000

  black = Straight<Scan> { red: 0, green: 0, blue: 0, alpha: 63 }
  expect faint.straight() == black and flatten_straight([], faint) == black
}
