# composite

This Stet package lays colours over one another, one pixel at a time. A painting program can flatten
its layers with it, and a medical viewer can tint regions of a scan. It has the Porter-Duff
operators and twelve blend modes, and works in `u8`, `u16`, `F32`, `F64` or a channel type of your
own. It leaves colour spaces to you.

The first four sections show how to use it. Then come [what's proved](#whats-proved),
[what's only tested](#whats-only-tested-or-checked-at-run-time) and
[the fine print](#the-fine-print) on rounding and limits.

## Laying one colour over another
Add the package to a program with `stet add DIR local/composite`, where DIR is this folder.

A `Straight` colour is as a PNG file or a colour picker has it. A `Premultiplied` one has had its
channels multiplied by its alpha, and is the kind that's composited. They're different types, so
mixing them takes a conversion.

```stet
import local/composite { Straight }

fn main() {
  scan = Straight<u8> { red: 200, green: 200, blue: 200, alpha: 255 }.premultiplied()
  tint = Straight<u8> { red: 255, green: 64, blue: 0, alpha: 128 }.premultiplied()
  label = Straight<u8> { red: 0, green: 0, blue: 255, alpha: 255 }.premultiplied()

  tinted = tint.blend(scan, :multiply)
  pixel = label.faded(51).over(tinted).straight()
  Console.print("{pixel}")  // Straight { red: 160, green: 100, blue: 131, alpha: 255 }
}
```

| Call | What it does |
|-|-|
| `colour.premultiplied()` | Converts a `Straight`. This loses precision at low alpha, and all colour at zero. |
| `colour.straight()` | Converts a `Premultiplied`. A transparent one becomes transparent black. |
| `source.over(backdrop)` | Lays one premultiplied colour over another. |
| `source.composite(backdrop, operator)` | Combines them by a Porter-Duff operator. |
| `source.blend(backdrop, mode)` | Blends them. A third argument chooses an operator other than `:source_over`. |
| `colour.faded(opacity)` | Applies a layer's opacity or a mask's coverage. |
| `flatten(layers, backdrop)`, `flatten_straight(layers, backdrop)` | Lays a stack of layers on a premultiplied backdrop, and rounds once. |
| `colour.converted<u16>()` | Converts either kind of colour to any other channel type. |
| `colour.dithered(threshold)` | Converts either kind to bytes, with dither. |
| `Premultiplied<u8>.transparent()` | An empty pixel. |
| `Straight.checked(r, g, b, a)`, `Premultiplied.checked(r, g, b, a)` | Makes a colour from outside data, or returns none if it's invalid. |

Channels run from zero to full, which is 0 to 1 for floats. Writing an invalid colour as a record,
or fading by an opacity outside that range, panics.

**The operators** `source_over`, `destination_over`, `destination`, `destination_out`,
`source_atop`, `xor` and `plus` keep the backdrop where the source is transparent. `clear`,
`source`, `source_in`, `destination_in`, `source_out` and `destination_atop` erase it there, in any
mode, and `is_masking()` is true of those.

**The modes** are `normal`, `multiply`, `screen`, `overlay`, `darken`, `lighten`, `colour_dodge`,
`colour_burn`, `hard_light`, `soft_light`, `difference` and `exclusion`, as CSS defines them. Unlike
`over`, they aren't associative in general, so apply them from the bottom layer up.

With any operator, a mode replaces the source's colour only where the two overlap. **On a
translucent backdrop, this differs from the W3C's general formula,** though the two agree for
`source_over`. By the W3C's, multiplying white atop a half-transparent black would lighten it, and
here it doesn't.

## Flattening a stack of layers
Laying layers one at a time rounds after each, and that adds up. So give a deep stack to `flatten`,
which rounds only once. It takes the layers at one pixel, bottom first, and its answer is
premultiplied. `flatten_straight` gives a straight one. 10,000 layers work, and so do groups nested
1,000 deep.

```stet
import local/composite { Clipped, Layer, Paint, Premultiplied, Straight, flatten }

fn paint(red: u8, green: u8, blue: u8, alpha: u8) -> Paint<u8> {
  :straight(Straight { red, green, blue, alpha })
}

fn main() {
  shading = Clipped(paint(128, 128, 128, 255), mode: :multiply)
  figure = Layer(paint(255, 200, 0, 102), clipped: [shading])
  highlight = Layer(paint(255, 255, 255, 60), mode: :screen)
  layers = [
    Layer(paint(0, 120, 255, 255), mask: 64),
    Layer<u8>(:isolated([figure, highlight]), opacity: 204),
  ]

  paper = Premultiplied<u8> { red: 255, green: 255, blue: 255, alpha: 255 }
  pixel = flatten(layers, paper)
  Console.print("{pixel}")  // Premultiplied { red: 188, green: 198, blue: 193, alpha: 255 }
}
```

| Call | What it makes |
|-|-|
| `Layer(paint, opacity, mask, mode, operator, clipped)` | A layer that shows a paint. |
| `Layer.pass_through(layers, opacity, mask)` | A group whose layers act directly on what's beneath it. |
| `Clipped(paint, opacity, mask, mode)` | A layer for another's `clipped` list. |

A paint is `:straight(colour)`, `:premultiplied(colour)` or `:isolated(layers)`, which is a group
that's flattened on a transparent backdrop and then treated as a colour. The arguments after the
first can be left out, and are then full, `:normal`, `:source_over` or empty. A setting that isn't
listed doesn't compile, and an opacity or a mask that's out of range panics.

Write `Layer<u8>(…)` if nothing else gives the channel type. You also need the `<u8>` in
`Layer(:premultiplied(colour), opacity: 200)`, though the colour is in bytes, or else the 200 is
taken for an `Int`.

**Strength** is a layer's opacity times its mask. Each premultiplied channel, and alpha, moves that
fraction of the way from the picture without the layer to the picture with it at full strength. So a
masking operator erases only where its mask lets it, and a layer of zero strength does nothing.

**Clipped layers** are laid on their carrier's paint in order, by source-atop. The result is then
laid down with the carrier's mode, operator and strength. So they never change the answer's alpha.

### Changing a stack for each pixel
A layer's fields are public, so you can build a stack once, and change its colours and masks as you
go from pixel to pixel.

```stet
import local/composite { Layer, Premultiplied, Straight, flatten }

fn main() {
  orange = Straight<u8> { red: 255, green: 64, blue: 0, alpha: 255 }
  blue = Straight<u8> { red: 0, green: 0, blue: 255, alpha: 255 }
  scan = Premultiplied<u8> { red: 200, green: 200, blue: 200, alpha: 255 }
  tints: List<(Straight<u8>, u8)> = [(orange, 255), (orange, 102), (blue, 102), (blue, 0)]

  var layers: List<Layer<u8>> = [Layer(:straight(orange), mode: :multiply)]
  var row = List<Premultiplied<u8>>()
  for (colour, coverage) in tints {
    layers[0].mask = coverage
    if edit layers[0].content is :source(source) { source.paint = :straight(colour) }
    row.push(flatten(layers, scan))
  }

  Console.print("{row[0]}")  // Premultiplied { red: 200, green: 50, blue: 0, alpha: 255 }
  Console.print("{row[1]}")  // Premultiplied { red: 200, green: 140, blue: 120, alpha: 255 }
  Console.print("{row[2]}")  // Premultiplied { red: 120, green: 120, blue: 200, alpha: 255 }
  Console.print("{row[3]}")  // Premultiplied { red: 200, green: 200, blue: 200, alpha: 255 }
}
```

The `source` also has the layer's `mode`, its `operator` and its `clipped` list, whose layers each
have a `paint` and a `mask`. A pass-through group's `content` is `:pass_through(layers)` instead.

## Changing the channel type
`converted` takes a colour to any channel type, including your own, and it stays straight or
premultiplied. Each channel keeps its fraction of the way from zero to full, rounded to the nearest
value of the new type. Zero and full become exactly zero and full.

Rounding to bytes turns a smooth sky into bands. To avoid that, call `dithered` with a threshold
from 0 to 1, taken from a pattern that varies by pixel. Any other threshold panics.

```stet
import local/composite { Straight }

const pattern = [[0.125, 0.625], [0.875, 0.375]]

fn main() {
  // In bytes, this would be (100.25, 100.5, 100.75, 255).
  sky = Straight<u16> { red: 25_764, green: 25_829, blue: 25_893, alpha: 65_535 }
  var saved = List<Straight<u8>>()
  for y in 0..4 {
    for x in 0..4 { saved.push(sky.dithered(pattern[y % 2][x % 2])) }
  }

  Console.print("{saved[0]}")  // Straight { red: 101, green: 101, blue: 101, alpha: 255 }
  Console.print("{saved[1]}")  // Straight { red: 100, green: 100, blue: 101, alpha: 255 }
}
```

## Using your own channel type
Give its zero, its full value, and the way to and from a `Wide` type that does its arithmetic. `Int`
suits a full of up to 2^24 (16,777,216), once it's widened. Beyond that, use `F64`, which is
supplied too, and suits one from 1 to 1e70. An integer does best to widen to its count of steps.

```stet
import local/composite { Channel, Premultiplied, rounded_quotient }

type TenBit = distinct u16

TenBit is Channel {
  Wide = Int
  zero = 0
  full = 1023
  fn widen(self) -> Int { Int(self) }
  fn nearest(numerator: Int, denominator: Int) -> TenBit {
    TenBit(rounded_quotient(numerator, denominator))
  }
}

fn main() {
  grey = Premultiplied<TenBit> { red: 512, green: 512, blue: 512, alpha: 1023 }
  Console.print("{grey.blend(grey, :screen).red}")  // 768
}
```

A channel's zero and full can lie anywhere. If a float's zero isn't 0, subtract it in `F64`, before
any scaling. To come back, add the zero last, and round once. If that lands just past full, it's
taken as full.

```stet
import local/composite { Channel, Premultiplied }

type Signed = distinct F32

Signed is Channel {
  Wide = F64
  zero = -1.0
  full = 1.0
  fn widen(self) -> F64 { F64(self) + 1.0 }
  fn nearest(numerator: F64, denominator: F64) -> Signed {
    Signed(F32(numerator / denominator - 1.0))
  }
}

fn main() {
  grey = Premultiplied<Signed> { red: 0.0, green: 0.0, blue: 0.0, alpha: 1.0 }
  Console.print("{grey.blend(grey, :screen).red}")  // 0.5
}
```

The compiler tries your type at about a hundred values. If one breaks
[the rule for channel types](#the-rule-for-channel-types), it refuses the type, and says what to
change. Read that rule too, since the compiler can't check all of it.

## What's proved
The laws are in proved.stet and laws/, and a stack's are in layers.stet. They're proved for the four
supplied types, and for two such as a user would write: integers that use `Int`, whose fulls are
2^20 and 2^24.

For all six:
- In `over`, `composite` and `blend`, a fully transparent source leaves the backdrop unchanged in
  every mode. With a masking operator, the result is transparent instead.
- `checked` accepts exactly the valid colours, and keeps their channels as they were given.
- `premultiplied`, `straight`, `over`, `composite` and `blend` never panic, and nor does `faded`
  with an opacity from zero to full. No channel of the result is out of range or NaN, and no
  premultiplied channel exceeds its alpha.
- `premultiplied` and `straight` keep the alpha. An opaque straight colour survives being
  premultiplied and made straight again, and a transparent one becomes transparent black.
- A mode never changes the alpha, and does nothing unless the operator shows the source where the
  two overlap.
- The alphas that are listed under "Exact alphas" below never move. Two parts of that rule are
  only tested: that `source_over` leaves an opaque `F32` or `F64` backdrop opaque, and that a white
  channel comes out as exactly its alpha. The alphas from `composite` and `faded` are also proved
  for a user's `F64` channel from 0 to 255.
- `flatten` and `flatten_straight` keep the backdrop's alpha exactly if each layer that acts on it
  is source-atop, or is source-over and the backdrop is opaque. That's at any strength, and through
  pass-through groups. Nothing else is proved of them, so their colours are only tested.

For the four integer types:
- `premultiplied`, `straight`, `faded`, `over`, `composite` and `blend` give the nearest step to
  their formula, with every operator. The exception is soft light, which is within 1/2 + 1.5 / full
  of a step.
- If n layers are combined by `over`, in any grouping, each channel is within n - 1 steps of the
  exact answer. So two groupings differ by 2(n - 1) steps at most. For three layers, it's only two.
- A premultiplied colour survives being made straight and back. A straight one that isn't
  transparent comes back within (full / alpha + 1) / 2 steps.

For `F32` and `F64`:
- `premultiplied`, `straight`, `faded`, `over` and `composite` give exactly what their formula does
  when it's worked out in `F64` and rounded to the channel's type, however faint the colours are.
  The colours from a blend mode are only tested.
- The exception is where rounding would move one of the exact alphas, which can only happen with
  `source_atop`, `destination_atop` or `destination_over`. Then the alpha is put back, and a channel
  that's white, or would be above it, is set to it. If the formula's alpha underflows to zero, the
  result is the colour whose alpha the operator keeps.

For changing from one of the four supplied types to another:
- `converted` never panics, and nor does `dithered` with a threshold from 0 to 1. Zero stays zero,
  full stays full, and a premultiplied channel that equals its alpha still does.
- `converted` gives a `u8` or a `u16` that's within 0.500001 of a step of the exact value. That it
  gives the nearest `F32` or `F64` is only tested.
- `dithered` gives bytes that are less than a step from their exact values, at any threshold, and
  the same alpha as `converted`. Which way the threshold sends a channel is only tested.
- Bytes that are converted to any of the four and back are unchanged, with no threshold or any.

To rely on there being no panic, write `claim never panics` on your own function that calls the
package. test/importer.sh checks that this is proved for each supplied type. That leaves out
flattening a stack, which is only tested not to panic. With a channel type of your own, the prover
may not manage it. But a claim that doesn't depend on the package's answers needs none of the
package's claims, whatever the type, and test/own_claims.sh releases programs that have those.

A program that says `must not panic` can't use `converted`, `dithered`, `flatten`,
`flatten_straight` or soft light, even in bytes.

## What's only tested, or checked at run time
- That an integer's halves go up is tested. The proofs allow either way.
- The proofs take the blend modes' formulas multiplied through by both alphas. The standard's own
  form, for straight colour, is in the models that tests compare with.
- How near floats are to the true answer is tested against exact fractions, for floats of every
  size. That's the only check of their blend modes' colours, besides a plain model in `F64`.
  - An `F32` channel is off by 6e-8 of itself at most, and an `F64` by 1e-15. Underflow can add
    7.1e-46 and 1e-307. A float whose zero isn't 0 adds its own rounding, which is given below.
  - Difference and colour burn subtract, which can add 1e-15 times both alphas. So those two can
    lose a channel that's far fainter than its alpha.
  - A channel that should be white or black is exactly that, which matters because colour burn
    spares only exact white, and colour dodge only exact black. That leaves out underflow, and a
    result that only just clips in those two modes or in `plus`.
  - If up to 64 layers are combined by `over`, in any grouping, each `over` adds at most 1.2e-7 of
    the answer's alpha for `F32`, and 1e-15 for `F64`.
- Everything else about stacks is tested, for supplied and users' channels.
  - Their answers are compared with exact fractions, in every mode and operator, and with a model in
    `F64` for 10,000 layers. test/sizes.stet flattens the largest in a built program.
  - Layers of zero strength and transparent ones change nothing, clipped ones never change the
    alpha, white and black stay so, and nothing panics. That's for floats of every size too.
  - An opacity's or a mask's range is checked whenever a layer is made or changed. test/misuse.sh
    checks that a setting which a layer can't have doesn't compile.
- The rest of `converted` and `dithered` is tested against exact fractions, for supplied and users'
  channels. That's which way halves go, how near a float is, and the rule for dither. A threshold's
  range is checked on every call. test/saving.stet dithers 16 million pixels in a built program.
- The compiler keeps straight and premultiplied colours apart. test/misuse.sh checks that it refuses
  to mix them in a call, a list, a comparison or a record. Nothing can tell if you copy channels
  from one to the other by hand.
- The exact alphas are tested in every mode, for the supplied types and five such as a user would
  write. So is that white on white is exactly that alpha, in the modes that leave it white.
- test/refusals.sh checks that a channel doesn't compile if it's above the limit of `Int` or `F64`,
  if its full widens to less than 1, or if it breaks the rule for channel types in one of many ways.
  test/any_channel.sh checks that each of 90 integer types is either refused or right.
- test/any_float.sh checks that 378 float types, with many zeros and fulls, are accepted, and that
  98 of them are right. Stacks of such floats are compared with exact fractions too.
- Nothing is proved of your own channel type. The tests have ones with from 1 to 2^32 - 1 steps, a
  zero that isn't 0, and arithmetic of their own, and floats whose full isn't 1. Each colour's range
  is checked as it's made, so a faulty type can panic or give a wrong colour, but never an
  invalid one.
- The range of the opacity that's given to `faded` is checked on every call.
- test/readme.sh checks that each program on this page prints what its comments say.

## The fine print

### Rounding in one call
A formula is worked out in a wider type, and rounded to a channel once, at the end. Integers go to
the nearest step, and halves go up. Soft light also rounds on the way, so it can be a further
1.5 / full of a step off, which is 0.006 for `u8`.

Source-over layers can be combined in any grouping, but each `over` rounds. In `u8`, 48 black layers
of alpha 1 over a grey of 127 give 127 one at a time, and 103 as a group. The exact answer is 105,
which `flatten` gives.

### Exact alphas
These alphas never move by so much as a float's last digit, in any mode or channel type, and a white
channel comes out as exactly its alpha.
- `source_over`, `destination_over` and `plus` give an opaque result if either colour is opaque.
- `source_atop` and `destination` keep the backdrop's alpha, and so does `destination_in` with an
  opaque source.
- `destination_atop` and `source` keep the source's alpha, and so does `source_in` with an opaque
  backdrop.
- Fading by full changes no channel.

In a stack, they're exact for a layer at full strength, and the backdrop's are at any strength.

### Rounding in a stack
The answer is rounded to the channel type once. Until then, the work has about 32 digits, which
takes several times as long as laying each layer by hand. With integer channels of up to 24 bits,
and up to 10,000 normal, multiply or screen layers, a premultiplied answer is within 0.501 of a step
of exact. A straight answer whose alpha rounds to zero is transparent black.

**Some modes can magnify an error** in what's beneath them, and that multiplies from layer to layer.
- `colour_dodge` divides it by 1 minus the source, and `colour_burn` by the source. So one layer can
  multiply it by the number of steps in a channel, or by more in a float.
- Under a white dodge or a black burn, any error can become the whole range. So with integer
  channels, a dodge takes what's within a thousandth of a step of black for black, and a burn does
  the same for white. Floats aren't spared, unless your own looks like an integer, as set out below.
- So what should be exactly white or black is still that until an error has been magnified about
  1e20 times in 24 bits, or 1e25 times in bytes. That's two of the strongest dodges or burns in a
  row, or ten in bytes, on a value that's between steps. Past that, it can miss the thousandth of a
  step. With a `widen` that rounds, as dividing by 255 does, the error starts 1e15 times larger.
- `overlay` and `hard_light` can double it, and `soft_light` can multiply it by four.
- `difference` and `exclusion` don't enlarge it, but add that of a source that's a group, as `plus`
  does. A difference can be small beside its error.

**A float grey and its complement may just miss clipping,** so a later burn or dodge can give the
opposite extreme to bytes. Take grey 4, then grey 251 in colour dodge, and then black in colour
burn. That gives white in bytes, but black if the greys are converted to `F64` first.

### Rounding in `converted` and `dithered`
In `converted`, halves go as the new type rounds them. Between zero and full, your own float, or an
integer of over 32 bits, is as accurate as an `F64`.

`dithered` follows these rules.
- Red, green and blue each lie some fraction of the way from one byte to the next. Each goes up if
  that's at least the threshold, and otherwise down.
- A value within a thousandth of a step of a byte is that byte, so flat areas stay flat.
- Alpha goes to the nearest byte, since dithering it would make edges ragged.
- A premultiplied channel never goes up past its alpha. One that equals its alpha still does, so
  that a translucent white stays white for a later colour burn.

With or without dither, a value that misses a half or the threshold by under a millionth of a step
may go either way.

### The rule for channel types
**`widen` is how far a channel is above zero, times a fixed number, and `times` is the plain
product. Neither rounds by more than a `*` or `/` or two in `F64` would.** The one exception is that
`times` may round as `F32` does, for an integer channel of up to 65,536 steps.

So an integer can widen to its count of steps, which is best, or divide that in `F64`. It can't
divide in `F32`, round to a whole number, follow a curve, or use fixed-point arithmetic. A
fixed-point channel works if it widens to its raw count in `Int`. A float needs 64-bit arithmetic.

A channel that's above the limit of its arithmetic doesn't compile, and nor does one whose full
widens to less than 1, in any arithmetic. Some `F64` channels whose ends are both within about
1e-306 of 0 are refused too. The compiler also stops if your code panics at a value that it tries,
as it does if `Wide` can't hold the products, which go up to four times the square of full.

**The compiler can't check these,** so read your type for them:
- That the rule holds at the values in between, and at any that `nearest` never gives. So it misses
  a `widen` that drops low bits if `nearest` leaves those zero too, and a curve in an `F64` channel.
- Whether a type is a float or an integer, beyond what its steps show. So it accepts a float whose
  `widen` and `nearest` both round in `F32`, if the steps that are left could be another float's,
  and `F32` arithmetic for a float with up to 65,536 even steps. It also accepts an integer whose
  uneven steps could be a float's, as when only the last is twice as wide.
- Anything about `widen`'s steps, if `nearest` takes 0 to below zero. Rounding black then panics.
- That `nearest` always gives the nearest channel, and that your arithmetic's other members do what
  channel.stet says, without overflowing or underflowing on the way.

For other arithmetic, make a distinct number that is `Arithmetic`, as tests/helpers/channels.tests
does. If that has a limit, give it an `objection_as_full`. Give it a `quotient_to_round` too, or
else `flatten` and `converted` are slow, since they have to search for each channel of an answer.

### Rounding in your own type
A type that meets the rule is as accurate as this page says, apart from its own rounding:
- Arithmetic in floats can put an integer's answer a further 1e-15 of full off, or 5e-7 with `F32`,
  which is 0.03 of a 16-bit step. So a half may go either way.
- A `widen` that rounds moves a channel by up to 2.3e-16 of itself, and answers are worked out from
  that. So is a stack of an integer of over 53 bits. Dodge and burn magnify this, as they do any
  error. For an integer, one of them can be a further steps² × 5e-16 steps off, which is 0.000002
  in 16 bits and 0.14 in 24, but **thousands in 32 bits, so have such a type widen to its count.**

If the channel is itself an `F64`, and its full isn't a power of two, fading and compositing can
change a last digit that would otherwise be exact, though never one of the exact alphas above. So
round a channel when you save it as a byte, and don't truncate.

An integer channel that uses `Int` and `rounded_quotient` rounds as the supplied ones do, whether
its full is odd or even. With another rule for halves, or with arithmetic that keeps the default
`times_fraction_before_rounding`, colour dodge and colour burn can be a further 1 / full of a step
off.

### A float whose zero isn't 0
- **It can't hold a faint colour as finely as the supplied floats do.** An answer is rounded by up
  to 6e-8 of the number that's stored, or 1.2e-16 in an `F64`, however near that is to the zero. So
  `Signed` has nothing between black and 3e-8 of white, and an alpha under half of that becomes
  transparent. Premultiplying loses precision at low alpha, as it does in an integer.
- Subtracting the zero can round, so the error above for a `widen` that rounds applies. From -100
  to 0, for instance, -1e-20 widens to the same as full.
- A stack keeps fainter values until its end. But if a dodge, a burn, a difference or a `plus`
  cancels to within a thousandth of the widest step of white or black, or within the rounding of
  `widen`, it may give exactly that.
- If its steps are all the same size, as an `F32`'s are from 1 to 2, it can't be told from an
  integer, and a stack's burn and dodge may spare it as one. They also spare a float that's as
  coarse as a 16-bit one. An integer of 48 bits or more that doesn't widen to its count looks like
  an `F64`, and isn't spared.

## The demo and the benchmark
The demo draws a chart of every mode and operator. bench/main.stet, built the same way, times each
mode, a stack of 30 layers, and converting to bytes.

    stet build demo/main.stet -o tmp/demo && tmp/demo > tmp/chart.ppm
