# Reviews

Bugs 1 to 4 below are closed, and so is the percentage that widens to the nearest byte. The owner
has kept the first review's four known gaps.

## 2027-01-06, of commit 9dd82b9

**No bug was found with `u8`, `u16`, `F32` or `F64`.** There are two with users' own types.

### What was tried
A built program that imports the package was compared with exact fractions in Python. It had the
four supplied channels and 21 such as a user would write: from 1 to 32 bits, signed, with a zero
that isn't 0, with a `widen` that rounds, and with arithmetic in `i128`, `F32`, `F64`, Decimal and
fixed point.
- 375,000 blends, over every mode and operator, and 90,000 each of `premultiplied`, `straight` and
  `faded`.
- 375,000 conversions, over every pair of types, and as many dithers, with thresholds of 0, 1 and
  exactly a channel's fraction. Thresholds of -0.1, 1.5 and NaN panic.
- 220,000 random stacks with groups, masks and clipping, many of them from a few values that cancel
  exactly. Subnormal floats and -0 caused no panic.
- 200,000 layers take 0.1 s, and groups nested 1,000 deep work.
- README.md's four programs print what it says. Importers with users' channels were proved too.

### Bugs

**1. With fixed-point arithmetic, `blend` can be thousands of steps off, with no warning.**
This type is 16.16 fixed point. Its `times` rounds to the nearest, as `Arithmetic` says that it may.

```stet
type Fixed = distinct Int  // 65,536 stands for 1.

Fixed is Arithmetic {
  fn times(self, other: Fixed) -> Fixed { @times_fraction(other, 65_536) }
  fn times_fraction(self, part: Fixed, whole: Fixed) -> Fixed {
    Fixed((Int(self) * Int(part) + Int(whole) / 2) / Int(whole))
  }

  fn geometric_mean(self, other: Fixed) -> Fixed { Fixed(Int((F64(self) * F64(other)).sqrt())) }
}

Fixed is Channel {
  Wide = Fixed
  zero = 0
  full = 65_536
  fn widen(self) -> Fixed { self }
  fn nearest(n: Fixed, d: Fixed) -> Fixed { n.times_fraction(65_536, d) }
}
```

| Premultiplied grey source | Mode | Backdrop | Exact | `blend` gave |
|-|-|-|-|-|
| 32,668, of alpha 32,768 | `colour_dodge` | opaque grey 101 | 16,598.34 | 16,763 |
| 32,767, of alpha 32,768 | `colour_dodge` | opaque grey 1 | 16,384.5 | 32,769 |
| 0, of alpha 32,768 | `screen` | grey 1, of alpha 1 | 1 | 2 |

The right answer is the nearest step. README.md and NOTES.md allow a user's own arithmetic only a
further 1 / full of a step, in dodge and burn, and give no limit that this type breaks. `flatten`
gives 16,598 and 16,385 for the first two. If such arithmetic isn't meant to work, nothing says so.

**2. A program that blends a user's float can't be released with an unrelated claim of its own.**

```stet
import local/composite { Channel, Premultiplied }

type Percent = distinct F64

Percent is Channel {
  Wide = F64
  zero = 0.0
  full = 100.0
  fn widen(self) -> F64 { F64(self) / 100.0 }
  fn nearest(n: F64, d: F64) -> Percent { Percent(n / d * 100.0) }
}

fn paint(colour: Premultiplied<Percent>, strokes: u8) -> Int {
  claim result == Int(strokes) + 1

  Console.print("{colour.blend(colour, :multiply)}")
  Int(strokes) + 1
}

fn main() { _ = paint(Premultiplied<Percent>.transparent(), 0) }
```

This should be released, since the channel is allowed and the claim doesn't depend on any colour.
test/importer.sh asks the same of converting. But `stet release` ends with "FAILED: the claim at
deps/local.composite/modes.stet:23 isn't proved". Without the claim, it's released. If a channel's
`Wide` is the user's own `distinct F32` or `distinct F64`, `stet prove` fails for `over` too, at
operators.stet:27. No answer is wrong.

### Known gaps, for the owner to decide
README.md or NOTES.md names each of these. Each was tried, and a user could notice it.
- **A translucent premultiplied white isn't dithered,** which is NOTES.md's open question. In 16
  bits, (25,854, 25,853, 0, 25,854) at a threshold of 0.9 is (101, 100, 0, 101), where the ticket's
  rule gives a red of 100. And (25,802, 25,801, 0, 25,803) at 0.1 is (100, 100, 0, 100), since no
  channel passes its alpha. Both are under a step off, and seem the safer choice.
- **Working in floats can turn white into black.** Take grey g, then grey 255 - g in colour dodge,
  then black in colour burn. In bytes, `flatten` gives white for every g from 1 to 254. With the
  same greys in `F64`, it gives black for 88 of them, such as 4, whose floats fall just short of
  clipping. In bug 2's `Percent`, with 100 - g, it's black for 32 of 99, though those do add up to
  exactly 100.
- **Sparing a thousandth of a step can turn white into black.** In bytes, take grey 1, greys 1 and
  50 in multiply, and white in colour dodge. The formulas give white, and `flatten` gives black.
  With 70 for 50, it gives white.
- **A float within 1e-20 of white counts as white.** In `F64`, take black, 70 layers of
  half-transparent white, and black in colour burn. The formulas give black, and `flatten` gives
  white. With 60 layers, it gives black.

## 2027-01-06, a second review, of commit 72f3821

**Again, no wrong answer was found with `u8`, `u16`, `F32` or `F64`.** There are two more bugs with
users' own types, both of which have a `widen` that rounds. The two above are still open.

### What was tried
These are places where the first review didn't look. All were tried in programs that import the
package.
- Every `F32` from 0 to 1 was converted to bytes, 16 bits and `F64`, and dithered at one of 65
  thresholds. Every `u16` was dithered at each multiple of 1/257, which covers every tie.
- 300,000 random blends and as many stacks, in each of nine types: the supplied ones, a full of
  2^24, a `u64`, a float from -1 to 1, a byte that widens to its square, and a channel whose `u32`
  arithmetic only just holds it. `blend` agreed with a stack of one layer, up to rounding. No answer
  changed when the stack was put in a group, or a transparent layer was added.
- The first 30,000 of each gave the same bits in an optimized build, `stet run` and JavaScript.
- Groups nested 1,000 deep were built, copied, changed and compared in parallel loops. They were
  copied and flattened in tasks and in JavaScript too. A browser and Wasm weren't tried.
- Making a colour, a mask or an opacity invalid through `edit`, a pattern or a loop panics.
- 10,000 layers and 10,000 clipped ones take 42 ms at most, in any mode.
- Importers prove `claim never panics` for blending and converting with users' 10 and 24-bit
  channels. `stet prove deps` passes in an importer.

### Bugs

**3. In a 16-bit channel with `F32` arithmetic, `flatten` turns exact white into black.**

```stet
type Single = distinct F32
type Word = distinct u16

Single is Arithmetic {
  fn times(self, other: Single) -> Single { self * F32(other) }
  fn times_fraction(self, part: Single, whole: Single) -> Single { self * (part / whole) }
  fn geometric_mean(self, other: Single) -> Single { Single(F32(@times(other)).sqrt()) }
}

Word is Channel {
  Wide = Single
  zero = 0
  full = 65_535
  fn widen(self) -> Single { Single(F32(u16(self)) / 65_535.0) }
  fn nearest(n: Single, d: Single) -> Word { Word(u16((F64(n) / F64(d) * 65_535.0).round())) }
}
```

On an opaque grey of 40,000, flatten a grey of 25,535 in colour dodge, and then black in colour
burn. The right answer is white: the greys add up to full, so the dodge is exactly white, and by
NOTES.md's rule 15 it's still that for the burn. Two calls of `blend` do give white, and so does
flattening the dodge alone. But `flatten` of both layers gives **black**.

That happens for 20,453 of the 65,534 greys g, dodged by 65,535 - g. A burn and then a white dodge
turn exact black into white for 20,451. README.md's limit on magnifying doesn't cover this. It
allows at least 1e5 times for a `widen` that rounds, and the dodge above magnifies by 1.64.

The same channel breaks rule 17. Converting its 65,407 to a 32-bit channel should give
4,286,578,559, and gives 4,286,578,431, which is 128 steps off. NOTES.md only lets such a `widen`
tip a value that's on a half or a threshold.

**4. In a wide channel that's scaled down to suit `Int`, the exact alphas move.**
channel.stet lets `widen` use "any unit that makes `full` from 1 to 2^24 in Int", and this compiles.

```stet
type Deep = distinct u32

Deep is Channel {
  Wide = Int
  zero = 0
  full = 1 << 31
  fn widen(self) -> Int { rounded_quotient(Int(self), 128) }
  fn nearest(n: Int, d: Int) -> Deep { Deep(rounded_quotient(n * 128, d)) }
}
```

Here `scan` is a premultiplied black, and `tint` is a grey of 2^29 with an alpha of 2^30.

| Call | `scan`'s alpha | Right answer | It gave |
|-|-|-|-|
| `tint.blend(scan, :multiply, :source_atop)` | 1,000,001 | the same alpha | 1,000,064 |
| `tint.composite(scan, :source_atop)` | 63 | the same alpha | 0 |
| `scan.faded(Deep.full)` | 1,000 | the same alpha | 1,024 |
| `scan.straight()`, `flatten_straight([], scan)` | 63 | black | white |

README.md says that these alphas never move "in any mode or channel type", and rule 10 says so of
tinting. `flatten` does keep them, and so do these calls if the same rounded `widen` gives an `F64`.
A black has no colour to lose, so by rules 6 and 8 it stays black. If a `widen` has to tell every
step apart, nothing says so, and the type isn't refused.

### Smaller things, for the owner to decide
- **A percentage that widens to the nearest byte can turn black into white.** Take a channel from 0
  to 100, whose `widen` is `rounded_quotient(Int(self) * 255, 100)`. Grey 50, then grey 50 in colour
  burn and white in colour dodge, should be black, and `flatten` gives white. So do 10, 30, 70 and
  90, each burnt by its complement. That suits the widened values, but README.md doesn't warn of it.
- **A program that says `must not panic` can't use soft light or `converted`,** even from `u8` to
  `u16`, nor `dithered` or `flatten`. `stet release` names a guard at channel.stet:115 or 122.
  `over` and multiply are released. README.md only promises `claim never panics`, which works.
- **`Layer(:premultiplied(colour), opacity: 200)` doesn't compile** for a colour in bytes, and the
  error says that `Int` isn't a `Channel`. README.md only asks for `Layer<u8>(…)` if nothing else
  gives the channel type, and here the colour does.
- **`converted` is 19 to 37 times slower without a `quotient_to_round`.** 16 million pixels took 6 s
  and 12 s to two types with their own arithmetic, and 0.3 s to `F64`. README.md only warns of that
  for `flatten`.
