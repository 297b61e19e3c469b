# Reviews

## 2027-01-06, of commit 9dd82b9

**No bug was found with `u8`, `u16`, `F32` or `F64`.** There are two with users' own types.

### What was tried
A built program that imports the package was compared with exact fractions in Python. It had the
four supplied channels and 21 such as a user would write: from 1 to 32 bits, signed, with a zero
that isn't 0, with a `widen` that rounds, and with arithmetic in `i128`, `F32`, `F64`, Decimal and
fixed point.
- 375,000 blends, over every mode and operator, and 90,000 each of `premultiplied`, `straight` and
  `faded`.
- 375,000 conversions, over every pair of types, and as many dithers, with thresholds of 0, 1 and
  exactly a channel's fraction. Thresholds of -0.1, 1.5 and NaN panic.
- 220,000 random stacks with groups, masks and clipping, many of them from a few values that cancel
  exactly. Subnormal floats and -0 caused no panic.
- 200,000 layers take 0.1 s, and groups nested 1,000 deep work.
- README.md's four programs print what it says. Importers with users' channels were proved too.

### Bugs

**1. With fixed-point arithmetic, `blend` can be thousands of steps off, with no warning.**
This type is 16.16 fixed point. Its `times` rounds to the nearest, as `Arithmetic` says that it may.

```stet
type Fixed = distinct Int  // 65,536 stands for 1.

Fixed is Arithmetic {
  fn times(self, other: Fixed) -> Fixed { @times_fraction(other, 65_536) }
  fn times_fraction(self, part: Fixed, whole: Fixed) -> Fixed {
    Fixed((Int(self) * Int(part) + Int(whole) / 2) / Int(whole))
  }

  fn geometric_mean(self, other: Fixed) -> Fixed { Fixed(Int((F64(self) * F64(other)).sqrt())) }
}

Fixed is Channel {
  Wide = Fixed
  zero = 0
  full = 65_536
  fn widen(self) -> Fixed { self }
  fn nearest(n: Fixed, d: Fixed) -> Fixed { n.times_fraction(65_536, d) }
}
```

| Premultiplied grey source | Mode | Backdrop | Exact | `blend` gave |
|-|-|-|-|-|
| 32,668, of alpha 32,768 | `colour_dodge` | opaque grey 101 | 16,598.34 | 16,763 |
| 32,767, of alpha 32,768 | `colour_dodge` | opaque grey 1 | 16,384.5 | 32,769 |
| 0, of alpha 32,768 | `screen` | grey 1, of alpha 1 | 1 | 2 |

The right answer is the nearest step. README.md and NOTES.md allow a user's own arithmetic only a
further 1 / full of a step, in dodge and burn, and give no limit that this type breaks. `flatten`
gives 16,598 and 16,385 for the first two. If such arithmetic isn't meant to work, nothing says so.

**2. A program that blends a user's float can't be released with an unrelated claim of its own.**

```stet
import local/composite { Channel, Premultiplied }

type Percent = distinct F64

Percent is Channel {
  Wide = F64
  zero = 0.0
  full = 100.0
  fn widen(self) -> F64 { F64(self) / 100.0 }
  fn nearest(n: F64, d: F64) -> Percent { Percent(n / d * 100.0) }
}

fn paint(colour: Premultiplied<Percent>, strokes: u8) -> Int {
  claim result == Int(strokes) + 1

  Console.print("{colour.blend(colour, :multiply)}")
  Int(strokes) + 1
}

fn main() { _ = paint(Premultiplied<Percent>.transparent(), 0) }
```

This should be released, since the channel is allowed and the claim doesn't depend on any colour.
test/importer.sh asks the same of converting. But `stet release` ends with "FAILED: the claim at
deps/local.composite/modes.stet:23 isn't proved". Without the claim, it's released. If a channel's
`Wide` is the user's own `distinct F32` or `distinct F64`, `stet prove` fails for `over` too, at
operators.stet:27. No answer is wrong.

### Known gaps, for the owner to decide
README.md or NOTES.md names each of these. Each was tried, and a user could notice it.
- **A translucent premultiplied white isn't dithered,** which is NOTES.md's open question. In 16
  bits, (25,854, 25,853, 0, 25,854) at a threshold of 0.9 is (101, 100, 0, 101), where the ticket's
  rule gives a red of 100. And (25,802, 25,801, 0, 25,803) at 0.1 is (100, 100, 0, 100), since no
  channel passes its alpha. Both are under a step off, and seem the safer choice.
- **Working in floats can turn white into black.** Take grey g, then grey 255 - g in colour dodge,
  then black in colour burn. In bytes, `flatten` gives white for every g from 1 to 254. With the
  same greys in `F64`, it gives black for 88 of them, such as 4, whose floats fall just short of
  clipping. In bug 2's `Percent`, with 100 - g, it's black for 32 of 99, though those do add up to
  exactly 100.
- **Sparing a thousandth of a step can turn white into black.** In bytes, take grey 1, greys 1 and
  50 in multiply, and white in colour dodge. The formulas give white, and `flatten` gives black.
  With 70 for 50, it gives white.
- **A float within 1e-20 of white counts as white.** In `F64`, take black, 70 layers of
  half-transparent white, and black in colour burn. The formulas give black, and `flatten` gives
  white. With 60 layers, it gives black.
