import ./tests/helpers/channels { Bits, ElevenBit, Steps, Unit, UpTo }
import ./tests/helpers/offsets { OneTo }

// The columns of the table in findings.stet.
fn answers<C: Channel>() -> List<Text> {
  found = [
    ("even", Trials<C>.run().even_step() is not none),
    ("inexact", C.findings.inexact_step is not none),
    ("offset", C.findings.offset_noise is not none),
    ("spared", is_spared_as_integer<C>()),
  ]

  found.filter_map(((name, is_so)) => if is_so { name } else { none })
}

test "an integer is even and spared, and a float from 0 is neither" {
  expect answers<u8>() == ["even", "spared"] and answers<u16>() == ["even", "spared"]
  expect answers<Steps<100>>() == ["even", "spared"]
  expect answers<Unit<100>>() == ["even", "inexact", "spared"]
  expect answers<F32>() == [] and answers<F64>() == [] and answers<UpTo<100>>() == []
}

test "the odd types are found to be as the table says" {
  expect answers<OneTo<2>>() == ["even", "inexact", "spared"]
  expect answers<OneTo<3>>() == ["offset"]
  expect answers<ElevenBit>() == ["spared"]
  expect answers<Bits<44, 1>>() == ["even", "inexact", "spared"]
  expect answers<Bits<50, 1>>() == ["even", "inexact", "offset"]
  expect answers<Bits<50, 50>>() == ["even", "spared"]
}
