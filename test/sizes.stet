// Flattens the largest stacks that are promised, in optimized code and in parallel, as a painting
// program would. A parallel loop has far less stack than a test does.
import composite { Clipped, Layer, Premultiplied, flatten }
import cores

fn grey(level: u16, alpha: u16 = 65_535) -> Premultiplied<u16> {
  Premultiplied { red: level, green: level, blue: level, alpha }
}

// Opaque white, inside 1,000 groups that each have an opacity of 65,500.
fn nested(wrap: fn(List<Layer<u16>>) -> Layer<u16>) -> List<Layer<u16>> {
  var layers: List<Layer<u16>> = [Layer(:premultiplied(grey(65_535)))]
  for _ in 0..1_000 { layers = [wrap(layers)] }
  layers
}

fn main() {
  (veil, clear) = (Layer(:premultiplied(grey(0, 1))), grey(0, 0))
  isolated = nested(inner => Layer(:isolated(inner), opacity: 65_500))
  passing = nested(inner => Layer.pass_through(inner, opacity: 65_500))
  clipping = nested(inner => {
    Layer(:premultiplied(grey(0)), clipped: [Clipped(:isolated(inner), opacity: 65_500)])
  })

  cases = [
    (List.filled(10_000, veil), grey(65_535), grey(56_261)),
    (isolated, clear, grey(38_412, 38_412)),
    (passing, clear, grey(38_412, 38_412)),
    (clipping, clear, grey(38_412)),
  ]

  answers = cores.map(cases, ((layers, backdrop, _)) => flatten(layers, backdrop))
  for i, (_, _, wanted) in cases {
    if answers[i] != wanted {
      panic("case {i} gave {answers[i]}, and should give {wanted}")
    }
  }
}
