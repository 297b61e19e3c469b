// The alphas that rounding mustn't move, even by a float's last digit.
import composite { Channel, Premultiplied }

// A user's float, whose full is n.
data UpTo<n> { value: F64 }
UpTo is Ordered

UpTo<n> is Channel {
  Wide = F64
  zero = UpTo<n> { value: 0.0 }
  full = UpTo<n> { value: F64(n) }
  fn widen(self) -> F64 { @value }
  fn nearest(numerator: F64, denominator: F64) -> UpTo<n> {
    UpTo<n> { value: numerator / denominator }
  }
}

fn rgba<C: Channel of F64>(red: F64, green: F64, blue: F64, alpha: F64) -> Premultiplied<C> {
  Premultiplied {
    red: C.nearest(red, 1.0),
    green: C.nearest(green, 1.0),
    blue: C.nearest(blue, 1.0),
    alpha: C.nearest(alpha, 1.0),
  }
}

fn white<C: Channel of F64>(alpha: F64) -> Premultiplied<C> { rgba<C>(alpha, alpha, alpha, alpha) }

test "a faded shadow leaves paper opaque, in a float channel whose full is 255" {
  shadow = rgba<UpTo<255>>(0.0, 0.0, 0.0, 50.0).faded(UpTo<255> { value: 100.0 })
  shaded = shadow.over(white<UpTo<255>>(255.0))
  expect shaded.alpha.value == 255.0
  expect (shaded.red.value - 235.392_156_862_745).abs() < 1e-12
}

test "a glaze leaves paper opaque, and white on white is white, in a channel whose full is 100" {
  paper = white<UpTo<100>>(100.0)
  expect white<UpTo<100>>(18.4).over(paper) == paper

  (red, grey) = (rgba<UpTo<100>>(18.4, 0.0, 0.0, 18.4), rgba<UpTo<100>>(50.0, 50.0, 50.0, 100.0))
  expect red.blend(grey, :multiply).alpha.value == 100.0
  expect red.blend(grey, :multiply, :source_atop).alpha.value == 100.0
}

test "tinting atop an F64 colour keeps its alpha" {
  tinted = rgba<F64>(0.3, 0.0, 0.0, 0.3).composite(rgba<F64>(0.0, 0.0, 0.8, 0.8), :source_atop)
  expect tinted.alpha == 0.8
  expect (tinted.red - 0.24).abs() < 1e-15 and (tinted.blue - 0.56).abs() < 1e-15
}

test "white atop white is exactly the white whose alpha is kept" {
  expect white<F64>(0.3).blend(white<F64>(0.8), :multiply, :source_atop) == white<F64>(0.8)
  expect white<F64>(0.8).composite(white<F64>(0.3), :destination_atop) == white<F64>(0.8)
}

test "fading by full changes nothing, in a channel whose full is 100" {
  expect white<UpTo<100>>(0.007).faded(UpTo<100>.full) == white<UpTo<100>>(0.007)
}
