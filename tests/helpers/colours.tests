// Short ways to write a colour. The numbers are as `Drawn.at` takes them, and a colour is opaque
// if its alpha is left out.
import composite { Layer, Mode, Premultiplied, Straight, flatten }
import ./channels { Drawn }

pub fn straight<C: Drawn>(red: F64, green: F64, blue: F64, alpha: F64? = none) -> Straight<C> {
  Straight {
    red: C.at(red),
    green: C.at(green),
    blue: C.at(blue),
    alpha: C.at(alpha else C.ends.1),
  }
}

pub fn premultiplied<C: Drawn>(
  red: F64,
  green: F64,
  blue: F64,
  alpha: F64? = none,
) -> Premultiplied<C> {
  Premultiplied {
    red: C.at(red),
    green: C.at(green),
    blue: C.at(blue),
    alpha: C.at(alpha else C.ends.1),
  }
}

pub fn grey<C: Drawn>(level: F64, alpha: F64? = none) -> Premultiplied<C> {
  premultiplied<C>(level, level, level, alpha)
}

// Lays opaque greys on another, each in its mode.
pub fn stacked<C: Drawn>(backdrop: F64, greys: [(F64, Mode)]) -> Premultiplied<C> {
  layers = greys.map(((level, mode)) => Layer(:premultiplied(grey<C>(level)), mode: mode))
  flatten(layers, grey<C>(backdrop))
}
