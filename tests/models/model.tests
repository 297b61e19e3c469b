// A plain version of the W3C's "Compositing and Blending Level 1", in floats from 0 to 1. It's
// written from that text, and calls none of the package's code.
import composite { Mode, Operator }

// The channels are premultiplied.
pub data Pixel { channels: [F64; 3], alpha: F64 }

// The standard's Fa and Fb.
pub fn fractions(operator: Operator, source_alpha: F64, backdrop_alpha: F64) -> (F64, F64) {
  match operator {
    :clear => (0.0, 0.0)
    :source => (1.0, 0.0)
    :destination => (0.0, 1.0)
    :source_over => (1.0, 1.0 - source_alpha)
    :destination_over => (1.0 - backdrop_alpha, 1.0)
    :source_in => (backdrop_alpha, 0.0)
    :destination_in => (0.0, source_alpha)
    :source_out => (1.0 - backdrop_alpha, 0.0)
    :destination_out => (0.0, 1.0 - source_alpha)
    :source_atop => (backdrop_alpha, 1.0 - source_alpha)
    :destination_atop => (1.0 - backdrop_alpha, source_alpha)
    :xor => (1.0 - backdrop_alpha, 1.0 - source_alpha)
    :plus => (1.0, 1.0)
  }
}

pub fn composited(source: Pixel, backdrop: Pixel, operator: Operator) -> Pixel {
  (fa, fb) = fractions(operator, source.alpha, backdrop.alpha)
  var channels = [0.0; 3]
  for i in 0..3 {
    channels[i] = min(source.channels[i] * fa + backdrop.channels[i] * fb, 1.0)
  }

  Pixel { channels, alpha: min(source.alpha * fa + backdrop.alpha * fb, 1.0) }
}

pub fn faded(colour: Pixel, opacity: F64) -> Pixel {
  var channels = colour.channels
  for edit channel in channels { channel *= opacity }
  Pixel { channels, alpha: colour.alpha * opacity }
}

// The standard's B(Cb, Cs), of straight channels.
fn mixed(mode: Mode, cb: F64, cs: F64) -> F64 {
  match mode {
    :normal => cs
    :multiply => cb * cs
    :screen => cb + cs - cb * cs
    :overlay => mixed(:hard_light, cs, cb)
    :darken => min(cb, cs)
    :lighten => max(cb, cs)
    :colour_dodge if cb == 0.0 => 0.0
    :colour_dodge if cs == 1.0 => 1.0
    :colour_dodge => min(1.0, cb / (1.0 - cs))
    :colour_burn if cb == 1.0 => 1.0
    :colour_burn if cs == 0.0 => 0.0
    :colour_burn => 1.0 - min(1.0, (1.0 - cb) / cs)
    :soft_light if cs <= 0.5 => cb - (1.0 - 2.0 * cs) * cb * (1.0 - cb)
    :soft_light => {
      d = if cb <= 0.25 { ((16.0 * cb - 12.0) * cb + 4.0) * cb } else { cb.sqrt() }
      cb + (2.0 * cs - 1.0) * (d - cb)
    }
    :hard_light => if cs <= 0.5 {
      mixed(:multiply, cb, 2.0 * cs)
    } else {
      mixed(:screen, cb, 2.0 * cs - 1.0)
    }
    :difference => (cb - cs).abs()
    :exclusion => cb + cs - 2.0 * cb * cs
  }
}

fn Pixel.straight(self, i: Int) -> F64 {
  if @alpha == 0.0 { 0.0 } else { @channels[i] / @alpha }
}

pub fn blended_over(source: Pixel, backdrop: Pixel, mode: Mode) -> Pixel {
  var channels = [0.0; 3]
  for i in 0..3 {
    (cs, cb) = (source.straight(i), backdrop.straight(i))
    channels[i] =
      source.alpha * ((1.0 - backdrop.alpha) * cs + backdrop.alpha * mixed(mode, cb, cs))
  }

  composited(Pixel { channels, alpha: source.alpha }, backdrop, :source_over)
}

// With other operators, the package follows Porter and Duff's picture of a pixel's regions, and not
// the W3C (see README.md). The blend replaces the source's colour in the overlap.
pub fn blended(source: Pixel, backdrop: Pixel, mode: Mode, operator: Operator) -> Pixel {
  (source_alone, _) = fractions(operator, 1.0, 0.0)
  (_, backdrop_alone) = fractions(operator, 0.0, 1.0)
  (source_in_overlap, backdrop_in_overlap) = fractions(operator, 1.0, 1.0)
  var channels = [0.0; 3]
  for i in 0..3 {
    (cs, cb) = (source.straight(i), backdrop.straight(i))
    overlap = source_in_overlap * mixed(mode, cb, cs) + backdrop_in_overlap * cb
    total = source.alpha * (1.0 - backdrop.alpha) * source_alone * cs
      + backdrop.alpha * (1.0 - source.alpha) * backdrop_alone * cb
      + source.alpha * backdrop.alpha * overlap
    channels[i] = min(total, 1.0)
  }

  Pixel { channels, alpha: composited(source, backdrop, operator).alpha }
}

// The largest difference in any channel.
pub fn distance(a: Pixel, b: Pixel) -> F64 {
  var largest = (a.alpha - b.alpha).abs()
  for i in 0..3 {
    largest = max(largest, (a.channels[i] - b.channels[i]).abs())
  }

  largest
}
