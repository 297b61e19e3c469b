// A plain version of the W3C's "Compositing and Blending Level 1", in floats from 0 to 1. It's
// written from that text, and calls none of the package's code.
import composite { Operator }

// The channels are premultiplied.
pub data Pixel { channels: [F64; 3], alpha: F64 }

// The standard's Fa and Fb.
fn fractions(operator: Operator, source_alpha: F64, backdrop_alpha: F64) -> (F64, F64) {
  match operator {
    :clear => (0.0, 0.0)
    :source => (1.0, 0.0)
    :destination => (0.0, 1.0)
    :source_over => (1.0, 1.0 - source_alpha)
    :destination_over => (1.0 - backdrop_alpha, 1.0)
    :source_in => (backdrop_alpha, 0.0)
    :destination_in => (0.0, source_alpha)
    :source_out => (1.0 - backdrop_alpha, 0.0)
    :destination_out => (0.0, 1.0 - source_alpha)
    :source_atop => (backdrop_alpha, 1.0 - source_alpha)
    :destination_atop => (1.0 - backdrop_alpha, source_alpha)
    :xor => (1.0 - backdrop_alpha, 1.0 - source_alpha)
    :plus => (1.0, 1.0)
  }
}

pub fn composited(source: Pixel, backdrop: Pixel, operator: Operator) -> Pixel {
  (fa, fb) = fractions(operator, source.alpha, backdrop.alpha)
  var channels = [0.0; 3]
  for i in 0..3 {
    channels[i] = min(source.channels[i] * fa + backdrop.channels[i] * fb, 1.0)
  }

  Pixel { channels, alpha: min(source.alpha * fa + backdrop.alpha * fb, 1.0) }
}

// The largest difference in any channel.
pub fn distance(a: Pixel, b: Pixel) -> F64 {
  var largest = (a.alpha - b.alpha).abs()
  for i in 0..3 {
    largest = max(largest, (a.channels[i] - b.channels[i]).abs())
  }

  largest
}
