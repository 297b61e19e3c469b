# Notes

## Open questions
- Should a channel that uses `F64`, and whose full widens to less than 1, be refused too? README.md
  only promises from 1 up. It still compiles, since a full such as 0.5 works, but the smaller the
  full, the more colours underflow, and near 1e-154 all do.

## Rules that must always hold
1. Laying a fully transparent colour over another changes nothing, in any blend mode. Only the
   operators that are meant to erase do so.
2. No channel is ever out of range or NaN, and a premultiplied channel never exceeds its alpha.
3. Flattening source-over layers in groups gives the same picture, up to rounding. For n integer
   layers, that's within n - 1 steps of exact, which is all that SPEC.md's "up to rounding" asks.
4. A straight colour is never taken for a premultiplied one, or the other way round.
5. Each operator and mode gives the colour that its standard formula does, up to rounding, and
   fading multiplies every channel by the opacity. A faint float is as precise as a bright one,
   short of underflow and of the modes that subtract.
6. Converting loses only what it must: nothing when opaque, some precision at low alpha, and all
   colour at zero.
7. No valid colour is refused, or makes the package crash.
8. Rounding never turns white or black into a grey, which a later colour burn or dodge would take to
   the other extreme. The exceptions are underflow, and a float that only just clips.
9. Whether a channel type works never depends on the colours or the mode that it meets. One that's
   too wide for `Int` or `F64` doesn't compile, and so has no valid colours.
10. Laying anything over an opaque picture leaves it exactly opaque, and tinting atop a picture
    leaves its alpha exactly as it was. README.md lists all the alphas that are exact.

## Other rules
- A mode that's paired with a masking operator erases where the source is transparent.
- With any operator, a mode replaces the source's colour only where the two overlap.
- Colour burn and difference may lose a float channel that's under 1e-15 of its alpha.
- With a user's own rule for halves or own arithmetic, colour dodge and colour burn may be a further
  1 / full of a step off.
- Apart from the exact alphas, white and black, and converting, a float's last digit is rounding.
- `plus` saturates at full, in alpha and in colour. Floats have no range above 1, so there's no HDR.
- A premultiplied colour with zero alpha is all zeros, so "additive" colours are refused.
- In colour dodge a black backdrop stays black, and in colour burn a white one stays white, whatever
  the source is.
- A mode has no effect with an operator that doesn't show the source where the two overlap.
- Modes that mix the channels together (hue, saturation, colour and luminosity) are left out, since
  they assume a colour space.
