# Notes

## Open questions
None.

## Rules that must always hold
The rules for colours hold for stacks too.

1. Laying a fully transparent colour over another changes nothing, in any blend mode. Only the
   operators that are meant to erase do so. Where a layer's opacity or mask is zero, a stack's
   answer is exactly what it would be without that layer, whatever its mode, operator or contents.
2. No channel is ever out of range or NaN, and a premultiplied channel never exceeds its alpha.
3. Flattening source-over layers in groups gives the same picture, up to rounding. For n integer
   layers, that means within n - 1 steps of exact.
4. A straight colour is never taken for a premultiplied one, or the other way round.
5. Each operator and mode gives the colour that its standard formula does, up to rounding, and
   fading multiplies every channel by the opacity. A faint float is as precise as a bright one,
   short of underflow and of the modes that subtract, if its zero is 0.
6. Converting between straight and premultiplied loses only what it must: nothing when opaque, some
   precision at low alpha, and all colour at zero.
7. No valid colour is refused, or makes the package crash, so whether a channel type works never
   depends on the colours or the mode that it meets. A type that meets README.md's rule and is
   within its limits is never refused, wherever its zero and its full lie, and gets every answer as
   accurately as README.md promises. One that's found to break the rule doesn't compile, and so has
   no valid colours. Where compiling can't tell, it's accepted.
8. Rounding never turns what the formulas make white or black into a grey, which a later colour burn
   or dodge would take to the other extreme. The exceptions are underflow, a float that only just
   clips, and an error that a stack magnifies past the limit that README.md gives.
9. Laying anything over an opaque picture leaves it exactly opaque. Tinting atop a picture leaves
   its alpha exactly as it was, and a clipped layer never changes a stack's alpha. README.md lists
   all the alphas that are exact.
10. A stack is rounded to its channel type once, at the end. Until then, the work is at least as
    accurate as 64-bit floats.
11. A setting that a layer can't have is never ignored.
12. Converting to another channel type takes zero to exactly zero, and full to exactly full. At any
    threshold, an integer of up to 32 bits comes out less than one step from its exact value, and
    bytes that are converted to any supplied type and back are unchanged.
13. Calling the package never stops a program from proving a claim that doesn't depend on the
    package's answers.

## Other rules
- Apart from the exact alphas, white and black, and converting, a float's last digit is rounding.
- `plus` saturates at full, in alpha and in colour. Floats have no range above 1, so there's no HDR.
- A premultiplied colour with zero alpha is all zeros, so "additive" colours are refused.
- In colour dodge a black backdrop stays black, and in colour burn a white one stays white, whatever
  the source is.
- Modes that mix the channels together (hue, saturation, colour and luminosity) are left out, since
  they assume a colour space.
- An empty isolated group is a transparent colour, so with a masking operator it erases.
- In a stack, a difference under 1e-20 of what was subtracted counts as zero, even in a float. So a
  level that's within 1e-20 of white is white.
- For a stack's burn and dodge, "a thousandth of a step" is of the straight colour. A channel counts
  as an integer if 1e-30 of its full rounds to zero, and its steps are even or one is over 1 / 4,000
  of full. But one with over 2.5e14 steps counts as a float, unless they widen to their count.
- In a stack, if an integer's steps widen to fractions, or are scaled past 2^53, a burn or a dodge
  clips if it would with a backdrop that's 4.5e-16 of full further on. So may a float whose zero
  isn't 0.
- Converting takes a channel's value from its `widen`. If that rounds, as dividing by 100 does, a
  step that should be exactly on a half or a threshold can just miss it, and go either way.
