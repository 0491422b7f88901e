# Notes

## Open questions about the spec
- **Which bit does a big-endian signal's start name?** The spec doesn't say. It's the most significant one, as in DBC files.
- **Must the ends of a range fall exactly on a step?** "Reach both ends" is read as "cover both ends", so they needn't. A value near such an end is packed as the nearest step *inside* the range, so that a command never goes past its declared limit.
- **Which fields "cannot round-trip"?** Besides those that can't reach their range: a scale of zero, a range with no step in it, a half that isn't 16 bits long or whose range passes 65504, and a range with more steps than a 64-bit float can tell apart. So a 64-bit counter has to declare a narrower range than its width allows, though the raw calls still carry all 64 bits.
- **What is an unsigned half?** Every signal says whether it's signed, so an unsigned half is an ordinary half whose range may not go below zero.

## Rules that must always hold
1. No two signals in a frame share a bit, and every signal lies wholly inside its frame. A file that breaks either rule is rejected.
2. Any raw value that fits a signal's width comes back from the packed frame, in both byte orders.
3. Packing a signal leaves every other bit of the frame unchanged.
4. A half-float signal carries exactly the bit pattern of the value rounded to half precision.
5. A scaled signal is rejected if its raw range can't reach both ends of its physical range.
6. A value that a signal can't carry is refused. It's never wrapped or saturated, and the frame stays as it was.
7. Every problem in a file is reported at once, each with its line.
