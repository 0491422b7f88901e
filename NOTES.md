# Notes

## Open questions about the spec
None.

## Rules that must always hold
1. No two signals in a frame share a bit, unless they belong to different pages, and every signal lies wholly inside its frame. A page's signals include the shared ones. A file that breaks either rule is rejected.
2. Any raw value that fits a signal's width comes back from the packed frame, in both byte orders.
3. Packing a signal leaves every other bit of the frame unchanged.
4. A half-float signal carries exactly the bit pattern of the value rounded to half precision.
5. A scaled signal is rejected if its raw range can't reach both ends of its physical range, judged exactly, with fractions as with decimals.
6. A value that a signal can't carry is refused. It's never wrapped or saturated, and the frame stays as it was.
7. Every problem in a file is reported at once, and only once, each with its line.
8. Two ways of writing the same number give the same problems, the same bytes and the same values.
9. An accepted signal whose `min` is below its `max` can carry at least two different values, whether it's scaled or a half.
10. Any bytes hold at most one page, and the bytes that a page packs hold that page.
11. A page's own signal never gives or takes a physical value unless the selector chooses its page, and a refusal changes nothing.
12. A NaN that a signal has packed unpacks as NaN, and a number is never packed as the pattern that means no reading.

## Other rules

### Text, names and numbers
- A line ends at LF, CR LF or CR, and nothing else ends a comment, not even U+2028. A comment may have invisible characters and bytes that aren't UTF-8. A byte order mark may begin the file, but not a later line.
- A name is any printable UTF-8 word without `=` or `#`. It can't have a character that Unicode calls default-ignorable or white space, even a joiner in a Persian word or an emoji's variation selector. Names are compared exactly as they're written, so case matters, and two that only look alike are different names, such as `é` as one character and as two.
- Frames can't share a name or an id, and nor can one frame's or one page's signals share a name. A frame may be empty, and its size is only limited by what Stet can count (2^56).
- `id`, `size`, `start`, `length`, `absent` and the values in `when` are decimal, or hex after `0x`. The other numbers are decimals with an optional exponent, or `A/B` of two such decimals with B above 0. Each decimal and each quotient must be 0 or have its nearest float in a 64-bit float's normal range. Rules judge the number and not how it's written, so `scale=6/2` is whole.
- The summary's table shows a decimal as its float is printed, so `1e-3` is 0.001, unless that would be a different number. Then it's shown as it was written, as every fraction is, even `0/5`. A message or a line under the table gives a number exactly, as a decimal if one will do and otherwise as a fraction in lowest terms.

### Scaled signals and halves
- The fields that SPEC.md says "cannot round-trip" are those whose scale, range, length or `absent` pattern README.md rules out, and those whose range floats can't follow. Floats can follow a range if its larger end plus the offset, both without their signs, comes to at most 2^48 steps and under half the largest float, or to at most 2^53 when the scale and the offset are whole. So `scale=0.5 max=1e15` is rejected, and a 64-bit counter has to declare a narrower range than its width allows.
- A value that falls midway between two steps, as floats compute it, goes to the even raw value. Near the limits above, floats can take a value that's only close to midway for that: with `scale=3`, 6755399441055748 packs as …750 and not …747.
- A step that's outside the range by less than floats can show unpacks as the next float past that end, such as 360.00000000000006 for `max=360`.
- A half's range is judged by its ends as 64-bit floats, both against 65504 and for whether they round to the same half, where 0 and -0 are the same. Whether `min` is below `max` is judged exactly. `unsigned` only rules out a negative `min`, so such a half still packs -0 with its sign bit set.

### Pages
- A frame's selector is its first signal that says `selector`, however faulty that line is, and pages' values are judged against its `min` and `max` exactly. If it's inside a page, that's a problem, and it only counts for the pages below it.
- A selector may have `absent`. Its pattern is outside its range, so bytes that hold it hold no page.
- A call with several faults gives the first that applies of: a frame with pages being packed whole, the wrong size of bytes, the wrong count of values, a value outside its signal's range (even the selector's), and the wrong page. A page's own signal, by itself, checks the page before the range. A refusal for the wrong page gives the step that the selector's value was rounded to, or for NaN its pattern.

### Problems
- A line above the first frame is told that before anything else. Then come the faults in a line's words, and then the rules that it breaks, which for a signal are in the order of its name, its encoding, its place and its being a selector. A problem that a line repeats keeps its first place.
- Some problems hide others, which wait for the next run. These are all the cases:
  - A check is skipped if it needs a setting that couldn't be read. `min` and `max` count as one setting here, and so do `scale` and `offset`. So an unreadable `max` hides an unsigned half's negative `min`, and an unreadable `offset` hides that a selector's scale isn't 1.
  - `min` above `max` hides the other checks of the range. `half` with a `scale` or an `offset` hides the checks of a half and of a scaling. A `when` with any bad item is one bad value, and none of its values count.
  - A scaling gets only the first that applies of: out of reach, no step in range, too many steps, an `absent` pattern in range, only one step in range. An `absent` pattern that's badly written or too wide hides none of these.
  - A half whose range passes 65504 isn't also told that it's too narrow. A half with `absent` gets one problem for that, whatever the pattern is.
  - The signals and pages above the first frame are checked against each other, but such a page isn't also told that it has no selector.
  - A line with an unknown keyword and a `size=` is taken for a misspelled frame, so the signals below it aren't checked against the frame before. With a `when=` and no `size=`, it begins a page, whose name and values aren't checked. Any other is passed over, even if it says `selector`.
- An overlap is reported on the later signal's line, once for each signal that was first to take one of its bits.
- A selector that's signed, a half, or has another scale or offset gets one problem for all of that, besides any for where it stands or for its scaling.
- A page gets one problem for all its values outside the selector's range, and one for all that it repeats, with the least such value and the first line that has it. A faulty page still takes its name and its values.
- Where a message quotes the file, it shows an invisible or a control character as an escape, such as `\u{200b}`.

### The summary
- Under a table, the lines about ends come before those about patterns, each in the signals' order, with `min` before `max`. Ends are judged exactly, so if a half's `min` equals its `max` and no half does, both get a line. Either zero is given as 0. A shared signal's lines are repeated under each page.
- A blank line comes before the `no page` line and before each page. Their values are in decimal, and two neighbors are already a range, as in `8..9`.
