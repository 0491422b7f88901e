# Notes

## Open questions about the spec
None.

## Rules that must always hold
1. No two signals in a frame share a bit, unless they belong to different pages, and every signal lies wholly inside its frame. A page's signals include the shared ones. A file that breaks either rule is rejected.
2. Any raw value that fits a signal's width comes back from the packed frame, in both byte orders.
3. Packing a signal leaves every other bit of the frame unchanged.
4. A half-float signal carries exactly the bit pattern of the value rounded to half precision.
5. A scaled signal is rejected if its raw range can't reach both ends of its physical range, judged exactly, with fractions as with decimals.
6. A value that a signal can't carry is refused. It's never wrapped or saturated, and the frame stays as it was.
7. Every problem in a file is reported at once, and only once, each with its line.
8. Two ways of writing the same number give the same problems, the same bytes and the same values.
9. An accepted signal whose `min` is below its `max` can carry at least two different values, whether it's scaled or a half.
10. Any bytes hold at most one page, and the bytes that a page packs hold that page.
11. A page's own signal never gives or takes a physical value unless the selector chooses its page, and a refusal changes nothing.
12. A NaN that a signal has packed unpacks as NaN, and a number is never packed as the pattern that means no reading.
13. A file that doesn't use `absent` gives the same answers as if there were no such setting.

## Other rules
- A big-endian signal's start is its most significant bit, as in DBC files.
- A signal is at most 64 bits long, so that its raw value fits a machine word. A frame may be empty, and its size is only limited by what Stet can count (2^56).
- Frames' names, frames' ids, the names of one frame's pages, and the names of one frame's or one page's signals, shared ones included, must each be unique. A name is any printable UTF-8 word without `=` or `#`, and case matters. It can't have a character that Unicode calls default-ignorable or white space, even a joiner in a Persian word or an emoji's variation selector.
- `id`, `size`, `start`, `length`, `absent` and the values in `when` may be decimal, or hex after `0x`. The other numbers are decimal, with an optional exponent, and must be 0 or within a 64-bit float's normal range.
- `scale`, `offset`, `min` and `max` may also be `A/B`, where A and B are such decimals and B is above 0. The quotient too must be 0 or within the normal range. That's judged, as for a decimal, by the float nearest to it. Anything else with a `/` is a bad value.
- Every rule judges the number and not how it's written, so `6/2` is a whole number. Only the summary's table shows a fraction as it was written, even `offset=0/5`.
- The table shows a decimal as its float is printed, so `1e-3` is 0.001. Where that would be a different number from the file's, it shows the decimal as it was written.
- A message gives a number exactly: as a decimal if one will do, and otherwise as a fraction in lowest terms.
- Where a message quotes the file, it shows an invisible or a control character as an escape, such as `\u{200b}`.
- A scale may be negative, and `min` may equal `max`.
- The ends of a range needn't fall on a step. A value near such an end is packed as the nearest step *inside* the range, so that a command never goes past its declared limit.
- If that step is more than half a step from the end, judged exactly, the summary has a line for the end under the frame's table. It gives the step's value as a message would. The lines are in the signals' order, with `min` before `max`.
- The fields that "cannot round-trip" are those that can't reach their range, a scale of zero, a range with no step in it, or only one though `min` is below `max`, an `absent` pattern that's a step in the range, a half that isn't 16 bits long or whose range passes 65504 or is too narrow, and a range that floats can't follow. So a 64-bit counter has to declare a narrower range than its width allows, though the raw calls still carry all 64 bits.
- Floats can follow a range if its larger end plus the offset, both without their signs, comes to at most 2^48 steps and under half the largest float, or to at most 2^53 when the scale and the offset are whole numbers. So `scale=0.5 max=1e15` is rejected.
- A value that falls midway between two steps, as floats compute it, goes to the even raw value. Near the limits above, floats can take a value that's only close to midway for that, so it may go to the farther of its two steps: with `scale=3`, 6755399441055748 packs as …750 and not …747.
- A step that's outside the range by less than floats can show unpacks as the next float past that end, such as 360.00000000000006 for `max=360`.
- An unsigned half is an ordinary half whose range may not go below zero. It still packs -0 with its sign bit set.
- A half's range is checked against 65504 once its ends are rounded to 64-bit floats.
- A half's range is too narrow if `min` is below `max`, judged exactly, and their floats round to the same half, counting 0 and -0 as the same. A range that passes 65504 doesn't get this problem as well.
- A half's rounding may take an end of its range just outside it. `pack` accepts that rounded end too, so that whatever it packed can be replayed.
- Such an end, judged exactly, gets the same line in the summary as a scaled signal's far end, in the same order, with either zero given as 0. If `min` equals `max` and no half does, both ends get one.
- A check is skipped if it needs a setting that couldn't be read, and its problem waits for the next run. `min` and `max` count as one setting here, so an unreadable `max` hides an unsigned half's negative `min`. A scaling gets only the first that applies of: out of reach, no step in range, too many steps, an `absent` pattern in range, only one step in range.
- An `absent` pattern that's badly written or too wide hides none of its line's other problems. A line that says `half` gets one problem for having `absent`, whatever the pattern is.
- No line gets two problems that read the same, however often it repeats a stray word or a setting. The first keeps its place.
- An overlap is reported on the later signal's line, once for each signal that was first to take one of its bits.
- The signals and pages above a file's first frame are also checked against each other, but such a page isn't also told that it has no selector.
- A line with an unknown keyword and a `size=` is taken for a misspelled frame, so the signals below it aren't checked against the frame before. With a `when=` and no `size=`, it begins a page, whose name and values aren't checked. Any other is passed over, even if it says `selector`.
- A frame's selector is its first signal that says `selector`, however faulty that line is. Each later one is a problem. A first one that's inside a page is a problem too, and only counts for the pages below it.
- A signal that says `selector` and is signed, a half, or has another scale or offset gets one problem for all of that, besides any for where it stands or for its scaling.
- A page's values are judged against the selector's `min` and `max` exactly, even if the selector is faulty. A page with values outside them gets one problem.
- A `when` with any bad item is one bad value, and none of its values count. Otherwise a faulty page still takes its name and its values. A page that repeats earlier pages' values gets one problem, with the least such value and the first line that has it.
- A page refuses a selector value that's outside the selector's range as it would any signal's. For one that's inside and isn't its own, the refusal gives the step that the value was rounded to.
- A selector may have `absent`. Its pattern is outside its range, so bytes that hold it hold no page. A page refuses NaN for such a selector as a value that isn't its own, and the refusal gives the pattern.
- A shared signal packs and unpacks whatever page the bytes hold, even if it was found through a page. So packing the selector alone changes the page, and leaves the other bits as they were.
- In the summary, a blank line comes before the `no page` line and before each page. Values are in decimal, and two neighbors are already a range, as in `8..9`. A line about a shared signal's end or its pattern is repeated under each page.
- A line ends at LF, CR LF or CR. Nothing else ends a comment, not even Unicode's line separator U+2028.
- Invisible characters and bytes that aren't UTF-8 are allowed in comments. A byte order mark may begin the file, but not a later line.
