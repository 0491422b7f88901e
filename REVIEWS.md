# Reviews

## 2027-01-07, at 79eee96
One small bug, in the list of problems. I found no wrong bytes, wrong values or slow input.

**What I tried,** through a caller that isn't committed:
- About 24,000 generated scalings against exact fractions, up to the limits of floats: which are accepted, unpacking, packing again, the nearest step, `absent` and the summary's lines. Every tie between two halves, and the floats beside it.
- 15,000 generated files with pages and `absent` against a separate model: the lines with problems, the bytes, `page_in`, refusals and the bit maps.
- Odd numbers and `when` lists, byte order marks, each line ending, UTF-16, random bytes, keywords as names, repeated words, and a `const` database with fractions, a half and `absent`.
- 200,000 signals, frames, overlaps or `when` items, 100,000 pages, a million words on a line, and a decimal of a million digits. Each compiled in under a second.

### Bugs
1. **The same problem is reported more than once.** NOTES.md's rule 7 says that each is reported "only once".
   ```text
   frame f size=8
   signal a start=0 length=8 little unsigned scale=1 min=0 max=9 absent=255 absent=255 absent=255
   ```
   The right answer is one problem, as with `absent=255` twice. The program gives ``line 2: `absent` is given more than once`` twice. `min=0 min=0 min=0` does the same.

   A likelier way to meet it is to end the line with `scale = 1 min = 0 max = 9`, which gives `line 2: "=" doesn't belong on this line` three times, with nothing to tell them apart. Any stray word that a line repeats does that. The file is still rightly rejected.

### For the owner to decide
These look deliberate, and README.md or NOTES.md gives each, but they could hurt a user. I saw each one.
- **A half can be packed past its declared limit,** and the summary doesn't say so. With `half min=0 max=30010`, 30010 is sent as 30016, and `pack` accepts 30016 too. With `min=1e-8 max=1`, the minimum is sent as 0. SPEC.md asks for that rounding, but a scaled signal never passes its limit, and gets a line in the summary for an end that moves far.
- **Packing the selector alone turns one page's bits into another's reading.** Take a page with `volts` at `scale=0.001`, and another with `amps` at `scale=0.01 max=20` on the same bits. Pack 3.7 V, and then only the selector. The frame now says 37 A, which `pack` would have refused.
- **An `absent` pattern can't be a step in the range** (the open question in NOTES.md). So `scale=100/255 min=0 max=100 absent=255` is rejected, though the ticket only asks that a pattern fit the length.
- **U+2028 doesn't end a comment.** A signal that follows `# note` and that character is dropped with no problem, though some editors show it on its own line.
- **A file from a stranger can stop or stall its caller.** `frame f size=72057594037927936` compiles, and then `frame.pack` ends the program for lack of memory. A fraction with a million digits on each side takes 31 s to compile.

NOTES.md's list of skipped checks also leaves out three cases, in which a problem waits for the next run. `scale=2 offset=x selector` isn't told that a selector needs a scale of 1. `min` above `max` hides every other check of the range. `half` with a `scale` hides the checks on a half's length and range.

## 2027-01-07, at 5469d65
No new bug. The one above is still there, since the code hasn't changed.

**What I tried,** where the last review didn't, through callers that aren't committed:
- The package as a user gets it: `stet release`, then `stet add` and a release of a caller. 12,000 signals with known bytes, in both orders and in frames of 1 to 64 bytes. The development, plain and release builds gave the same answers and summaries, and so did the library from before `absent`.
- Two million pages packed and unpacked on several threads, which shared one database and wrote neighboring slices of one buffer. A page and a signal that were kept after their database was dropped. A `const` database of 20,000 signals against one compiled as the program runs.
- What rests on the unproved gcd: 40,000 messages about fractions of up to 300 digits, against exact fractions. The floats of 30,000 fractions at or beside a tie, down to the smallest normal float.
- For a panic in `compile` or `summary`: 100,000 damaged files, with extreme numbers and moved or missing words and lines. A file cut at each byte, a file given twice, and broken UTF-8 just before a line's end.
- Summaries of 100,000 signals, pages or frames with pages, and 500,000 problems. Time grew in step with size, and the slowest took 2.6 s.

I didn't try a JavaScript or Wasm build, or another processor.

### For the owner to decide
None of these breaks a written rule. I saw each one, and the first could hurt most.
- **A scaled signal that can carry only one value is accepted without a word.** Write `scale=1000` for millivolts, in place of `scale=0.001`:
  ```text
  frame f size=2
  signal volts start=0 length=16 little unsigned scale=1000 min=0 max=5
  ```
  Then 0, 3.7 and 5 all pack as 0000, which unpacks as 0. The summary has no line about `max`, since 5 is within half a step of 0. A half with this fault is rejected (NOTES.md's rule 9), but its message suggests "a `scale`", and `scale=1 min=0 max=1e-9` then compiles and sends only 0.
- **Two names can look the same.** `é` as one character, and as `e` with a combining accent, are accepted as two signals of one frame, and look alike in the summary. A name that's just U+2800, the blank Braille pattern, is accepted too, and shows as a gap.
- **The summary's table can hide why an end is lost.** A tool that prints 17 digits writes 0.1 as `scale=0.10000000000000001`. In an unsigned byte with `min=0 max=25.5`, 25.5 then packs as fe and not ff. The summary does say that `max` is packed as 25.40000000000000254, but its table shows the scale as 0.1, with which nothing would be lost.
- **A page's refusal of the wrong number of values blames the frame.** A page with two shared signals and one of its own says `the frame has 3 signals, not 1`, though `frame.signals` has 2.
