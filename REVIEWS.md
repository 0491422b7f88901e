# Reviews

## 2027-01-07, at 79eee96
One small bug, in the list of problems. I found no wrong bytes, wrong values or slow input.

**What I tried,** through a caller that isn't committed:
- About 24,000 generated scalings against exact fractions, up to the limits of floats: which are accepted, unpacking, packing again, the nearest step, `absent` and the summary's lines. Every tie between two halves, and the floats beside it.
- 15,000 generated files with pages and `absent` against a separate model: the lines with problems, the bytes, `page_in`, refusals and the bit maps.
- Odd numbers and `when` lists, byte order marks, each line ending, UTF-16, random bytes, keywords as names, repeated words, and a `const` database with fractions, a half and `absent`.
- 200,000 signals, frames, overlaps or `when` items, 100,000 pages, a million words on a line, and a decimal of a million digits. Each compiled in under a second.

### Bugs
1. **The same problem is reported more than once.** NOTES.md's rule 7 says that each is reported "only once".
   ```text
   frame f size=8
   signal a start=0 length=8 little unsigned scale=1 min=0 max=9 absent=255 absent=255 absent=255
   ```
   The right answer is one problem, as with `absent=255` twice. The program gives ``line 2: `absent` is given more than once`` twice. `min=0 min=0 min=0` does the same.

   A likelier way to meet it is to end the line with `scale = 1 min = 0 max = 9`, which gives `line 2: "=" doesn't belong on this line` three times, with nothing to tell them apart. Any stray word that a line repeats does that. The file is still rightly rejected.

### For the owner to decide
These look deliberate, and README.md or NOTES.md gives each, but they could hurt a user. I saw each one.
- **A half can be packed past its declared limit,** and the summary doesn't say so. With `half min=0 max=30010`, 30010 is sent as 30016, and `pack` accepts 30016 too. With `min=1e-8 max=1`, the minimum is sent as 0. SPEC.md asks for that rounding, but a scaled signal never passes its limit, and gets a line in the summary for an end that moves far.
- **Packing the selector alone turns one page's bits into another's reading.** Take a page with `volts` at `scale=0.001`, and another with `amps` at `scale=0.01 max=20` on the same bits. Pack 3.7 V, and then only the selector. The frame now says 37 A, which `pack` would have refused.
- **An `absent` pattern can't be a step in the range** (the open question in NOTES.md). So `scale=100/255 min=0 max=100 absent=255` is rejected, though the ticket only asks that a pattern fit the length.
- **U+2028 doesn't end a comment.** A signal that follows `# note` and that character is dropped with no problem, though some editors show it on its own line.
- **A file from a stranger can stop or stall its caller.** `frame f size=72057594037927936` compiles, and then `frame.pack` ends the program for lack of memory. A fraction with a million digits on each side takes 31 s to compile.

NOTES.md's list of skipped checks also leaves out three cases, in which a problem waits for the next run. `scale=2 offset=x selector` isn't told that a selector needs a scale of 1. `min` above `max` hides every other check of the range. `half` with a `scale` hides the checks on a half's length and range.
