# signaldb
Compiles a text file of bus frames and their signals into tables that pack physical values into frames and unpack them again. A signal is a scaled integer or a half float, in either byte order, and a frame may carry several pages of them. A file whose signals overlap, stick out of their frame or can't carry their range is rejected, with every problem and its line.

## Using it
Add the package to your project with `stet add PATH/TO/signaldb local/signaldb`.

```stet
import codec
import local/signaldb

const definitions = """
  frame drive id=0x101 size=4
    signal speed start=0  length=12 little signed scale=0.01 min=-5 max=5  # m/s
    signal gain  start=23 length=16 big    signed half       min=-8 max=8
  """

fn main() -> u8 {
  database = signaldb.compile(definitions) catch rejected {
    for problem in rejected.problems { Console.print("{problem}") }
    return 1
  }

  drive = database.frame("drive") else panic("the definitions have a drive frame")
  bytes = drive.pack([1.25, -2.0])
  Console.print("{codec.hex(bytes)} holds {drive.unpack(bytes)}")
  Console.print(database.summary())
  0
}
```
```text
7d00c000 holds [1.25, -2]
frame drive, id 0x101, 4 bytes
  byte  7    6    5    4    3    2    1   0
  0     A7   A6   A5   A4   A3   A2   A1  A0
  1     .    .    .    .    A11  A10  A9  A8
  2     B15  B14  B13  B12  B11  B10  B9  B8
  3     B7   B6   B5   B4   B3   B2   B1  B0

     signal  start  length  order   sign    scale  offset  min  max
  A  speed   0      12      little  signed  0.01   0       -5   5
  B  gain    23     16      big     -       half   -       -8   8
```
In the map, A7 is bit 7 of signal A's raw value, and a dot is an unused bit. The table's numbers are exactly the file's, even `scale=0.10000000000000001`. demo/ has a longer program, which `stet run demo/main.stet` builds and runs.

| Call | What it does |
|-|-|
| `compile(text)` | Returns a `Database`, or fails with every problem. It takes text or bytes. |
| `database.frames`, `.frame(name)`, `.frame_with_id(id)` | Find frames. |
| `database.summary()` | Draws each frame's and each page's bit map, and lists its signals. |
| `frame.pack(values)`, `.unpack(bytes)` | Convert a whole frame, with a value for each signal in the file's order. Unused bits are packed as 0. |
| `frame.pack_into(values, edit bytes)`, `.unpack_into(bytes, edit values)` | Do the same in your own buffers, and leave unused bits alone. |
| `frame.signals`, `.signal(name)` | Find signals. |
| `frame.pages`, `.page(name)`, `.page_in(bytes)` | List pages, find one by name, or find the one that some bytes hold, if any. |
| `page.name`, `.values` | Give its name and the selector's values for it, which have `.spans` and `.has(value)`. |
| `page.pack`, `.unpack`, `.pack_into`, `.unpack_into` | Work as a frame's do, with a value for each shared signal and then for each of its own. |
| `page.signals()`, `.signal_count()`, `.own_signals`, `.signal(name)` | Find its signals. The first returns copies, in the order of its values. |
| `signal.pack(value, edit bytes)`, `.unpack(bytes)` | Write or read one signal's physical value. |
| `signal.pack_raw(raw, edit bytes)`, `.unpack_raw(bytes)` | Write or read any raw value that fits the width. A half's is its bit pattern, from 0 to 65535. |
| `signal.is_selector` | Says whether it's its frame's selector. |
| `signal.range()`, `.accepts(value)` | Give the declared range, and say whether `pack` takes a value. |

Packing refuses values outside the signal's range, and NaN unless the signal has `absent`. Unpacking reports whatever the bytes hold, in range or not. The bytes must be exactly the frame's size, and `frame.pack` allocates that many. In bench/, packing takes about 7 ns a signal, unpacking 4 ns, and compiling 100,000 signals 0.25 s. Reducing a fraction takes time in the square of its length: 0.4 s for 100,000 digits, and half a minute for a million.

## The file
A line is `frame NAME`, `page NAME` or `signal NAME`, followed by settings in any order. A signal belongs to the frame above it. Indentation is free, and `#` begins a comment.

| Line | Setting | Meaning |
|-|-|-|
| frame | `size=8` | Its size in bytes. |
| frame | `id=0x101` | Its number on the bus. Optional. |
| page | `when=1..3,0x10` | The selector's values that choose it: whole numbers, and ranges that include both ends. |
| signal | `start=0 length=12` | Its start bit, and from 1 to 64 bits. |
| signal | `little` or `big` | Its byte order. |
| signal | `signed` or `unsigned` | Whether the raw value is in two's complement. For a half, whether `min` may be negative. |
| signal | `scale=0.5 offset=-40` | The physical value is raw × scale + offset. The scale may be negative but not 0, and the offset is 0 if it's left out. If `min` is below `max`, at least two raw values have to land between them. |
| signal | `half` | In place of a scale: an IEEE 754 half float, of length 16, with a range inside ±65504. If `min` is below `max`, they mustn't round to the same half. |
| signal | `min=-40 max=85` | Its physical range, with both ends included. They may be equal. |
| signal | `absent=0xff` | The bits that mean no reading, for a scaled signal. Optional. |
| signal | `selector` | Its value chooses the frame's page. Optional. |

`scale`, `offset`, `min` and `max` may each be a fraction, with no spaces, which means exactly that quotient. So a byte for 0 to 100 % has `scale=100/255`, and 3.3 V in 12 bits has `scale=3.3/4095`.

A value is packed as the nearest step inside the range, so that a command never passes its limit. So a rounded scale can cost a signal its end. Where an end is more than half a step from the nearest step inside the range, the summary says so under the frame's table. With `scale=0.392157 max=100`, it has the line ``throttle: `max` is packed as 99.607878``. A half is always rounded to the nearest, and gets such a line for an end that's packed as a value outside its range: with `max=30010`, ``gain: `max` is packed as 30016``.

Bits are numbered as in a DBC file: bit 0 is the lowest of byte 0, and bit 8 the lowest of byte 1. A little-endian signal starts at its least significant bit, and a big-endian one at its most significant. So the first two bytes are `start=0 length=16 little` or `start=7 length=16 big`.

## No reading
A controller may send an agreed pattern when its sensor is unplugged.

```text
frame pod id=0x20 size=3
  signal heat start=0  length=8  little unsigned scale=1 offset=-40 min=-40 max=125 absent=255
  signal tilt start=15 length=16 big    signed   scale=0.01         min=-90 max=90  absent=0x8000
```
Such a signal unpacks its pattern as NaN, and packs any NaN as its pattern, by itself or in a frame or a page. So `pod.pack([F64.nan(), -1.5])` gives ffff6a. The raw calls treat the pattern as any other raw value. Under the table, the summary has the line `heat: 0xff means no reading`.

A pattern has to fit the signal's length, and is never negative: `tilt`'s is the raw value -32768. It can't be a step in the signal's range, since that reading would come back as NaN. So a byte with `scale=1 absent=255` can have `max=254`, but not `max=255`.

## Pages
A multiplexed frame has a selector, whose value says which page of signals the rest of its bits hold.

```text
frame bms id=0x300 size=4
  signal kind start=0 length=4 little unsigned scale=1 min=0 max=9 selector
  signal tick start=4 length=4 little unsigned scale=1 min=0 max=15
  page cell when=0
    signal volts start=8 length=16 little unsigned scale=0.001 min=0 max=5
  page limit when=1..3,7
    signal amps start=15 length=16 big signed half min=-200 max=200
```
The signals above the first page are shared, and those below a page's line are its own. Every rule for a frame's signals holds for the shared ones followed by one page's own, so different pages may reuse bits and names. A frame has one selector at most, above its pages. It has to be unsigned, with a scale of 1 and an offset of 0. A page's values have to be in the selector's range, and a frame's pages can't share a name or a value.

```stet
bms = database.frame("bms") else panic("the definitions have a bms frame")
limit = bms.page("limit") else panic("bms has a limit page")
bytes = limit.pack([2.0, 5.0, -2.0])  // kind, tick and amps
if bms.page_in(bytes) is some(page) { Console.print("{page.name}: {page.unpack(bytes)}") }
```
A page refuses to pack a selector value that isn't its own once it's rounded to a step, and to unpack bytes that hold one. Given the wrong count of values, it fails with `wrong_page_count`, which names the page, where a frame fails with `wrong_count`. Its own signals refuse to pack or unpack a physical value in such bytes, but their raw calls ignore the selector. A shared signal works whatever page the bytes hold, even if it was found through a page, so packing the selector alone changes the page and leaves the other bits as they were. The frame itself lists, finds and unpacks only the shared signals, and refuses to be packed whole.

The summary shows the frame with its shared signals, then any values left over, as in `no page when kind is 4..6,8..9`, and then each page. In bench/, 50,000 pages compile in 0.5 s, and `page_in` takes 100 ns among them. A file without pages can be compiled into a `const`, but one with pages has to be compiled as the program runs.

## What's proved
Two jobs that many of these rules rest on are only tested: reading a file's text as words and numbers, and the float arithmetic between a scaled signal's raw and physical values. So it's proved that a raw value comes back from a frame, but only tested that a scaled reading such as 3.7 does.

**Compiling.** rules.stet states the rules, and scaling.stet those for a scale.
- A file is accepted exactly when every line could be read and none breaks a rule. So these are all rejected: an overlap, a bit outside its frame, a scaling that's out of reach or stuck on one step, a faulty selector, an `absent` pattern that's too wide or is a step in its range, and a page whose value is repeated or outside the selector's range.
- An accepted file gives all of its frames, pages and signals, in order, and no others. Each frame has its line's name, id and size, and each page its line's name and values. Each signal has its line's name, start, length, order and range, and is a selector if its line says so. It's a half, or has its line's sign, scale, offset and `absent` pattern.
- In a rejected file, each rule that a line breaks is reported on that line, and no other is. No problem is in the list twice. A badly written line is only proved to get at least one problem for that.
- One problem can hide another until it's mended, and the rule above allows for that. NOTES.md lists the cases.
- A line that's read without a fault has every setting that it needs, each taken from the word that names it.
- A scaling is out of reach exactly when its raw range doesn't cover the declared range. Any other is accepted exactly when it has a step in the range, or two if `min` is below `max`, is within the limits of floats in NOTES.md, and has no such step as its `absent` pattern. All of that is judged in exact fractions.
- If an accepted signal's `min` is below its `max`, it has at least two steps in its range, or as a half accepts at least two different half-precision values. That those come back as different values once they're packed is only tested.
- Looking up a frame, a page or a signal by name, or a frame by id, finds one with that name or id whenever there is one.
- Reading a decimal never panics or runs out of stack. Reading a fraction can only panic if the `big` library's gcd is wrong, or if it runs out of stack.

**Packing and unpacking.**
- No two signals in a compiled frame share a bit, nor two in a page, shared ones included, and each lies wholly inside the frame. Its bits are numbered as above.
- Any raw value that fits a signal's width is accepted, and unpacks as itself, in both byte orders.
- Packing a signal changes no other bit. After packing a whole frame or page, each signal holds its own value's raw form, and unused bits are 0, or with `pack_into` as they were. A refusal changes nothing.
- Packing a byte or a word at a time puts each bit where packing one bit at a time would.
- A signal accepts exactly the values in its range, whose ends are taken as floats, and NaN exactly if it has `absent`. A half also accepts its two ends as it rounds them, and nothing beyond 65504.
- A scaled signal never packs a number as a step outside its declared range. If the bytes hold such a step, it never unpacks as a number that `pack` accepts.
- A signal's `absent` pattern unpacks as NaN. A NaN that's packed becomes that pattern and unpacks as NaN, and a number never becomes it, for one signal, a frame and a page. That a scaled signal's other patterns never unpack as NaN is only tested.
- A half carries exactly the bits that Stet's `half` library rounds the value to, even if that's just outside its range: with `max=30010`, 30010 is packed as 30016. Only `pack_raw` can give it an infinity or a NaN. Each pattern unpacks as the value that IEEE 754 gives it.
- Packing and unpacking one signal never panic, and nor do `pack_into`, `unpack_into` and `page_in`. A frame's or a page's `pack` allocates the frame's size, so a huge `size` can make it run out of memory.
- Any bytes hold at most one page, and `page_in` finds it exactly when the selector's raw value is one of that page's. The bytes that a page packs hold that page.
- A page packs exactly when each value is accepted and the selector's, once it's rounded to a step, is one of the page's. It unpacks exactly the bytes that hold it.
- A page's own signals give or take a physical value only in bytes that hold the page. A shared signal and the raw calls work whatever page the bytes hold. A frame with pages is never packed whole.

## What's only tested
- Splitting a file into lines and a line into words, and reading its numbers: whole ones in decimal or hex, decimals, fractions, their floats, and the ranges in a `when`. That includes that each way of writing a number gives the same one, and so the same problems, bytes and values.
- That a well-written line is read without a fault, and which faults a badly written one gets. That includes refusing a repeated setting, or a misspelled one such as `ofset=-40`, or `absent` on a half, and a name with an invisible character, for which every character is tried.
- The order of the problems, and what each says beyond its rule, such as which bit overlaps with which line, which value is repeated from which line, its numbers and its escapes. Generated layouts, pages and `absent` patterns are compared with a separate model. That two different problems never read the same is tested too.
- Which refusal a call gives, and the page and the value that it names.
- The float arithmetic of a scaled signal: that a raw value unpacks as raw × scale + offset and a value goes to the nearest step in its range, both to within rounding, and that each such step survives unpacking and packing again. So the limits of floats are proved to be applied, but only tested to be tight enough.
- That the `half` library rounds to the nearest half, on every finite half and around every tie, and that a zero keeps its sign.
- The summary, including that its table has the file's numbers, which ends and patterns get a line, and which values have no page.
- That compiling and finding pages stay quick, with 50,000 pages and 10,000 shared signals, or a line of 200,000 stray words.
- That `compile` never panics.
