# signaldb
signaldb is a Stet package for engineers who design their own machine bus, for a robot, a test rig or a vehicle. You describe each frame's signals in a text file, and the package compiles that into tables that pack physical values into frames and unpack them again. It rejects a file whose signals overlap, stick out of their frame or can't carry their range, and lists every problem with its line.

## A first program
Add the package to your project with `stet add PATH/TO/signaldb local/signaldb`, and save this as src/main.stet.

```stet
import codec
import local/signaldb

const definitions = """
  frame drive id=0x101 size=4
    signal speed start=0  length=12 little signed scale=0.01 min=-5 max=5  # m/s
    signal gain  start=23 length=16 big    signed half       min=-8 max=8
  """

fn main() -> u8 {
  database = signaldb.compile(definitions) catch rejected {
    for problem in rejected.problems { Console.print("{problem}") }
    return 1
  }

  drive = database.frame("drive") else panic("the definitions have a drive frame")
  bytes = drive.pack([1.25, -2.0])
  Console.print("{codec.hex(bytes)} holds {drive.unpack(bytes)}")
  Console.print(database.summary().trim_end())
  0
}
```
`stet run src/main.stet` then prints the packed bytes, the values that they hold, and a summary for a reviewer.

```text
7d00c000 holds [1.25, -2]
frame drive, id 0x101, 4 bytes
  byte  7    6    5    4    3    2    1   0
  0     A7   A6   A5   A4   A3   A2   A1  A0
  1     .    .    .    .    A11  A10  A9  A8
  2     B15  B14  B13  B12  B11  B10  B9  B8
  3     B7   B6   B5   B4   B3   B2   B1  B0

     signal  start  length  order   sign    scale  offset  min  max
  A  speed   0      12      little  signed  0.01   0       -5   5
  B  gain    23     16      big     -       half   -       -8   8
```
In the map, A7 is bit 7 of signal A's raw value, and a dot is an unused bit. The table's numbers are exactly the file's. For a longer program, run `stet run demo/main.stet` in the package's folder.

## The file
A line is `frame NAME`, `page NAME` or `signal NAME`, followed by settings in any order. A signal belongs to the frame above it. Indentation is free, and `#` begins a comment.

| Line | Setting | Meaning |
|-|-|-|
| frame | `size=8` | Its size in bytes. |
| frame | `id=0x101` | Its number on the bus. Optional. |
| page | `when=1..3,0x10` | The selector's values that choose it: whole numbers, and ranges that include both ends. |
| signal | `start=0 length=12` | Its start bit, and from 1 to 64 bits. |
| signal | `little` or `big` | Its byte order. |
| signal | `signed` or `unsigned` | Whether the raw value is in two's complement. For a half, whether `min` may be negative. |
| signal | `scale=0.5 offset=-40` | The physical value is raw × scale + offset. The scale may be negative but not 0, and the offset is 0 if it's left out. If `min` is below `max`, at least two raw values have to land between them. |
| signal | `half` | In place of a scale: an IEEE 754 half float, of length 16, with a range inside ±65504. If `min` is below `max`, they mustn't round to the same half. |
| signal | `min=-40 max=85` | Its physical range, with both ends included. They may be equal. |
| signal | `absent=0xff` | The bits that mean no reading, for a scaled signal. Optional. |
| signal | `selector` | Its value chooses the frame's page. Optional. |

Bits are numbered as in a DBC file: bit 0 is the lowest of byte 0, and bit 8 the lowest of byte 1. A little-endian signal starts at its least significant bit, and a big-endian one at its most significant. So the first two bytes are `start=0 length=16 little` or `start=7 length=16 big`.

`scale`, `offset`, `min` and `max` may each be a fraction, with no spaces, which means exactly that quotient. So a byte for 0 to 100 % has `scale=100/255`, and 3.3 V in 12 bits has `scale=3.3/4095`.

NOTES.md has the finer rules, such as what a name may contain and how wide a range floats can follow.

## The calls
| Call | What it does |
|-|-|
| `compile(text)` | Returns a `Database`, or fails with every problem. It takes text or bytes. |
| `database.frames`, `.frame(name)`, `.frame_with_id(id)` | Find frames. |
| `database.summary()` | Draws each frame's and each page's bit map, and lists its signals. |
| `frame.pack(values)`, `.unpack(bytes)` | Convert a whole frame, with a value for each signal in the file's order. Unused bits are packed as 0. |
| `frame.pack_into(values, edit bytes)`, `.unpack_into(bytes, edit values)` | Do the same in your own buffers, and leave unused bits alone. |
| `frame.signals`, `.signal(name)` | Find signals. |
| `frame.pages`, `.page(name)`, `.page_in(bytes)` | List pages, find one by name, or find the one that some bytes hold, if any. |
| `page.name`, `.values` | Give its name and the selector's values for it, which have `.spans` and `.has(value)`. |
| `page.pack`, `.unpack`, `.pack_into`, `.unpack_into` | Work as a frame's do, with a value for each shared signal and then for each of its own. |
| `page.signals()`, `.signal_count()`, `.own_signals`, `.signal(name)` | Find its signals. The first returns copies, in the order of its values. |
| `signal.pack(value, edit bytes)`, `.unpack(bytes)` | Write or read one signal's physical value. |
| `signal.pack_raw(raw, edit bytes)`, `.unpack_raw(bytes)` | Write or read any raw value that fits the width. A half's is its bit pattern, from 0 to 65535. |
| `signal.is_selector` | Says whether it's its frame's selector. |
| `signal.range()`, `.accepts(value)` | Give the declared range, and say whether `pack` takes a value. |

The bytes must be exactly the frame's size. Packing refuses a value outside the signal's range, and NaN unless the signal has `absent`. Unpacking reports whatever the bytes hold, in range or not.

## Rounding
A scaled value is packed as the nearest step inside its range, so that a command never passes its limit. A rounded scale can therefore cost a signal its end. Where an end is packed more than half a step away, the summary says so under the table. With `scale=0.392157 max=100`, it has the line ``throttle: `max` is packed as 99.607878``.

A half is always rounded to the nearest half, even one just outside its range, and the summary warns of each end that goes there. With `max=30010`, it has the line ``gain: `max` is packed as 30016``. `pack` accepts such a rounded end too, so that whatever it packed can be packed again.

## No reading
A controller may send an agreed pattern when its sensor is unplugged.

```text
frame pod id=0x20 size=3
  signal heat start=0  length=8  little unsigned scale=1 offset=-40 min=-40 max=125 absent=255
  signal tilt start=15 length=16 big    signed   scale=0.01         min=-90 max=90  absent=0x8000
```
Such a signal unpacks its pattern as NaN, and packs any NaN as its pattern, by itself or in a frame or a page. So `pod.pack([F64.nan(), -1.5])` gives ffff6a. The raw calls treat the pattern as any other raw value. Under the table, the summary has the line `heat: 0xff means no reading`.

A pattern has to fit the signal's length, and is never negative: `tilt`'s is the raw value -32768. It can't be a step in the signal's range, since that reading would come back as NaN. So a byte with `scale=1 absent=255` can have `max=254`, but not `max=255`.

## Pages
A multiplexed frame has a selector, whose value says which page of signals the rest of its bits hold.

```text
frame bms id=0x300 size=4
  signal kind start=0 length=4 little unsigned scale=1 min=0 max=9 selector
  signal tick start=4 length=4 little unsigned scale=1 min=0 max=15
  page cell when=0
    signal volts start=8 length=16 little unsigned scale=0.001 min=0 max=5
  page limit when=1..3,7
    signal amps start=15 length=16 big signed half min=-200 max=200
```
The signals above the first page are shared, and those below a page's line are its own. Every rule for a frame's signals holds for the shared ones followed by one page's own, so different pages may reuse bits and names. A frame has one selector at most, above its pages. It has to be unsigned, with a scale of 1 and an offset of 0. A page's values have to be in the selector's range, and a frame's pages can't share a name or a value.

```stet
bms = database.frame("bms") else panic("the definitions have a bms frame")
limit = bms.page("limit") else panic("bms has a limit page")
bytes = limit.pack([2.0, 5.0, -2.0])  // kind, tick and amps
if bms.page_in(bytes) is some(page) { Console.print("{page.name}: {page.unpack(bytes)}") }
```
A page refuses to pack a selector value that isn't its own once it's rounded to a step, and to unpack bytes that hold one. Given the wrong count of values, it fails with `wrong_page_count`, which names the page, where a frame fails with `wrong_count`. Its own signals refuse to pack or unpack a physical value in such bytes, but their raw calls ignore the selector. A shared signal works whatever page the bytes hold, even if it was found through a page, so packing the selector alone changes the page and leaves the other bits as they were. The frame itself lists, finds and unpacks only the shared signals, and refuses to be packed whole.

The summary shows the frame with its shared signals, then any values left over, as in `no page when kind is 4..6,8..9`, and then each page.

## What's proved
`stet prove` proves these promises for every input. They start from a file's words and numbers as they were read, and that reading is only tested.

1. **A file is accepted exactly when it keeps the rules.** Every line has to be readable, and none may break a rule in rules.stet or scaling.stet. So an overlap, a bit outside its frame and a range that the raw values can't reach are always rejected. Scalings are judged in exact fractions.
2. **A rejected file is told what's wrong.** Each rule that a line breaks is reported on that line, no other is, and no problem is listed twice. Some problems wait until another is mended, as NOTES.md lists, and a badly written line is only proved to get at least one problem for that.
3. **You get what the file declares.** An accepted file gives all of its frames, pages and signals, in order and with their lines' settings, and a lookup by name or id finds one whenever there is one. Each signal lies inside its frame, and no two in a frame or a page share a bit.
4. **A raw value comes back.** Any raw value that fits a signal's width unpacks as itself, in both byte orders, and its bits go where placing them one at a time would put them. That a scaled reading such as 3.7 comes back is only tested.
5. **Packing changes only what it should.** Packing a signal changes no other bit, and a refusal changes nothing. After a frame or a page is packed, each signal holds its own value's raw form, and unused bits are 0, or with `pack_into` as they were.
6. **A command stays in its range.** A signal accepts exactly the numbers in its range, whose ends are taken as floats, and a scaled signal never packs a number as a step outside it. A half is the exception. It also accepts its two rounded ends, and carries exactly the bits that Stet's `half` library rounds the value to, which may be just outside its range but are never an infinity or a NaN.
7. **A missing reading is kept apart from real ones.** A signal accepts NaN exactly if it has `absent`. NaN is then packed as that pattern and unpacks as NaN, and a number never becomes the pattern.
8. **Pages aren't confused.** Any bytes hold at most one page, which `page_in` finds, and the bytes that a page packs hold that page. A page and its own signals give physical values only from bytes that hold it, and one of those signals packs only into such bytes. Shared signals and the raw calls work whatever page the bytes hold.
9. **Packing and unpacking in your own buffers never panic,** and nor does `page_in`. A frame's or a page's `pack` and `unpack` allocate their results, so they can run out of memory.

`stet prove --list-claims` lists the claims behind these, and some smaller ones.

## What's only tested
- Tests check that a file is split into lines and words correctly, that a well-written line is read without a fault, and that a number is the same however it's written. They also check which faults a badly written line gets.
- Tests check the float arithmetic of a scaled signal. A raw value unpacks as raw × scale + offset and a value goes to the nearest step in its range, both to within rounding. Each such step survives unpacking and packing again, and only the `absent` pattern unpacks as NaN.
- It's proved that a signal whose `min` is below its `max` has two steps in its range, or accepts two different halves. That those come back as different values is only tested.
- Tests check that the `half` library rounds to the nearest half, on every finite half and around every tie.
- The order and the wording of the problems, which refusal a call gives, and the whole summary are only tested.
- It's only tested that `compile` never panics, and that it stays quick on large files.

## Speed and limits
In bench/, packing takes about 7 ns a signal and unpacking 4 ns. Compiling takes 0.25 s for 100,000 signals and 0.5 s for 50,000 pages, and `page_in` takes 100 ns among those.

A file from a stranger can stall or stop your program. Reducing a fraction takes time in the square of its length, which is half a minute for a million digits, and `pack` allocates the frame's `size`, however large that is.

A file without pages can be compiled into a `const`, but one with pages has to be compiled as the program runs.

## The source files
| Job | Files |
|-|-|
| What callers use | signaldb.stet has `compile` and the database. frame.stet, page.stet and signal.stet have the other calls, values.stet a page's values, and problem.stet and setting.stet the faults and their messages. |
| Reading a line | syntax.stet reads its words, and number.stet and decimal.stet its numbers. |
| Compiling | compiler.stet follows the file, open_frame.stet follows one frame and its pages, and signal_line.stet judges one signal. layout.stet collects signals, paging.stet collects pages, and first_use.stet and taken_values.stet find what's used twice. |
| Physical and raw values | scaled.stet and half_float.stet convert between them. grid.stet has a scaling's exact arithmetic. |
| Moving bits | packing.stet moves a list of signals, and field.stet moves one, through window.stet or bytewise.stet. placement.stet says where its bits lie, and page_index.stet finds a page. |
| The summary | summary.stet draws it, and ends.stet finds the ends that it warns of. |
| What the proofs compare with | rules.stet, scaling.stet, fraction.stet and plain.stet say what the code has to do, and are kept apart from it. |
| The proofs | Most claims are on their functions. proved.stet gathers the rest from laws/, and proofs/ has each module's helpers and the proofs that Stet saved. |

`stet test` runs the .tests files. One that's beside a module tests that module from inside. Those in **tests/** use the package as a caller does, with a file for each subject, and model.tests compares it with a separate model. Shared helpers are in tests/helpers.tests and number_helpers.tests. **test/** holds programs that run very large files through the built package, and only `stet test --scripts` runs them.
