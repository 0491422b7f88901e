// Checks the package from outside, against a model that's written from the spec's words.

import signaldb

data Draft { start: u8, length: u8, is_big: Bool, is_signed: Bool, seed: u64 }

// A signal whose `bits` are the frame's bits that it uses, most significant first.
data Modeled { words: Text, bits: List<Int>, lowest: i128, count: i128, seed: u64 }

// Short signals are favored, or few generated frames would be free of overlaps.
fn modeled(draft: Draft, size: Int) -> Modeled {
  start = Int(draft.start) % (8 * size + 2)
  length = 1 + Int(draft.length) % if draft.length < 192 { 12 } else { 64 }
  var bits = List<Int>()
  var bit = if draft.is_big { start } else { start + length - 1 }
  var count = i128(1)
  for _ in 0..length {
    bits.push(bit)
    bit += if draft.is_big and bit % 8 == 0 { 15 } else { -1 }
    count *= 2
  }

  order = if draft.is_big { "big" } else { "little" }
  sign = if draft.is_signed { "signed" } else { "unsigned" }
  lowest = if draft.is_signed { -count / 2 } else { i128(0) }

  // The range is all that the width holds, as far as a float can follow it.
  (low, high) = (max(lowest, -(1 << 40)), min(lowest + count - 1, 1 << 40))
  words = "start={start} length={length} {order} {sign} scale=1 min={low} max={high}"
  Modeled { words, bits, lowest, count, seed: draft.seed }
}

fn file_of(signals: [Modeled], size: Int) -> Text {
  var text = "frame f size={size}\n"
  for i, signal in signals { text.add("signal s{i} {signal.words}\n") }
  text
}

fn is_outside(signal: Modeled, size: Int) -> Bool { signal.bits.any(bit => bit >= 8 * size) }

fn clashes(signal: Modeled, others: [Modeled]) -> Bool {
  others.any(other => other.bits.any(bit => signal.bits.has(bit)))
}

fn sound_ones(drafts: [Draft], size: Int) -> List<Modeled> {
  var kept = List<Modeled>()
  for draft in drafts {
    signal = modeled(draft, size)
    if not is_outside(signal, size) and not clashes(signal, kept) { kept.push(signal) }
  }

  kept
}

fn write(signal: Modeled, raw: i128, edit bytes: [u8]) {
  var rest = if raw < 0 { raw + signal.count } else { raw }
  for bit in reverse signal.bits {
    weight = u8(1) << (bit % 8)
    if rest % 2 == 1 { bytes[bit / 8] |= weight } else { bytes[bit / 8] &= ~weight }
    rest /= 2
  }
}

type FrameSize = Int where 1 <= it <= 20

test "exactly the lines that overlap or stick out are reported" (
  drafts: List<Draft>,
  size: FrameSize,
) {
  signals = drafts.map(draft => modeled(draft, size))
  var expected = List<Text>(), found = List<Text>()
  for i, signal in signals {
    if is_outside(signal, size) { expected.push("{i + 2} outside") }
    if clashes(signal, signals[..i]) { expected.push("{i + 2} overlap") }
  }

  _ = signaldb.compile(file_of(signals, size)) catch rejected {
    for problem in rejected.problems {
      found.push(match problem.fault {
        :outside_frame(_) => "{problem.line} outside"
        :overlap(overlap) => {
          expect signals[problem.line - 2].bits.has(overlap.bit)
          expect overlap.line < problem.line and signals[overlap.line - 2].bits.has(overlap.bit)
          "{problem.line} overlap"
        }
        else => "{problem}"
      })
    }
  }

  found.dedup()
  expect found == expected
}

test "raw values land on the model's bits, and come back" (
  drafts: List<Draft>,
  size: FrameSize,
  fill: [u8; 20],
) {
  signals = sound_ones(drafts, size)
  frame = signaldb.compile(file_of(signals, size)).frames[0]
  expect frame.signals.size == signals.size

  var bytes = copy fill[..size], expected = copy fill[..size]
  raws = signals.map(signal => signal.lowest + i128(signal.seed) % signal.count)
  for i, signal in signals {
    frame.signals[i].pack_raw(raws[i], edit bytes)
    write(signal, raws[i], edit expected)
    expect bytes == expected
  }

  expect frame.signals.map(signal => signal.unpack_raw(bytes)) == raws
}

test "a whole frame matches the model" (drafts: List<Draft>, size: FrameSize) {
  signals = sound_ones(drafts, size)
  frame = signaldb.compile(file_of(signals, size)).frames[0]
  var values = List<F64>(), expected = List.filled(size, u8(0))
  for signal in signals {
    raw = max(signal.lowest, -(1 << 39)) + i128(signal.seed) % min(signal.count, 1 << 40)
    write(signal, raw, edit expected)
    values.push(F64(raw))
  }

  expect frame.pack(values) == expected
  expect frame.unpack(expected) == values
}

test "a packed command is near its value, inside its range, and can be replayed" (
  scale: u16,
  is_reversed: Bool,
  a: i16,
  b: i16,
  fraction: u16,
) {
  // The range is in hundredths and at least a step wide, and its ends are seldom on a step.
  step = (Int(scale) + 1) * if is_reversed { -1 } else { 1 }
  (low, high) = (Int(min(a, b)), Int(max(a, b)) + step.abs())
  text =
    "signal s start=5 length=24 big signed scale={step}e-2 offset=0.07 min={low}e-2 max={high}e-2"
  frame = signaldb.compile("frame f size=4\n{text}").frames[0]
  (bottom, top) = (F64(low) / 100.0, F64(high) / 100.0)
  for value in [bottom, top, bottom + (top - bottom) * F64(fraction) / 65_536.0] {
    bytes = frame.pack([value])
    carried = frame.unpack(bytes)[0]
    expect bottom <= carried <= top
    expect frame.pack([carried]) == bytes

    size = F64(step.abs()) / 100.0
    is_near_an_end = value - bottom < size or top - value < size
    expect (carried - value).abs() <= size * if is_near_an_end { 1.0 } else { 0.500001 }
  }
}

test "an overlap names each signal that was first to take one of the bits" (
  drafts: List<Draft>,
  size: FrameSize,
) {
  signals = drafts.map(draft => modeled(draft, size))
  var expected = List<(Int, Int)>(), found = List<(Int, Int)>()
  for i, signal in signals {
    for bit in signal.bits {
      owner = signals[..i].find_where(other => other.bits.has(bit)) else continue
      expected.push_unique((i + 2, owner + 2))
    }
  }

  _ = signaldb.compile(file_of(signals, size)) catch rejected {
    for problem in rejected.problems {
      if problem.fault is :overlap(overlap) { found.push((problem.line, overlap.line)) }
    }
  }

  expect found.sorted() == expected.sorted()
}

// Reads a summary's bit map back, as the cell of each bit from bit 0 up.
fn cells_of(summary: Str) -> List<Text> {
  var cells = List<Text>()
  for row in summary.lines()[2..] {
    words = row.words().list()
    label = words.first() else break
    (from, to) = label.cut('-')
    first = from.to_int() else panic("a row begins with its first byte")
    last = (to else from).to_int() else panic("and perhaps its last")
    expect 8 * first == cells.size and words.size == 9
    for _ in first..=last {
      for cell in reverse words[1..] { cells.push(cell) }
    }
  }

  cells
}

test "the summary shows each bit where the model has it" (drafts: List<Draft>, size: FrameSize) {
  signals = copy sound_ones(drafts, size).first_items(26)
  if signals.is_empty() { return }
  var expected = List<Text>.filled(8 * size, ".")
  for i, signal in signals {
    for index, bit in signal.bits.reversed() { expected[bit] = "{Char(u8(Int('A') + i))}{index}" }
  }

  expect cells_of(signaldb.compile(file_of(signals, size)).summary()) == expected
}

type Step = i8 where it != 0

test "the summary tells of exactly the ends that are packed over half a step away" (
  step: Step,
  offset: i8,
  a: i8,
  b: i8,
) {
  // The numbers are in sevenths, and the range is at least a step wide.
  (low, high) = (Int(min(a, b)), Int(max(a, b)) + Int(step).abs())
  numbers = "scale={step}/7 offset={offset}/7 min={low}/7 max={high}/7"
  database = signaldb.compile("frame f size=2\nsignal s start=0 length=16 little signed {numbers}")
  frame = database.frames[0]
  var expected = List<Text>()
  for (name, end) in [("min", low), ("max", high)] {
    packed = frame.signals[0].unpack_raw(frame.pack([F64(end) / 7.0])) * step + offset
    value = if packed % 7 == 0 { "{packed / 7}" } else { "{packed}/7" }
    if 2 * (Int(packed) - end).abs() > Int(step).abs() {
      expected.push("  s: `{name}` is packed as {value}")
    }
  }

  expect database.summary().lines()[7..].join("\n") == expected.join("\n")
}

type FiniteHalf = u16 where it < 0x7bfe
type Eighths = Int where -8 <= it <= 8

// The ends are near a half, in eighths of the gap above it, and the top one may be a hair higher.
test "a half with a range is accepted exactly when it can carry two values" (
  pattern: FiniteHalf,
  is_negative: Bool,
  a: Eighths,
  b: Eighths,
  has_hair: Bool,
) {
  // They're counted in units of 2^-27, and a hair is too fine for a float to show.
  exponent = Int(pattern) / 1024
  significand = Int(pattern) % 1024 + if exponent > 0 { 1024 } else { 0 }
  middle = 8 * if is_negative { -significand } else { significand }
  ends = [min(a, b), max(a, b)].map(eighths => (middle + eighths) * (1 << max(exponent - 1, 0)))
  hair = i128(100_000_000_000) * 1_000_000_000
  top = hair * ends[1] + if has_hair { 1 } else { 0 }
  range = "min={ends[0]}/{1 << 27} max={top}/{hair * (1 << 27)}"

  half = "frame f size=2\nsignal s start=0 length=16 little signed half"
  wide = signaldb.compile("{half} min=-65504 max=65504").frames[0]
  carried = ends.map(end => wide.unpack(wide.pack([F64(end).ldexp(-27)]))[0])
  is_constant = a == b and not has_hair
  if is_constant or carried[0] != carried[1] {
    expect signaldb.compile("{half} {range}").frames.size == 1
  } else {
    expect signaldb.compile("{half} {range}") fails signaldb.Rejected { problems: [_] }
  }
}
