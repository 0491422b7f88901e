// Checks the package from outside, against a model that's written from the spec's words.

import signaldb

data Draft { start: u8, length: u8, is_big: Bool, is_signed: Bool, seed: u64 }

// A signal whose `bits` are the frame's bits that it uses, most significant first.
data Modeled { words: Text, bits: List<Int>, lowest: i128, count: i128, seed: u64 }

// Short signals are favored, or few generated frames would be free of overlaps.
fn modeled(draft: Draft, size: Int) -> Modeled {
  start = Int(draft.start) % (8 * size + 2)
  length = 1 + Int(draft.length) % if draft.length < 192 { 12 } else { 64 }
  var bits = List<Int>()
  var bit = if draft.is_big { start } else { start + length - 1 }
  var count = i128(1)
  for _ in 0..length {
    bits.push(bit)
    bit += if draft.is_big and bit % 8 == 0 { 15 } else { -1 }
    count *= 2
  }

  order = if draft.is_big { "big" } else { "little" }
  sign = if draft.is_signed { "signed" } else { "unsigned" }
  lowest = if draft.is_signed { -count / 2 } else { i128(0) }

  // The range is all that the width holds, as far as a float can follow it.
  (low, high) = (max(lowest, -(1 << 40)), min(lowest + count - 1, 1 << 40))
  words = "start={start} length={length} {order} {sign} scale=1 min={low} max={high}"
  Modeled { words, bits, lowest, count, seed: draft.seed }
}

fn file_of(signals: [Modeled], size: Int) -> Text {
  var text = "frame f size={size}\n"
  for i, signal in signals { text.add("signal s{i} {signal.words}\n") }
  text
}

fn is_outside(signal: Modeled, size: Int) -> Bool { signal.bits.any(bit => bit >= 8 * size) }

fn clashes(signal: Modeled, others: [Modeled]) -> Bool {
  others.any(other => other.bits.any(bit => signal.bits.has(bit)))
}

fn sound_ones(drafts: [Draft], size: Int) -> List<Modeled> {
  var kept = List<Modeled>()
  for draft in drafts {
    signal = modeled(draft, size)
    if not is_outside(signal, size) and not clashes(signal, kept) { kept.push(signal) }
  }

  kept
}

fn write(signal: Modeled, raw: i128, edit bytes: [u8]) {
  var rest = if raw < 0 { raw + signal.count } else { raw }
  for bit in reverse signal.bits {
    weight = u8(1) << (bit % 8)
    if rest % 2 == 1 { bytes[bit / 8] |= weight } else { bytes[bit / 8] &= ~weight }
    rest /= 2
  }
}

type FrameSize = Int where 1 <= it <= 20

test "exactly the lines that overlap or stick out are reported" (
  drafts: List<Draft>,
  size: FrameSize,
) {
  signals = drafts.map(draft => modeled(draft, size))
  var expected = List<Text>(), found = List<Text>()
  for i, signal in signals {
    if is_outside(signal, size) { expected.push("{i + 2} outside") }
    if clashes(signal, signals[..i]) { expected.push("{i + 2} overlap") }
  }

  _ = signaldb.compile(file_of(signals, size)) catch rejected {
    for problem in rejected.problems {
      found.push(match problem.fault {
        :outside_frame(_) => "{problem.line} outside"
        :overlap(overlap) => {
          expect signals[problem.line - 2].bits.has(overlap.bit)
          expect overlap.line < problem.line and signals[overlap.line - 2].bits.has(overlap.bit)
          "{problem.line} overlap"
        }
        else => "{problem}"
      })
    }
  }

  found.dedup()
  expect found == expected
}

test "raw values land on the model's bits, and come back" (
  drafts: List<Draft>,
  size: FrameSize,
  fill: [u8; 20],
) {
  signals = sound_ones(drafts, size)
  frame = signaldb.compile(file_of(signals, size)).frames[0]
  expect frame.signals.size == signals.size

  var bytes = copy fill[..size], expected = copy fill[..size]
  raws = signals.map(signal => signal.lowest + i128(signal.seed) % signal.count)
  for i, signal in signals {
    frame.signals[i].pack_raw(raws[i], edit bytes)
    write(signal, raws[i], edit expected)
    expect bytes == expected
  }

  expect frame.signals.map(signal => signal.unpack_raw(bytes)) == raws
}

// A raw value that's in the signal's range.
fn small_raw(signal: Modeled) -> i128 {
  max(signal.lowest, -(1 << 39)) + i128(signal.seed) % min(signal.count, 1 << 40)
}

test "a whole frame matches the model" (drafts: List<Draft>, size: FrameSize) {
  signals = sound_ones(drafts, size)
  frame = signaldb.compile(file_of(signals, size)).frames[0]
  var values = List<F64>(), expected = List.filled(size, u8(0))
  for signal in signals {
    raw = small_raw(signal)
    write(signal, raw, edit expected)
    values.push(F64(raw))
  }

  expect frame.pack(values) == expected
  expect frame.unpack(expected) == values
}

test "an overlap names each signal that was first to take one of the bits" (
  drafts: List<Draft>,
  size: FrameSize,
) {
  signals = drafts.map(draft => modeled(draft, size))
  var expected = List<(Int, Int)>(), found = List<(Int, Int)>()
  for i, signal in signals {
    for bit in signal.bits {
      owner = signals[..i].find_where(other => other.bits.has(bit)) else continue
      expected.push_unique((i + 2, owner + 2))
    }
  }

  _ = signaldb.compile(file_of(signals, size)) catch rejected {
    for problem in rejected.problems {
      if problem.fault is :overlap(overlap) { found.push((problem.line, overlap.line)) }
    }
  }

  expect found.sorted() == expected.sorted()
}

// Reads a summary's bit map back, as the cell of each bit from bit 0 up.
fn cells_of(summary: Str) -> List<Text> {
  var cells = List<Text>()
  for row in summary.lines()[2..] {
    words = row.words().list()
    label = words.first() else break
    (from, to) = label.cut('-')
    first = from.to_int() else panic("a row begins with its first byte")
    last = (to else from).to_int() else panic("and perhaps its last")
    expect 8 * first == cells.size and words.size == 9
    for _ in first..=last {
      for cell in reverse words[1..] { cells.push(cell) }
    }
  }

  cells
}

test "the summary shows each bit where the model has it" (drafts: List<Draft>, size: FrameSize) {
  signals = copy sound_ones(drafts, size).first_items(26)
  if signals.is_empty() { return }
  var expected = List<Text>.filled(8 * size, ".")
  for i, signal in signals {
    for index, bit in signal.bits.reversed() { expected[bit] = "{Char(u8(Int('A') + i))}{index}" }
  }

  expect cells_of(signaldb.compile(file_of(signals, size)).summary()) == expected
}

type Choice = Int where 0 <= it <= 15
data PageDraft { ranges: List<(Choice, Choice)>, first: Choice, own: List<Draft> }

// The page's `when`, and every value that it stands for.
fn values_of(page: PageDraft) -> (Text, List<Int>) {
  var text = "0x{page.first.hex(1)}", values: List<Int> = [page.first]
  for (low, more) in page.ranges.first_items(2) {
    high = min(low + more % 4, 15)
    text.add(",{low}..{high}")
    for value in low..=high { values.push_unique(value) }
  }

  (text, values.sorted())
}

// Its raw values go up to 15, and its range leaves some out at each end.
fn selector_of(is_big: Bool) -> Modeled {
  plain = modeled(Draft { start: 6, length: 3, is_big, is_signed: false, seed: 0 }, 1)
  Modeled { ..plain, words: plain.words.replace("min=0 max=15", "min=1 max=13 selector") }
}

// A line above, with the values that a page has taken or the bits that a signal has.
data Earlier { line: Int, name: Text, taken: List<Int> }

test "each page is judged as the shared signals and then its own" (
  shared: List<Draft>,
  pages: List<PageDraft>,
  is_big: Bool,
  size: FrameSize,
) {
  var text = "frame f size={size + 1}\nsignal kind {selector_of(is_big).words}\n", line = 2
  var layout: List<Earlier> = [Earlier { line, name: "kind", taken: selector_of(is_big).bits }]
  var earlier_pages = List<Earlier>(), expected = List<Text>(), shared_count = 0
  for at in -1..pages.size {
    if at >= 0 {
      line += 1
      (name, (list, values)) = ("p{pages[at].first % 8}", values_of(pages[at]))
      text.add("page {name} when={list}\n")
      if earlier_pages.first_where(each => each.name == name) is some(first) {
        expected.push("{line} name {first.line}")
      }

      if values.any(value => value < 1 or value > 13) { expected.push("{line} range") }
      for value in values {
        first = earlier_pages.first_where(each => each.taken.has(value)) else continue
        expected.push("{line} value {value} {first.line}")
        break
      }

      earlier_pages.push(Earlier { line, name, taken: values })
      if at == 0 { shared_count = layout.size } else { layout.truncate(shared_count) }
    }

    for draft in (if at < 0 { shared } else { pages[at].own }).first_items(4) {
      line += 1
      (name, signal) = ("s{draft.seed % 8}", modeled(draft, size + 1))
      text.add("signal {name} {signal.words}\n")
      if layout.first_where(each => each.name == name) is some(first) {
        expected.push("{line} name {first.line}")
      }

      if is_outside(signal, size + 1) { expected.push("{line} outside") }
      for bit in signal.bits {
        first = layout.first_where(each => each.taken.has(bit)) else continue
        expected.push_unique("{line} overlap {first.line}")
      }

      layout.push(Earlier { line, name, taken: signal.bits })
    }
  }

  expect brief_problems(text).sorted() == expected.sorted()
}

fn brief_problems(text: Str) -> List<Text> {
  _ = signaldb.compile(text) catch rejected {
    return rejected.problems.map(problem => match problem.fault {
      :name_in_use(first) => "{problem.line} name {first}"
      :value_out_of_range(_) => "{problem.line} range"
      :value_in_use(repeat) => "{problem.line} value {repeat.value} {repeat.line}"
      :outside_frame(_) => "{problem.line} outside"
      :overlap(overlap) => "{problem.line} overlap {overlap.line}"
      else => "{problem}"
    })
  }

  []
}

data ModeledPage { values: List<Int>, signals: List<Modeled> }

// Leaves out whatever would break a rule. The selector is the last of the shared signals.
fn sound_pages(shared: [Modeled], drafts: [PageDraft], size: Int) -> (Text, List<ModeledPage>) {
  var text = file_of(shared, size), pages = List<ModeledPage>()
  for draft in drafts {
    values = values_of(draft).1.filter(value => {
      1 <= value <= 13 and not pages.any(page => page.values.has(value))
    })

    if values.is_empty() { continue }
    own = sound_ones(draft.own, size).filter(signal => not clashes(signal, shared))
    text.add("page p{pages.size} when={values.reversed().map(value => "{value}").join(",")}\n")
    for i, signal in own { text.add("signal own{i} {signal.words}\n") }
    pages.push(ModeledPage { values, signals: shared + own })
  }

  (text, pages)
}

test "a page packs as the model does, and only where the selector chooses it" (
  drafts: List<Draft>,
  page_drafts: List<PageDraft>,
  is_big: Bool,
  size: FrameSize,
  fill: [u8; 21],
) {
  selector = selector_of(is_big)
  others = sound_ones(drafts.first_items(2), size + 1).filter(each => not clashes(each, [selector]))
  (text, pages) = sound_pages(others + [selector], page_drafts, size + 1)
  frame = signaldb.compile(text).frames[0]
  expect frame.pages.size == pages.size

  for choice in 0..=15 {
    var before = copy fill[..size + 1]
    write(selector, choice, edit before)
    chosen = pages.find_where(page => page.values.has(choice))
    expect frame.page_in(before)?.name == chosen.map(at => "p{at}")

    for at, model in pages {
      page = frame.pages[at]
      var values = List<F64>(), expected = copy fill[..size + 1], bytes = copy fill[..size + 1]
      for i, signal in model.signals {
        raw = if i == others.size { i128(choice) } else { small_raw(signal) }
        write(signal, raw, edit expected)
        values.push(F64(raw))
      }

      if chosen == at {
        page.pack_into(values, edit bytes)
        expect bytes == expected and page.unpack(bytes) == values
        expect page.signals().map(signal => signal.unpack(bytes)) == values
      } else {
        expect page.pack_into(values, edit bytes) fails :wrong_page(_, _) | :out_of_range(_, _)
        expect page.unpack(expected) fails :wrong_page(_, _)
        expect bytes == fill[..size + 1]

        bytes = copy before
        for signal in page.own_signals {
          expect signal.unpack(bytes) fails :wrong_page(_, _)
          expect signal.pack(0.0, edit bytes) fails :wrong_page(_, _)
          expect bytes == before
        }
      }
    }
  }
}

test "a refusal of a count of values is true of the frame or the page that it names" (
  drafts: List<Draft>,
  page_drafts: List<PageDraft>,
  size: FrameSize,
) {
  selector = selector_of(false)
  others = sound_ones(drafts.first_items(2), size + 1).filter(each => not clashes(each, [selector]))
  (text, pages) = sound_pages(others + [selector], page_drafts, size + 1)
  frame = signaldb.compile(text).frames[0]
  for count in 0..6 {
    var bytes = List.filled(size + 1, u8(0)), values = List.filled(count, 0.0)
    var found = List<Text>(), expected = List<Text>()
    if count != others.size + 1 {
      frame.unpack_into(bytes, edit values) catch refusal { found.push("{refusal}") }
      expected.push("the frame has {(others.size + 1).with_noun("signal", "signals")}, not {count}")
    }

    for at, model in pages {
      if count == model.signals.size { continue }
      page = frame.pages[at]
      _ = page.pack(values) catch refusal { found.push("{refusal}") }
      page.pack_into(values, edit bytes) catch refusal { found.push("{refusal}") }
      page.unpack_into(bytes, edit values) catch refusal { found.push("{refusal}") }
      signals = model.signals.size.with_noun("signal", "signals")
      for _ in 0..3 { expected.push("the page p{at} has {signals}, not {count}") }
    }

    expect found == expected
  }
}

// The pattern is near an end of the range or of the width, where a slip would show.
test "a pattern is accepted outside the range, and then it alone means no reading" (
  draft: Draft,
  a: u64,
  b: u64,
  anchor: u8,
  nudge: u8,
  fill: [u8; 12],
) {
  // It starts in the first three bytes, so it's inside the frame at any length.
  signal = modeled(Draft { ..draft, length: 192 + draft.length % 64 }, 2)
  (one, other) =
    (small_raw(Modeled { ..signal, seed: a }), small_raw(Modeled { ..signal, seed: b }))
  (low, high) = (min(one, other), max(one, other))
  near = [low, high, signal.lowest, -1, i128(draft.seed)][anchor % 5] + i128(nudge % 3) - 1
  pattern = (near % signal.count + signal.count) % signal.count
  absent = if pattern >= signal.lowest + signal.count { pattern - signal.count } else { pattern }

  line = "frame f size=12\nsignal s {signal.words.cut_text(" min=").0} min={low} max={high}"
  expect brief_problems("{line} absent={pattern + signal.count}").size == 1
  if low <= absent <= high {
    expect signaldb.compile("{line} absent={pattern}") fails signaldb.Rejected {
      problems: [signaldb.Problem { line: 2, fault: :absent_in_range(_) }],
    }

    return
  }

  (database, plain) = (signaldb.compile("{line} absent={pattern}"), signaldb.compile(line))
  expect database.summary() == "{plain.summary()}  s: 0x{u64(pattern).hex(1)} means no reading\n"

  frame = database.frames[0]
  var bytes = fill, expected = fill
  frame.pack_into([F64.nan()], edit bytes)
  write(signal, absent, edit expected)
  expect bytes == expected and frame.unpack(bytes)[0].is_nan()
  expect plain.frames[0].pack([F64.nan()]) fails :out_of_range("s", _)

  // Every bit of the pattern counts.
  for bit in signal.bits {
    bytes = copy expected
    bytes[bit / 8] ^= u8(1) << (bit % 8)
    expect frame.unpack(bytes) == plain.frames[0].unpack(bytes)
  }

  for raw in [low, high] { expect frame.unpack(frame.pack([F64(raw)])) == [F64(raw)] }
}
