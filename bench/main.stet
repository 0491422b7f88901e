// Times packing and unpacking a million frames of several shapes, compiling a large file, and
// finding pages.

import random
import signaldb { Frame }

const frame_count = 1_000_000

// A frame of equal signals that lie end to end, of which every fourth is a half if they're 16 bits.
fn definition(name: Str, size: Int, length: Int, is_big: Bool) -> Text {
  var text = "frame {name} size={size}\n"
  for i in 0..8 * size / length {
    first = i * length
    place = if is_big {
      "start={first / 8 * 8 + 7 - first % 8} big"
    } else {
      "start={first} little"
    }

    kind = if length == 16 and i % 4 == 0 { "half" } else { "scale=0.1 offset=1" }
    text.add("signal s{i} {place} length={length} signed {kind} min=-20 max=20\n")
  }

  text
}

fn time_frames(frame: Frame) {
  count = frame.signals.size
  var rng = random.new(1)
  values = List.filled_by(1024 * count, _ => rng.float() * 40.0 - 20.0)
  var capture = List.filled(frame_count * frame.size, u8(0))
  var unpacked = List.filled(count, 0.0), total = 0.0

  started = Clock.monotonic()
  for n in 0..frame_count {
    (from, at) = (n % 1024 * count, n * frame.size)
    frame.pack_into(values[from..from + count], edit capture[at..at + frame.size])
  }

  packed = Clock.monotonic()
  for bytes in capture.chunks(frame.size) {
    frame.unpack_into(bytes, edit unpacked)
    total += unpacked[count - 1]
  }

  (packing, unpacking) = (packed - started, Clock.monotonic() - packed)
  Console.print(
    "{frame.name}: {per_signal(packing, count)} ns to pack a signal, and "
      + "{per_signal(unpacking, count)} to unpack it (checksum {total.to_fixed(1)})"
  )
}

fn per_signal(time: Duration, count: Int) -> Text {
  (time.float_seconds() * 1e9 / F64(frame_count * count)).to_fixed(1)
}

fn time_compiling() {
  text = List.filled_by(20_000, i => definition("f{i}", 8, 12, i % 2 == 0)).join("")
  started = Clock.monotonic()
  database = signaldb.compile(text)
  compiled = Clock.monotonic()
  summary = database.summary()
  Console.print("compiling 100,000 signals: {compiled - started}")
  Console.print(
    "their summary of {summary.size.with_commas()} bytes: {Clock.monotonic() - compiled}"
  )
}

fn time_pages() {
  counter = "length=16 little unsigned scale=1 min=0 max=65535"
  own = List.filled_by(3, i => "signal s{i} start={16 * i + 16} {counter}\n").join("")
  pages = List.filled_by(50_000, i => "page p{i} when={i * 7919 % 50_000}\n{own}").join("")
  started = Clock.monotonic()
  database = signaldb.compile("frame f size=8\nsignal kind start=0 {counter} selector\n{pages}")
  Console.print("compiling 50,000 pages: {Clock.monotonic() - started}")

  var rng = random.new(1), found = 0
  capture = List.filled_by(8 * frame_count, _ => u8(rng.below(195)))
  searched = Clock.monotonic()
  for bytes in capture.chunks(8) {
    if database.frames[0].page_in(bytes) is not none { found += 1 }
  }

  Console.print("finding the pages of {found.with_commas()} frames: {Clock.monotonic() - searched}")
}

fn main() {
  for (size, length) in [(3, 12), (6, 12), (8, 12), (8, 16), (64, 12), (64, 30)] {
    for is_big in [false, true] {
      name = "{size}_bytes_of_{length}_bits_{if is_big { "big" } else { "little" }}"
      time_frames(signaldb.compile(definition(name, size, length, is_big)).frames[0])
    }
  }

  time_compiling()
  time_pages()
}
