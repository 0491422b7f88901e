// Runs large files of pages through the built library. The time limit is only there to catch work
// that grows with the square of a file's size, which would take minutes. bench/ has the timings.

import signaldb

const page_count = 50_000
const time_limit = 30s

const header = """
  frame cells size=2000
  signal kind start=0 length=24 little unsigned scale=1 min=0 max=16777215 selector

  """

fn flag(name: Str, start: Int) -> Text {
  "signal {name} start={start} length=1 little unsigned scale=1 min=0 max=1\n"
}

// The values are even, and descend.
fn pages() -> Text {
  own = flag("a", 24) + flag("b", 25) + flag("c", 26)
  List.filled_by(page_count, i => "page p{i} when={2 * (page_count - 1 - i)}\n{own}").join("")
}

fn finds_every_page() -> Bool {
  shared = List.filled_by(10_000, i => flag("s{i}", 32 + i)).join("")
  frame = signaldb.compile(header + shared + pages()).frames[0]
  var bytes = List.filled(frame.size, u8(0))
  for n in 0..1_000_000 {
    value = n * 7919 % (2 * page_count)
    frame.signals[0].pack_raw(value, edit bytes)
    expected: Text? = if value % 2 == 0 { "p{page_count - 1 - value / 2}" } else { none }
    if frame.page_in(bytes)?.name != expected { return false }
    if expected is some(name) and frame.page(name)?.name != name { return false }
  }

  true
}

// Each of the later pages repeats the values of all the earlier ones.
fn reports_every_repeat() -> Bool {
  repeats = List.filled_by(page_count, i => "page q{i} when=0..{2 * page_count + i}\n").join("")
  _ = signaldb.compile(header + pages() + repeats) catch rejected {
    first = signaldb.Repeat { value: 0, line: 4 * page_count - 1 }
    return rejected.problems.size == page_count
      and rejected.problems.all(problem => problem.fault == :value_in_use(first))
  }

  false
}

fn main() -> u8 {
  started = Clock.monotonic()
  (is_found, is_reported) = (finds_every_page(), reports_every_repeat())
  time = Clock.monotonic() - started
  Console.print("pages found: {is_found}, repeats reported: {is_reported}, in {time}")
  if is_found and is_reported and time < time_limit { 0 } else { 1 }
}
