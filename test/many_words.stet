// Runs a line of many stray words through the built library. The time limit is only there to catch
// work that grows with the square of their count, which would take minutes.

import signaldb

const word_count = 200_000
const time_limit = 10s

fn reports_each_word_once() -> Bool {
  words = List.filled_by(word_count, i => "w{i}")
  _ = signaldb.compile("frame f size=1 {(words + words).join(" ")}") catch rejected {
    return rejected.problems
      == words.map(word => signaldb.Problem { line: 1, fault: :unknown_word(word) })
  }

  false
}

fn main() -> u8 {
  started = Clock.monotonic()
  is_reported = reports_each_word_once()
  time = Clock.monotonic() - started
  Console.print("each word reported once: {is_reported}, in {time}")
  if is_reported and time < time_limit { 0 } else { 1 }
}
