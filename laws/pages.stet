// Bytes hold at most one page, which is the one that packed them, and a page's own signals have a
// value only there.

part of proved

pub proof fn bytes_hold_one_page_at_most(frame: Frame, bytes: [u8], one: Int, other: Int) {
  require 0 <= one < frame.pages.size, 0 <= other < frame.pages.size
  require frame.pages[one].is_in(bytes), frame.pages[other].is_in(bytes)
  claim one == other

  // Both pages read the same selector. Without these steps, the proof takes a long search.
  (first, second) = (frame.pages[one], frame.pages[other])
  prove first.selector().field == second.selector().field
}

pub proof fn packed_bytes_hold_their_page(frame: Frame, at: Int, values: [F64]) {
  require 0 <= at < frame.pages.size
  claim if frame.pages[at].pack(values) returns bytes {
    frame.page_in(bytes) is some(found) and identical(found, frame.pages[at])
  }
}

// A signal's `pack` and `unpack` both claim to refuse bytes that it isn't in.
pub proof fn own_signals_are_only_in_their_page(page: Page, bytes: [u8]) {
  claim every signal in page.own_signals { signal.is_in(bytes) == page.is_in(bytes) }
  claim every signal in page.shared_signals() { signal.is_in(bytes) == (bytes.size == page.size) }
}
