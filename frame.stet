// A compiled frame, whose signals lie inside it and share no bit.

import ./layout { Layout }
import ./packing { are_disjoint, are_sized, are_unconditional }
import ./page { Page, are_exclusive }
import ./page_index { PageIndex }
import ./signal { Mismatch, Refusal, Signal, check_size }

must only panic explicitly

pub type Frame {
  pub readonly name: Text,
  pub readonly id: u64?,
  pub readonly size: Size,
  // They're in the order of the file, which is also the order of a frame's values. If the frame has
  // pages, these are the signals that they share.
  pub readonly signals: List<Signal>,
  pub readonly pages: List<Page>,
  index: PageIndex,
}
  claim are_sized(@signals, @size)
  claim are_disjoint(@signals)
  claim are_unconditional(@signals)
  claim every page in @pages { identical(page.shared_signals(), @signals) }
  claim are_exclusive(@pages)
  claim @index.is_of(@pages)

internal fn Frame.new(
  name: Str,
  id: u64?,
  take found: Layout,
  take pages: List<Page> = [],
) -> Frame {
  proved require every page in pages { identical(page.shared_signals(), found.signals) }
  proved require are_exclusive(pages)
  claim result.name == name and result.id == id and result.size == (old found).size
  claim identical(result.signals, (old found).signals) and identical(result.pages, old pages)

  index = PageIndex(pages)
  Frame { name, id, size: found.size, signals: found.signals, pages, index }
}

pub fn Frame.signal(self, name: Str) -> read Signal? {
  claim (result is not none) == @signals.any(signal => signal.name == name)
  claim if result is some(found) {
    found.name == name and @signals.any(signal => identical(signal, found))
  }

  @signals.first_where(signal => signal.name == name)
}

pub fn Frame.page(self, name: Str) -> read Page? {
  claim (result is not none) == @pages.any(page => page.name == name)
  claim if result is some(found) {
    found.name == name and @pages.any(page => identical(page, found))
  }

  @pages[try @index.with_name(name)]
}

// Returns the page that a frame's bytes hold, if their selector chooses one.
pub fn Frame.page_in(self, bytes: [u8]) -> read Page? fails Refusal {
  from self
  claim never panics
  claim succeeds == (bytes.size == @size)
  claim if succeeds {
    (result is not none) == any page in @pages { page.is_in(bytes) }
  }

  claim if succeeds and result is some(found) {
    found.is_in(bytes) and any page in @pages { identical(page, found) }
  }

  check_size(bytes, @size)
  value = (try @pages.first()).selector().field.load(bytes)
  @pages[try @index.with_value(value)]
}

// Returns a frame's bytes, given a value for each signal. Bits that no signal uses are 0.
pub fn Frame.pack(self, values: [F64]) -> List<u8> fails Refusal {
  claim succeeds == (@pages.is_empty() and packing.accepts_all(@signals, values))
  claim if succeeds {
    result.size == @size and packing.carries(@signals, result, values)
  }

  claim if succeeds { packing.unused_bits_are_zero(@signals, result) }

  var bytes = List.filled(@size, u8(0))
  @pack_into(values, edit bytes)
  bytes
}

// Writes a value for each signal into the caller's bytes. Bits that no signal uses are left alone.
pub fn Frame.pack_into(self, values: [F64], edit bytes: [u8]) fails Refusal {
  claim never panics
  claim succeeds
    == (@pages.is_empty() and bytes.size == @size and packing.accepts_all(@signals, values))
  claim if succeeds { packing.carries(@signals, bytes, values) } else { bytes == old bytes }
  claim if succeeds { packing.kept_unused_bits(@signals, old bytes, bytes) }

  // The selector would choose a page whose signals hadn't been set.
  if not @pages.is_empty() { fail :has_pages(@name) }
  check_size(bytes, @size)
  @check_count(values)
  packing.check_values(@signals, values)
  packing.store_all(@signals, values, edit bytes)
}

// Returns each signal's value.
pub fn Frame.unpack(self, bytes: [u8]) -> List<F64> fails Refusal {
  claim succeeds == (bytes.size == @size)
  claim if succeeds { packing.reads_as(@signals, bytes, result) }

  var values = List.filled(@signals.size, 0.0)
  @unpack_into(bytes, edit values)
  values
}

// Writes each signal's value into the caller's list, so that a logger needn't allocate.
pub fn Frame.unpack_into(self, bytes: [u8], edit values: [F64]) fails Refusal {
  claim never panics
  claim succeeds == (bytes.size == @size and values.size == @signals.size)
  claim if succeeds {
    packing.reads_as(@signals, bytes, values)
  } else {
    identical(values, old values)
  }

  check_size(bytes, @size)
  @check_count(values)
  packing.load_all(@signals, bytes, edit values)
}

inline fn Frame.check_count(self, values: [F64]) fails Refusal {
  counts = Mismatch { expected: @signals.size, given: values.size }
  if counts.given != counts.expected { fail :wrong_count(counts) }
}
