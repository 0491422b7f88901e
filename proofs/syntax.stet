// What the claims in syntax.stet mean by a line that has every setting, each as its words give it.

part of syntax

pub spec fn Statement.is_complete(self) -> Bool {
  match self {
    :frame(header) => header.name is not none and header.size is not none
    :page(header) => header.is_complete()
    :signal(declared) => declared.is_complete()
    :misspelled_frame | :misspelled_page | :unknown => false
  }
}

pub spec fn PageLine.is_complete(self) -> Bool { @name is not none and @values is not none }

pub spec fn SignalLine.is_complete(self) -> Bool {
  @name is not none
    and @start is not none
    and @length is not none
    and @order is not none
    and @is_signed is not none
    and @range is not none
    and @kind is not none
}

spec fn Statement.is_written_as(self, words: [Str]) -> Bool {
  keyword = words.first() else return false
  match self {
    :frame(header) => keyword == "frame" and header.is_written_as(words[1..])
    :page(header) => keyword == "page" and header.is_written_as(words[1..])
    :signal(declared) => keyword == "signal" and declared.is_written_as(words[1..])
    :misspelled_frame | :misspelled_page | :unknown => false
  }
}

// The first word is the name, and the rest are settings.
spec fn FrameLine.is_written_as(self, words: [Str]) -> Bool {
  name = words.first() else return false
  @name == name
    and @id == whole_given(words[1..], :id)
    and @size is some(size)
    and whole_given(words[1..], :size) is some(n)
    and n == size
}

pub spec fn PageLine.has(self, value: Int) -> Bool {
  @values is some(values) and covers(values.spans, value)
}

spec fn PageLine.is_written_as(self, words: [Str]) -> Bool {
  name = words.first() else return false
  @name == name and given(words[1..], :when) is some(text) and @values == value_list(text)
}

spec fn SignalLine.is_written_as(self, words: [Str]) -> Bool {
  name = words.first() else return false
  rest = words[1..]
  @name == name
    and @start is some(start)
    and whole_given(rest, :start) is some(first)
    and first == start
    and @length is some(length)
    and whole_given(rest, :length) is some(count)
    and count == length
    and @order is some(order)
    and given(rest, :order) == order.name
    and @is_signed is some(is_signed)
    and given(rest, :sign) == (if is_signed { "signed" } else { "unsigned" })
    and @range is some(range)
    and is_range_given(rest, range)
    and @kind is some(kind)
    and is_kind_given(rest, kind)
    and is_absent_given(rest, @absent)
    and @is_selector == (given(rest, :selector) is not none)
}

spec fn is_range_given(words: [Str], range: Range) -> Bool {
  is_number_given(words, :min, range.min)
    and is_number_given(words, :max, range.max)
    and range.min.exact().is_at_most(range.max.exact())
}

spec fn is_kind_given(words: [Str], kind: Kind) -> Bool {
  says_half = given(words, :half) is not none
  has_offset = given(words, :offset) is not none
  match kind {
    :half => says_half and not has_offset and given(words, :scale) is none
    :scaled(scale, offset) => not says_half
      and is_number_given(words, :scale, scale)
      and if has_offset { is_number_given(words, :offset, offset) } else { offset.is_zero() }
  }
}

spec fn is_absent_given(words: [Str], absent: u64?) -> Bool {
  text = given(words, :absent) else return absent is none
  absent is not none and absent == whole_number(text) and given(words, :half) is none
}

spec fn is_number_given(words: [Str], setting: Setting, number: Number) -> Bool {
  given(words, setting) is some(text)
    and Number.parse(text) is some(found)
    and identical(found, number)
}

spec fn whole_given(words: [Str], setting: Setting) -> u64? {
  whole_number(try given(words, setting))
}

// The value that the words give a setting.
spec fn given(words: [Str], setting: Setting) -> Str? {
  claim if result is some(value) and setting is :sign { value == "signed" or value == "unsigned" }

  last = try words.last()
  if setting_of(last) is some((found, value)) and found == setting { return value }
  given(words[..words.size - 1], setting)
}

spec fn Settings.are_from(self, words: [Str]) -> Bool {
  every setting: Setting {
    match given(words, setting) {
      some(value) => @values.get(setting) is some(some(text)) and text == value
      none => not @values.has(setting)
    }
  }
}

spec fn Settings.has_repeats(self) -> Bool {
  any setting: Setting { @values.get(setting) is some(none) }
}
