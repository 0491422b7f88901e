// Reads one line of a file, without regard to the others.
//
// Reading never stops at a fault. Whatever couldn't be read is none, and has added a fault, so the
// checks that don't depend on it can still run.

part proofs/syntax

import ./number { Number, Range, Scale }
import ./placement { ByteOrder, Length }
import ./problem { Fault, is_invisible }
import ./setting { Setting, Verbatim }
import ./values { Span, Values, covers }

must only panic explicitly

pub data Line { statement: Statement, faults: List<Fault> }

// A line with an unknown keyword is taken for a misspelled frame if it has a `size`, or else for a
// misspelled page if it has a `when`.
pub type Statement =
  | frame(FrameLine)
  | page(PageLine)
  | signal(SignalLine)
  | misspelled_frame
  | misspelled_page
  | unknown

pub data FrameLine { name: Text?, id: u64?, size: Size? }

pub data PageLine { name: Text?, values: Values? }

pub data SignalLine {
  name: Text?,
  start: Size?,
  length: Length?,
  order: ByteOrder?,
  is_signed: Bool?,
  range: Range?,
  kind: Kind?,
  // The bits that mean no reading.
  absent: u64?,
  is_selector: Bool,
  verbatim: Verbatim,
}

// A scaled signal has a scale and an offset.
pub type Kind = half | scaled(Scale, Number)

// Each setting on a line, with its value. One that was repeated has none, since either may be
// meant.
type Settings { values: Map<Setting, Text?> }

const frame_settings: List<Setting> = [:id, :size]

const page_settings: List<Setting> = [:when]

const signal_settings: List<Setting> = [
  :start,
  :length,
  :order,
  :sign,
  :half,
  :scale,
  :offset,
  :min,
  :max,
  :absent,
  :selector,
]

// Returns none for a line that's blank, or only has a comment.
pub fn read_line(content: Str) -> Line? {
  claim (result is none) == words_of(content).is_empty()

  // A line that lacks anything has a fault, so a later check can't be skipped silently.
  claim if result is some(line) and line.faults.is_empty() {
    line.statement.is_complete() and line.statement.is_written_as(words_of(content))
  }

  words = words_of(content)
  keyword = try words.first()
  var faults = List<Fault>()
  statement: Statement = match keyword {
    "frame" => :frame(read_frame(words[1..], edit faults))
    "page" => :page(read_page(words[1..], edit faults))
    "signal" => :signal(read_signal(words[1..], edit faults))
    else => {
      faults.push(:unknown_line(keyword))
      if words.any(word => word.starts_with("size=")) {
        :misspelled_frame
      } else if words.any(word => word.starts_with("when=")) {
        :misspelled_page
      } else {
        :unknown
      }
    }
  }

  Line { statement, faults }
}

fn words_of(content: Str) -> List<Str> {
  (code, _) = content.cut('#')
  code.words().list()
}

fn read_frame(words: [Str], edit faults: List<Fault>) -> FrameLine {
  claim if faults.is_empty() {
    result.name is not none and result.size is not none and result.is_written_as(words)
  }

  (name, settings) = read_words(words, frame_settings, edit faults)
  FrameLine {
    name,
    id: if settings.has(:id) { settings.read(:id, edit faults, whole_number) } else { none },
    size: settings.read(:size, edit faults, text => Size.of(try whole_number(text))),
  }
}

fn read_page(words: [Str], edit faults: List<Fault>) -> PageLine {
  claim if faults.is_empty() { result.is_complete() and result.is_written_as(words) }

  (name, settings) = read_words(words, page_settings, edit faults)
  PageLine { name, values: settings.read(:when, edit faults, value_list) }
}

fn read_signal(words: [Str], edit faults: List<Fault>) -> SignalLine {
  claim if faults.is_empty() { result.is_complete() and result.is_written_as(words) }

  (name, settings) = read_words(words, signal_settings, edit faults)
  line = SignalLine {
    name,
    start: settings.read(:start, edit faults, text => Size.of(try whole_number(text))),
    length: settings.read(:length, edit faults, text => Length.of(try whole_number(text))),
    order: settings.read(:order, edit faults, text => ByteOrder.from_name(text)),
    is_signed: settings.read(:sign, edit faults, text => some(text == "signed")),
    range: read_range(settings, edit faults),
    kind: read_kind(settings, edit faults),
    absent: read_absent(settings, edit faults),
    is_selector: settings.has(:selector),
    verbatim: settings.verbatim(),
  }

  // Taking the numbers first spares the prover a long search.
  prove if faults.is_empty() {
    line.range is some(range) and is_range_given(words[1..], range)
  }

  prove if faults.is_empty() { line.kind is some(kind) and is_kind_given(words[1..], kind) }
  line
}

fn read_range(settings: Settings, edit faults: List<Fault>) -> Range? {
  claim faults.size >= old faults.size
  claim if faults.is_empty() and not settings.has_repeats() { result is not none }

  low = settings.read(:min, edit faults, Number.parse)
  high = settings.read(:max, edit faults, Number.parse)
  range = Range { min: try low, max: try high }
  if range.min.is_above(range.max) {
    faults.push(:min_above_max)
    return none
  }

  range
}

fn read_kind(settings: Settings, edit faults: List<Fault>) -> Kind? {
  claim faults.size >= old faults.size
  claim if faults.is_empty() and not settings.has_repeats() { result is not none }

  if settings.has(:half) {
    if not settings.has(:scale) and not settings.has(:offset) { return :half }
    faults.push(:scaled_half)
    return none
  }

  var scale: Scale? = none, offset: Number? = Number.zero()
  if settings.has(:scale) {
    scale = settings.read(:scale, edit faults, text => Scale.of(try Number.parse(text)))
  } else {
    faults.push(:missing_encoding)
  }

  if settings.has(:offset) { offset = settings.read(:offset, edit faults, Number.parse) }
  :scaled(try scale, try offset)
}

fn read_absent(settings: Settings, edit faults: List<Fault>) -> u64? {
  if not settings.has(:absent) { return none }
  if settings.has(:half) {
    faults.push(:absent_on_half)
    return none
  }

  settings.read(:absent, edit faults, whole_number)
}

// Splits a line's words into its name and its settings.
fn read_words(words: [Str], allowed: [Setting], edit faults: List<Fault>) -> (Text?, Settings) {
  if words.is_empty() or words[0].has('=') {
    faults.push(:missing_name)
    return (none, read_settings(words, allowed, edit faults))
  }

  (read_name(words[0], edit faults), read_settings(words[1..], allowed, edit faults))
}

fn read_name(word: Str, edit faults: List<Fault>) -> Text? {
  // U+FFFD stands for bytes that weren't UTF-8, so no caller could ask for the name as it was
  // written.
  if word.char_list()
      .any(char => char.is_unsafe_to_print() or is_invisible(char) or char == '\u{fffd}') {
    faults.push(:bad_name(word))
    return none
  }

  word
}

fn read_settings(words: [Str], allowed: [Setting], edit faults: List<Fault>) -> Settings {
  claim faults.size >= old faults.size
  claim if faults.is_empty() { not result.has_repeats() and result.are_from(words) }

  var values = Map<Setting, Text?>()
  for at, word in words {
    invariant if faults.is_empty() {
      not Settings { values }.has_repeats() and Settings { values }.are_from(words[..at])
    }

    if setting_of(word) is some((setting, value)) and allowed.has(setting) {
      if values.has(setting) {
        faults.push(:repeated(setting))
        values[setting] = none
      } else {
        values[setting] = value
      }
    } else {
      faults.push(:unknown_word(word))
    }
  }

  Settings { values }
}

// A setting is `key=value`, or a single word that is its own value.
fn setting_of(word: Str) -> (Setting, Str)? {
  claim if result is some((setting, value)) {
    match setting {
      :order => value == word and (word == "little" or word == "big")
      :sign => value == word and (word == "signed" or word == "unsigned")
      :half | :selector => word == setting.name
      else => word == setting.name + "=" + value
    }
  }

  match word {
    "little" | "big" => (:order, word)
    "signed" | "unsigned" => (:sign, word)
    "half" => (:half, word)
    "selector" => (:selector, word)
    else => {
      (key, value) = word.cut('=')
      setting = try Setting.from_name(key)
      if setting is :order | :sign | :half | :selector { none } else { (setting, try value) }
    }
  }
}

fn Settings.has(self, setting: Setting) -> Bool { @values.has(setting) }

fn Settings.verbatim(self) -> Verbatim {
  @values.filter_map((setting, value) => {
    text = try value
    if text.has('/') or number.is_misprinted(text) { (setting, text) } else { none }
  })
}

fn Settings.read<T: Owned>(
  self,
  setting: Setting,
  edit faults: List<Fault>,
  parse: fn(Str) -> T?,
) -> T? {
  given = @values.get(setting) else {
    faults.push(:missing(setting))
    return none
  }

  text = try given
  value = parse(text)
  if value is none { faults.push(:bad_value(setting, text)) }
  value
}

// Reads a list such as 1..3,0x10.
fn value_list(text: Str) -> Values? {
  var spans = List<Span>()
  for item in text.split(',') {
    (from, to) = item.cut_text("..")
    (first, last) = (try whole_number(from), try whole_number(to else from))
    if first > last { return none }
    spans.push(Span { first, last })
  }

  Values.of(spans)
}

// Reads a number in decimal, or in hex after 0x.
fn whole_number(text: Str) -> u64? {
  if text.lower_ascii().strip_prefix("0x") is some(digits) {
    return digits.bytes.parse_digits_u64(16)
  }

  text.to_u64()
}
