// What can be wrong with a file of definitions.

import error
import unicode
import ./setting { Setting }

// Every problem in a file, in the order of its lines.
pub data Rejected { problems: List<Problem> }

Rejected is Shown {
  fn text(self) -> Text { @problems.map(problem => "{problem}").join("\n") }
}

// Lines count from 1.
pub data Problem { line: Int, fault: Fault }

Problem is Shown {
  fn text(self) -> Text { "line {@line}: {@fault}" }
}

// A bit that a signal wanted, and the line of the signal that already has it.
pub data Overlap { bit: Int, line: Int }

// A selector's value that a page wanted, and the first line that already has it.
pub data Repeat { value: u64, line: Int }

pub type Fault =
  | unknown_line(Text)
  | outside_any_frame
  // These two have the line that used the name or the id first.
  | name_in_use(Int)
  | id_in_use(Int)
  | unknown_word(Text)
  | missing_name
  | bad_name(Text)
  | missing(Setting)
  | repeated(Setting)
  | bad_value(Setting, Text)
  | min_above_max
  | missing_encoding
  | scaled_half
  // The two ends of what the raw values do reach, written out exactly.
  | out_of_reach(Text, Text)
  | no_step_in_range
  | one_step_in_range
  | too_many_steps
  | half_length
  | half_range
  | half_too_narrow
  | negative_unsigned_half
  // How many bytes the frame would need.
  | outside_frame(Int)
  | overlap(Overlap)
  | bad_selector
  // The line of the frame's first selector.
  | second_selector(Int)
  | selector_in_page
  | page_outside_any_frame
  | no_selector
  // One of the page's values that the selector's range doesn't include.
  | value_out_of_range(u64)
  | value_in_use(Repeat)
  | absent_on_half
  // How many bits the signal has.
  | absent_too_wide(Int)
  // The value that the pattern also stands for, written out exactly.
  | absent_in_range(Text)

Fault is Shown {
  fn text(self) -> Text {
    match self {
      :unknown_line(word) =>
        "a line has to begin with `frame`, `page` or `signal`, not {quoted(word)}"
      :outside_any_frame => "there's no `frame` line above this signal"
      :name_in_use(line) => "the name is already used on line {line}"
      :id_in_use(line) => "the id is already used on line {line}"
      :unknown_word(word) => "{quoted(word)} doesn't belong on this line"
      :missing_name => "the name is missing"
      :bad_name(name) => "the name {quoted(name)} has a character that can't be printed"
      :missing(setting) => "{setting.title} is missing"
      :repeated(setting) => "{setting.title} is given more than once"
      :bad_value(setting, value) =>
        "{setting.title} has to be {setting.expects}, not {quoted(value)}"
      :min_above_max => "`min` is above `max`"
      :missing_encoding => "`scale` or `half` is missing"
      :scaled_half => "a half can't have a `scale` or an `offset`"
      :out_of_reach(low, high) =>
        "the raw values only reach from {low} to {high}, which falls short of the range"
      :no_step_in_range => "no raw value lands between `min` and `max`"
      :one_step_in_range => "only one raw value lands between `min` and `max`, so use a finer scale"
      :too_many_steps =>
        "a 64-bit float can't hold each step from `min` to `max`, so narrow the range or the offset"
      :half_length => "a half has to be 16 bits long"
      :half_range => "a half only reaches from -65504 to 65504, which falls short of the range"
      :half_too_narrow => "`min` and `max` round to the same half, so use other units or a `scale`"
      :negative_unsigned_half => "an unsigned half can't have a negative `min`"
      :outside_frame(size) =>
        "the signal runs past the end of its frame, which would need `size={size}`"
      :overlap(overlap) => "bit {overlap.bit} already belongs to the signal on line {overlap.line}"
      :bad_selector => "a selector has to be unsigned, with a scale of 1 and an offset of 0"
      :second_selector(line) => "the frame already has a selector, on line {line}"
      :selector_in_page => "a selector has to be above its frame's pages"
      :page_outside_any_frame => "there's no `frame` line above this page"
      :no_selector => "the frame has no `selector` signal above this page"
      :value_out_of_range(value) => "the value {value} is outside the selector's range"
      :value_in_use(repeat) =>
        "the value {repeat.value} already belongs to the page on line {repeat.line}"
      :absent_on_half => "a half can't have `absent`"
      :absent_too_wide(length) =>
        "`absent` doesn't fit in the signal's {length.with_noun("bit", "bits")}"
      :absent_in_range(value) =>
        "`absent` is also the reading {value}, so narrow the range or use another pattern"
    }
  }
}

// Whether a character shows as nothing, or as a gap.
pub fn is_invisible(char: Char) -> Bool { unicode.is_default_ignorable(char) or char.is_space() }

// Shows a word from the file, with escapes for the characters that could act on a terminal, and for
// those that can't be seen.
fn quoted(word: Str) -> Text {
  var shown = ""
  for char in error.printable(word, max_bytes: Int.max_value()).chars {
    if is_invisible(char) { shown.add("\\u\{{Int(char).hex(1)}}") } else { shown.push_char(char) }
  }

  "\"{shown}\""
}
