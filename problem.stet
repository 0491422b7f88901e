// What can be wrong with a file of definitions.

import json

// What a line can say after its name.
pub table Setting | title: Str               | expects: Str {
  id              | "`id`"                   | "a whole number from 0 to 2^64 - 1"
  size            | "`size`"                 | "a count of bytes"
  start           | "`start`"                | "a bit's number, from 0"
  length          | "`length`"               | "a count of bits, from 1 to 64"
  order           | "`little` or `big`"      | ""
  sign            | "`signed` or `unsigned`" | ""
  half            | "`half`"                 | ""
  scale           | "`scale`"                | "a number other than 0 that a 64-bit float can hold"
  offset          | "`offset`"               | "a number that a 64-bit float can hold"
  min             | "`min`"                  | "a number that a 64-bit float can hold"
  max             | "`max`"                  | "a number that a 64-bit float can hold"
}

pub type Fault =
  | unknown_word(Text)
  | missing_name
  | bad_name(Text)
  | missing(Setting)
  | repeated(Setting)
  | bad_value(Setting, Text)
  | min_above_max
  | missing_encoding
  | scaled_half
  // The two ends of what the raw values do reach, written out exactly.
  | out_of_reach(Text, Text)
  | no_step_in_range
  | too_many_steps

Fault is Shown {
  fn text(self) -> Text {
    // Words from the file are quoted, so that a control character in one can't reach a terminal.
    match self {
      :unknown_word(word) => "{json.quote(word)} doesn't belong on this line"
      :missing_name => "the name is missing"
      :bad_name(name) => "the name {json.quote(name)} has a character that can't be printed"
      :missing(setting) => "{setting.title} is missing"
      :repeated(setting) => "{setting.title} is given more than once"
      :bad_value(setting, value) =>
        "{setting.title} has to be {setting.expects}, not {json.quote(value)}"
      :min_above_max => "`min` is above `max`"
      :missing_encoding => "`scale` or `half` is missing"
      :scaled_half => "a half can't have a `scale` or an `offset`"
      :out_of_reach(low, high) =>
        "the raw values only reach from {low} to {high}, which falls short of the range"
      :no_step_in_range => "no raw value lands between `min` and `max`"
      :too_many_steps =>
        "a 64-bit float can't hold each step from `min` to `max`, so narrow the range or the offset"
    }
  }
}
