// What a line can say after its name.

// A message calls a setting by its `title`, and says what it `expects` of a value.
pub table Setting | title: Str               | expects: Str {
  id              | "`id`"                   | "a whole number from 0 to 2^64 - 1"
  size            | "`size`"                 | "a count of bytes"
  start           | "`start`"                | "a bit's number, from 0"
  length          | "`length`"               | "a count of bits, from 1 to 64"
  order           | "`little` or `big`"      | ""
  sign            | "`signed` or `unsigned`" | ""
  half            | "`half`"                 | ""
  scale           | "`scale`"                | "a number other than 0 that a 64-bit float can hold"
  offset          | "`offset`"               | "a number that a 64-bit float can hold"
  min             | "`min`"                  | "a number that a 64-bit float can hold"
  max             | "`max`"                  | "a number that a 64-bit float can hold"
  selector        | "`selector`"             | ""
  when            | "`when`"                 | "whole numbers and rising ranges, such as 1..3,0x10"
  absent          | "`absent`"               | "a pattern of bits, as a whole number with no sign"
}

// The settings that the summary shows as they were written, with their text. They're the fractions,
// and the decimals whose floats would be printed as other numbers.
pub type Verbatim = List<(Setting, Text)>
