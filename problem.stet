// What can be wrong with a file of definitions.

pub type Fault =
  | zero_scale
  // What the raw values do reach, written out exactly.
  | out_of_reach(Text, Text)
  | no_step_in_range
  | too_many_steps

Fault is Shown {
  fn text(self) -> Text {
    match self {
      :zero_scale => "the scale can't be zero"
      :out_of_reach(low, high) => "the raw values only reach from {low} to {high}"
      :no_step_in_range => "no raw value lands between min and max"
      :too_many_steps =>
        "a 64-bit float can't hold each step from min to max, so narrow the range or the offset"
    }
  }
}
