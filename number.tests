fn reads_as(text: Str) -> Text {
  number = Number.parse(text) else return "refused"
  "{number}"
}

test reads_as {
  "12"                     => "12"
  "+1200"                  => "1200"
  "-0.050"                 => "-0.05"
  "-.5"                    => "-0.5"
  "1.e-3"                  => "0.001"
  "1.25E+3"                => "1250"
  "100e-2"                 => "1"
  "-0"                     => "0"
  "0e99999999999999999999" => "0"
  "18446744073709551615"   => "18446744073709551615"
  ""                       => "refused"
  "."                      => "refused"
  "1e"                     => "refused"
  "1,5"                    => "refused"
  "nan"                    => "refused"
  "inf"                    => "refused"
  "1e309"                  => "refused"
  "1e-310"                 => "refused"
  "1e-99999999999"         => "refused"
}

test "numbers that share a float are still told apart" {
  tenth = Number.parse("0.1") else panic("refused")
  just_over = Number.parse("0.10000000000000000001") else panic("refused")
  expect tenth.float == just_over.float
  expect just_over.is_above(tenth) and not tenth.is_above(just_over) and not tenth.is_above(tenth)
}

test "the exact number and its float agree" (digits: i32, exponent: i8) {
  number = Number.parse("{digits}e{exponent}") else panic("refused")
  expect number.float == F64.from_decimal(digits, exponent)
  expect number.top.divide_to_float(number.bottom) == number.float
  expect Number.parse("{number}") == number
}

test "every power of ten that a float holds is read exactly" {
  for power in -307..=307 {
    written = if power < 0 { "0.{"0".repeat(-power - 1)}7" } else { "7{"0".repeat(power)}" }
    expect reads_as("7e{power}") == written and reads_as("-{written}") == "-{written}"
  }
}

test "zero has no sign" {
  expect Number.parse(each("0", "-0.0")) is some(zero) and zero.float.bits() == 0
}
