fn reads_as(text: Str) -> Text {
  number = Number.parse(text) else return "refused"
  "{number}"
}

test reads_as {
  "12"                     => "12"
  "+1200"                  => "1200"
  "-0.050"                 => "-0.05"
  "-.5"                    => "-0.5"
  "1.e-3"                  => "0.001"
  "1.25E+3"                => "1250"
  "100e-2"                 => "1"
  "-0"                     => "0"
  "0e99999999999999999999" => "0"
  "18446744073709551615"   => "18446744073709551615"
  ""                       => "refused"
  "."                      => "refused"
  "1e"                     => "refused"
  "1,5"                    => "refused"
  "nan"                    => "refused"
  "inf"                    => "refused"
  "1e309"                  => "refused"
  "1e-310"                 => "refused"
  "1e-99999999999"         => "refused"
}

test reads_as {
  "100/255"       => "20/51"
  "3.3/4095"      => "11/13650"
  "-160/+9"       => "-160/9"
  "1e-3/7E2"      => "1/700000"
  "2/8"           => "0.25"
  "6/2"           => "3"
  "1/.0625"       => "16"
  "3/9375"        => "0.00032"
  "-0/5"          => "0"
  "1/0"           => "refused"
  "0/0"           => "refused"
  "1/-2"          => "refused"
  "-1/-2"         => "refused"
  "1/2/3"         => "refused"
  "1//2"          => "refused"
  "/2"            => "refused"
  "1/"            => "refused"
  "0x10/2"        => "refused"
  "1/inf"         => "refused"
  // The quotient and both of its parts have to be in a float's normal range.
  "1e300/1e-300"  => "refused"
  "1e300/3e-300"  => "refused"
  "1e-300/1e10"   => "refused"
  "1e-300/3e10"   => "refused"
  "1e-300/3e300"  => "refused"
  "1e309/1e10"    => "refused"
  "1e-310/1e-300" => "refused"
}

test "a quotient is judged by its float at the ends of the normal range, as a decimal is" {
  expect Number.parse("4.4501477170144024e-308/2")?.float == F64.smallest_normal()
  expect Number.parse("6.6752215755216037e-308/3")?.float == F64.smallest_normal()
  expect Number.parse("6.6752215755216031e-308/3") is none
  expect Number.parse("5.3930794045869474e307/0.3")?.float == F64.max_value()
  expect Number.parse("5.3930794045869475e307/0.3") is none
}

type Positive = u32 where it > 0

test "a fraction means its quotient, and has the nearest float" (top: i32, bottom: Positive) {
  number = Number.parse("{top}/{bottom}") else panic("refused")
  expect number.top.mul_int(bottom) == number.bottom.mul_int(top)
  expect number.float == F64(top) / F64(bottom)
  expect number.is_whole() == (Int(top) % bottom == 0)
}

test "a number is the same however it's written" (
  top: i32,
  bottom: Positive,
  factor: Positive,
  power: i8,
) {
  number = Number.parse("{top}e{power}/{bottom}") else panic("refused")
  expect Number.parse("{Int(top) * factor}/{i128(bottom) * factor}e{-Int(power)}") == number
  expect Number.parse("{number}") == number
  expect Number.parse("{Int(top) * factor}e{power}/{factor}") == Number.parse("{top}e{power}")
}

test "any power of 2 or 5 divides into a decimal, and a third of that isn't one" {
  for base in [2, 5] {
    for power in 0..400 {
      bottom = Integer.from_int(base).pow(power)
      units = Integer.from_int(10 / base).pow(power)
      expect Number.parse("1/{bottom}") == Number.parse("{units}e-{power}")
      expect reads_as("7/{bottom.mul_int(21)}") == "1/{bottom.mul_int(3)}"
    }
  }
}

test "numbers that share a float are still told apart" {
  tenth = Number.parse("0.1") else panic("refused")
  just_over = Number.parse("0.10000000000000000001") else panic("refused")
  expect tenth.float == just_over.float
  expect just_over.is_above(tenth) and not tenth.is_above(just_over) and not tenth.is_above(tenth)
}

test "the exact number and its float agree" (digits: i32, exponent: i8) {
  number = Number.parse("{digits}e{exponent}") else panic("refused")
  expect number.float == F64.from_decimal(digits, exponent)
  expect number.top.divide_to_float(number.bottom) == number.float
  expect Number.parse("{number}") == number
}

test "every power of ten that a float holds is read exactly" {
  for power in -307..=307 {
    written = if power < 0 { "0.{"0".repeat(-power - 1)}7" } else { "7{"0".repeat(power)}" }
    expect reads_as("7e{power}") == written and reads_as("-{written}") == "-{written}"
  }
}

test "zero has no sign" {
  expect Number.parse(each("0", "-0.0")) is some(zero) and zero.float.bits() == 0
}
