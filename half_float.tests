// The value of a positive pattern, from the definition in IEEE 754.
fn defined_value(pattern: Int) -> F64 {
  (exponent, fraction) = (pattern / 1024, pattern % 1024)
  if exponent == 0 { F64(fraction).ldexp(-24) } else { F64(1024 + fraction).ldexp(exponent - 25) }
}

test "every finite half, and both sides of every tie between two of them" {
  for pattern in 0..0x7c00 {
    value = defined_value(pattern)
    expect to_physical(u16(pattern)) == value and to_physical(u16(pattern + 0x8000)) == -value
    expect to_raw(value) == pattern and to_raw(-value) == pattern + 0x8000

    tie = (value + defined_value(pattern + 1)) / 2.0
    expect to_raw(tie) == pattern + pattern % 2
    expect to_raw(tie.nextafter(0.0)) == pattern and to_raw(tie.nextafter(1e9)) == pattern + 1
  }
}

test "the infinities and every NaN unpack as themselves" {
  expect to_physical(0x7c00) == F64.infinity() and to_physical(0xfc00) == -F64.infinity()
  for pattern in 0x7c01..0x8000 {
    expect to_physical(u16(pattern)).is_nan() and to_physical(u16(pattern + 0x8000)).is_nan()
  }
}

test "a zero keeps its sign" {
  expect to_physical(0).bits() == 0 and to_physical(0x8000).bits() == u64(1) << 63
}

test "a range has to stay within the largest half" {
  expect HalfFloat.of(-65_504.0, 65_504.0) is not none
  expect HalfFloat.of(-65_505.0, 0.0) is none and HalfFloat.of(0.0, 65_504.5) is none
}

test "outside the range, only its rounded ends are accepted" {
  ratio = HalfFloat.of(0.1, 0.3) else panic("refused")
  expect [0.1, 0.3, 0.0999755859375, 0.300048828125].all(value => ratio.accepts(value))
  expect not [0.09999, 0.30001, F64.nan(), F64.infinity()].any(value => ratio.accepts(value))
}

test "the widest half refuses what would round to its ends from outside" {
  widest = HalfFloat.of(-65_504.0, 65_504.0) else panic("refused")
  expect widest.accepts(65_504.0) and widest.accepts(-65_504.0)
  expect not [65_504.01, -65_504.01, 65_520.0, -F64.infinity()].any(value => widest.accepts(value))
}
