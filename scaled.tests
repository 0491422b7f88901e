import ./decimal
import ./number_helpers { exact }
import ./placement { Length }

// The numbers are the scale, the offset, the min and the max.
fn scaled(length: Length, is_signed: Bool, numbers: Str) -> Scaled {
  [scale, offset, low, high] = numbers.words().map(word => exact(word)) else panic("four numbers")
  Scaled(Width { length, is_signed }, Grid(scale, offset, Range { min: low, max: high }))
}

fn verdict(length: Length, is_signed: Bool, numbers: Str) -> Text {
  signal = scaled(length, is_signed, numbers) catch fault {
    return match fault {
      :out_of_reach(low, high) => "reaches {low} to {high}"
      :no_step_in_range => "no step"
      :one_step_in_range => "one step"
      :too_many_steps => "too many steps"
      else => "{fault}"
    }
  }

  "{signal.first}..{signal.last}"
}

test verdict {
  8, false, "1 -40 -40 215"                     => "0..255"
  8, false, "1 -40 -41 215"                     => "reaches -40 to 215"
  8, false, "1 -40 -40 215.000000000000000001"  => "reaches -40 to 215"
  8, true, "0.1 0 -12.8 12.7"                   => "-128..127"
  8, true, "0.1 0 -12.8 12.8"                   => "reaches -12.8 to 12.7"
  2, false, "0.3 0 0 0.9"                       => "0..3"
  8, true, "-0.5 10 -53.5 74"                   => "-128..127"
  8, true, "-0.5 10 -54 74"                     => "reaches -53.5 to 74"
  8, false, "4 0 1 10"                          => "1..2"
  8, false, "4 0 8 8"                           => "2..2"
  8, false, "4 0 5 7"                           => "no step"
  64, false, "1 0 0 9007199254740992"           => "0..9007199254740992"
  64, false, "1 0 0 9007199254740993"           => "too many steps"
  64, false, "1 0 0 18446744073709551616"       => "reaches 0 to 18446744073709551615"
  48, false, "0.001 0 0 281474976710.655"       => "0..281474976710655"
  8, false, "1 1e20 1e20 100000000000000000255" => "too many steps"
  8, false, "1e307 -1.7e308 -1.7e308 1.7e308"   => "too many steps"
}

// Each limit of floats is tried from both sides, and with each number that it depends on.
test verdict {
  // 2^48 steps, counting the larger end and the offset without their signs.
  64, true, "0.001 1e15 0 1"                     => "too many steps"
  64, true, "0.001 -1e15 0 1"                    => "too many steps"
  64, true, "0.5 0 0 140737488355328"            => "0..281474976710656"
  64, true, "0.5 0 0 140737488355328.1"          => "too many steps"
  64, true, "-0.5 0 -140737488355328 0"          => "0..281474976710656"
  64, true, "-0.5 0 -140737488355328.1 0"        => "too many steps"
  64, true, "0.5 -140737488355327 0 1"           => "281474976710654..281474976710656"
  64, true, "0.5 -140737488355327 0 1.1"         => "too many steps"
  // 2^53, if the scale and the offset are both whole, however they're written.
  64, false, "1 0.5 0.5 9007199254740000"        => "too many steps"
  64, false, "1.5 0 0 9007199254740000"          => "too many steps"
  64, false, "10e-1 2.00 2.5 9007199254740990"   => "1..9007199254740988"
  64, false, "10e-1 2.00 2.5 9007199254740990.5" => "too many steps"
  64, false, "2 0 0 9007199254740994"            => "too many steps"
  // Half the largest float.
  8, false, "1e307 0 0 8.98e307"                 => "0..8"
  8, false, "1e307 0 0 8.99e307"                 => "too many steps"
  8, false, "1e307 -5e307 0 4e307"               => "too many steps"
}

test verdict {
  8, false, "1/7 0 0 37"                         => "reaches 0 to 255/7"
  8, false, "1/7 0 0 255/7"                      => "0..255"
  8, false, "1/7 0 0 36.42857142857142857143"    => "reaches 0 to 255/7"
  8, false, "1/7 0 0 36.42857142857142857142"    => "0..254"
  8, false, "2/8 0 0 64"                         => "reaches 0 to 63.75"
  8, false, "0.25 0 0 64"                        => "reaches 0 to 63.75"
  8, true, "1/6 -1/3 0 21"                       => "reaches -65/3 to 125/6"
  8, false, "1/6 0 0 300/7"                      => "reaches 0 to 42.5"
  8, false, "1/3 0 0.34 0.66"                    => "no step"
  64, false, "6/2 0 0 9007199254740990"          => "0..3002399751580330"
  64, false, "3 0 0 9007199254740990"            => "0..3002399751580330"
  64, false, "0.3/0.1 14/7 7/3 9007199254740990" => "1..3002399751580329"
  64, false, "7/3 0 0 9007199254740990"          => "too many steps"
  64, false, "1/3 0 0 281474976710656/3"         => "0..281474976710656"
  64, false, "1/3 0 0 281474976710657/3"         => "too many steps"
}

test "half the largest float is the first span that's too large" {
  largest = Integer.from_float(F64.max_value()) else panic("it's finite")
  expect verdict(8, false, "1e307 0 0 {largest.shr(1).sub_int(1)}") == "0..8"
  expect verdict(8, false, "1e307 0 0 {largest.shr(1)}") == "too many steps"
}

test "a step comes out as the decimal that a person would write" {
  volts = scaled(12, false, "0.1 -0.2 -0.2 409.3")
  for raw in 0..4096 {
    expect volts.to_physical(raw) == F64.from_decimal(raw - 2, -1)
  }
}

test "a value goes to the nearest step in the range" {
  coarse = scaled(8, false, "4 0 1 23")
  expect [1.0, 5.9, 6.1, 10.0, 14.0, 23.0].map(value => coarse.to_raw(value)) == [1, 1, 2, 2, 4, 5]
}

test "a raw value outside the range is reported as it is" {
  expect scaled(8, false, "0.5 0 0 100").to_physical(255) == 127.5
  expect scaled(8, true, "0.5 0 0 10").to_physical(-128) == -64.0
  expect scaled(64, false, "-2 4096 0 9").to_physical(u64(1) << 63) == -18_446_744_073_709_547_520.0
  expect scaled(64, false, "1 0 0 9").to_physical(u64.max_value()) == 18_446_744_073_709_551_616.0
}

// The powers of ten are on both sides of where `formula_of` stops using whole numbers.
test "any raw value unpacks as raw * scale + offset" (bits: u64, step: Step, base: i8, power: i8) {
  numbers = "{step}e{power} {base}e{power} {base}e{power} {base}e{power}"
  for is_signed in [false, true] {
    raw = if is_signed { i128(Int.wrap(bits)) } else { i128(bits) }
    expected = exact("{raw * step + base}e{power}").float
    span = exact("{max(raw * step, -raw * step) + Int(base).abs()}e{power}").float
    expect (scaled(64, is_signed, numbers).to_physical(raw) - expected).abs() <= span * 1e-15
  }
}

type Step = i8 where it != 0

type Bottom = u8 where it > 0

test "small grids agree with trying every raw value" (
  scale: Step,
  offset: i8,
  a: i8,
  b: i8,
  bottom: Bottom,
) {
  unit = each("e-2", "/{bottom}")
  (low, high) = (Int(min(a, b)), Int(max(a, b)))
  for is_signed in [false, true] {
    raws = List.filled_by(16, i => if is_signed { i - 8 } else { i })
    values = raws.map(raw => raw * scale + offset)
    is_reached = values.any(value => value <= low) and values.any(value => value >= high)
    inside = raws.filter(raw => low <= raw * scale + offset <= high)
    found = verdict(4, is_signed, "{scale}{unit} {offset}{unit} {low}{unit} {high}{unit}")
    if not is_reached {
      expect found.starts_with("reaches")
    } else if inside.is_empty() {
      expect found == "no step"
    } else if inside.size == 1 and low < high {
      expect found == "one step"
    } else {
      expect found == "{inside[0]}..{inside[inside.size - 1]}"
    }
  }
}

// The range is as wide as is allowed, or nearly, which is where floats come closest to losing a
// step.
test "each step in a range survives the trip to a float" (
  digits: u64,
  power: i8,
  shift: i32,
  pick: u64,
) {
  step = Integer.from_i128(i128(digits) + 1)
  offset = step.mul_int(shift).add_int(Int(pick % 7))
  limit = step.mul_int(max_rounded_steps).sub(offset.abs())
  signal = scaled(64, true, "{step}e{power} {offset}e{power} -{limit}e{power} {limit}e{power}")
  inward = Int(pick % (1 << 47))
  for near in 0..50 {
    for raw in [signal.first + near, signal.last - near, signal.last - inward - near] {
      value = signal.to_physical(raw)
      expect signal.min <= value <= signal.max
      expect signal.to_raw(value) == raw
    }
  }
}

// The range is as wide as is allowed, and a long bottom is too much for `whole_formula`.
test "each step of a fraction survives the trip to a float" (
  top: u32,
  bottom: u64,
  shift: i32,
  is_reversed: Bool,
) {
  (step, unit) = (Int(top) + 1, i128(bottom) + 1)
  limit = i128(step) * max_rounded_steps - Int(shift).abs()
  scale = if is_reversed { -step } else { step }
  signal = scaled(64, true, "{scale}/{unit} {shift}/{unit} -{limit}/{unit} {limit}/{unit}")
  for near in 0..50 {
    for raw in [signal.first + near, signal.last - near, near] {
      value = signal.to_physical(raw)
      expect (value - exact("{i128(raw) * scale + shift}/{unit}").float).abs()
        <= signal.scale.abs() / 8.0
      expect signal.to_raw(value) == raw
    }
  }
}

type Tenths = Int where 0 <= it <= 9

// This doesn't know the limits. It only asks that no scaling that gets past them loses a step.
test "a scaling that's accepted keeps its steps apart" (step: Step, tenths: Tenths) {
  for scale in ["{step}", "{step}.{tenths}", "{step}e-3"] {
    for offset_bits in [0, 30, 44, 48, 50, 52, 53, 56] {
      for end_bits in [10, 38, 44, 48, 50, 52, 53, 56] {
        (offset, end) = ("{(1 << offset_bits) - 1}.{tenths}", (1 << end_bits) - 1)
        signal = scaled(64, true, "{scale} {offset} -{end} {end}") catch _ { continue }
        for near in 0..8 {
          for raw in [signal.first + near, signal.last - near] {
            expect signal.to_raw(signal.to_physical(raw)) == raw
          }
        }
      }
    }
  }
}

test "whole numbers are exact all the way to 2^53" {
  counter = scaled(64, true, "1 0 -9007199254740992 9007199254740992")
  for raw in [-(1 << 53), (1 << 52) + 1, (1 << 53) - 1, 1 << 53] {
    expect counter.to_raw(counter.to_physical(raw)) == raw
  }
}

type Closeness = Int where 1 <= it <= 30

// Each end of the range stops short of a step by a hair, which floats may be too coarse to show.
test "a step outside the range unpacks outside it, on its own side" (
  step: Step,
  base: i8,
  start: i16,
  closeness: Closeness,
) {
  (before, after) = (Int(start), Int(start) + 3)
  (low, high) = if step > 0 { (before, after) } else { (after, before) }
  tenth = decimal.power_of_ten(closeness)
  ends = [(low, 1), (high, -1)].map(((raw, hair)) => tenth.mul_int(raw * step + base).add_int(hair))
  power = -1 - closeness
  signal = scaled(32, true, "{step}e-1 {base}e-1 {ends[0]}e{power} {ends[1]}e{power}")

  expect signal.to_physical(low) < signal.min and signal.to_physical(high) > signal.max
  for raw in before..=after {
    value = signal.to_physical(raw)
    expect (value - F64.from_decimal(raw * step + base, -1)).abs() <= 1e-9
    if before < raw < after { expect signal.to_raw(value) == raw }
  }
}
