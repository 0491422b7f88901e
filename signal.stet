// A compiled signal, which packs its value into a frame's bytes and unpacks it again.

import half { F16 }
import ./ends { EndWarning }
import ./field { Field }
import ./half_float { HalfFloat, is_within_halves, rounded }
import ./plain
import ./scaled { Scaled }
import ./setting { Verbatim }
import ./values { Values }

must only panic explicitly

// Why a value or a frame's bytes were refused.
pub type Refusal =
  | wrong_size(Mismatch)
  | wrong_count(Mismatch)
  // These two have the signal's name and the value.
  | out_of_range(Text, F64)
  | too_wide(Text, i128)
  // The frame's name.
  | has_pages(Text)
  // The page's name, and the selector's value that isn't one of the page's.
  | wrong_page(Text, i128)
  // What a page gives in place of `wrong_count`, with its name.
  | wrong_page_count(Text, Mismatch)

pub data Mismatch { expected: Size, given: Size }

Refusal is Shown {
  fn text(self) -> Text {
    match self {
      :wrong_size(sizes) =>
        "the frame has {sizes.expected.with_noun("byte", "bytes")}, not {sizes.given}"
      :wrong_count(counts) =>
        "the frame has {counts.expected.with_noun("signal", "signals")}, not {counts.given}"
      :out_of_range(name, value) => "{value} is outside the range of {name}"
      :too_wide(name, raw) => "the raw value {raw} doesn't fit in {name}"
      :has_pages(name) => "the frame {name} has pages, so it has to be packed as one of them"
      :wrong_page(name, value) => "the selector's value {value} doesn't choose the page {name}"
      :wrong_page_count(name, counts) =>
        "the page {name} has {counts.expected.with_noun("signal", "signals")}, not {counts.given}"
    }
  }
}

pub type Encoding = scaled(Scaled) | half(HalfFloat)

// What the summary shows of a signal, and packing has no use for. A list inside Scaled would make
// unpacking a tenth slower.
internal data Remarks { verbatim: Verbatim = [], end_warnings: List<EndWarning> = [] }

// What a page's own signals know of it: they mean something only while the selector holds one of
// these values.
internal data Condition { page: Text, selector: Field, values: Values }

pub type Signal {
  pub readonly name: Text,
  pub readonly is_selector: Bool,
  internal readonly field: Field,
  internal readonly encoding: Encoding,
  internal readonly remarks: Remarks,
  // Only a page's own signal has one.
  internal readonly condition: Frozen<Condition>? = none,
}
  claim suits(@encoding, @field)
  claim if @condition is some(condition) { condition.selector.frame_size == @field.frame_size }

// Whether each raw value that the encoding makes fits the field.
internal spec fn suits(encoding: Encoding, field: Field) -> Bool {
  match encoding {
    :scaled(steps) => steps.fits(field.width())
    :half(_) => field.placement.length == half_float.length and not field.is_signed
  }
}

internal fn Signal.new(
  name: Str,
  field: Field,
  take encoding: Encoding,
  take remarks: Remarks,
  is_selector: Bool = false,
) -> Signal {
  proved require suits(encoding, field)

  Signal { name, is_selector, field, encoding, remarks }
}

internal fn Signal.with_condition(take self, take condition: Frozen<Condition>) -> Signal {
  proved require condition.selector.frame_size == @field.frame_size

  Signal { ..self, condition }
}

// Returns the declared min and max.
pub fn Signal.range(self) -> (F64, F64) {
  claim if @encoding is :scaled(steps) { identical(result, (steps.min, steps.max)) }
  claim if @encoding is :half(halves) { identical(result, (halves.min, halves.max)) }

  match @encoding {
    :scaled(steps) => (steps.min, steps.max)
    :half(halves) => (halves.min, halves.max)
  }
}

// The raw value that means no reading, if it has one.
internal fn Signal.absent(self) -> i128? {
  if @encoding is :scaled(steps) { steps.absent } else { none }
}

// Whether `pack` takes this value. A logger can ask it of a value that was unpacked.
pub inline fn Signal.accepts(self, value: F64) -> Bool {
  spec is_in_range = @range().0 <= value <= @range().1
  spec is_rounded_end = value == rounded(@range().0) or value == rounded(@range().1)

  claim if value.is_nan() {
    result == (@absent() is not none)
  } else {
    result == (is_in_range or (@encoding is :half(_) and is_rounded_end))
  }

  claim if result and @encoding is :half(_) {
    is_within_halves(value) and is_within_halves(rounded(value))
  }

  match @encoding {
    :scaled(steps) => steps.accepts(value)
    :half(halves) => halves.accepts(value)
  }
}

// Writes a physical value into a frame's bytes. NaN is written as the signal's `absent` pattern.
pub fn Signal.pack(self, value: F64, edit bytes: [u8]) fails Refusal {
  claim never panics
  claim succeeds == (@is_in(old bytes) and @accepts(value))
  claim if succeeds { @changed_only_itself(old bytes, bytes) } else { bytes == old bytes }
  claim if succeeds {
    match @encoding {
      :scaled(steps) => @field.load(bytes) == steps.to_raw(value)
      :half(_) => @field.load(bytes) == F16.from_f64(value).bits()
    }
  }

  @check_is_in(bytes)
  if not @accepts(value) { fail :out_of_range(@name, value) }
  @field.store(@to_raw(value), edit bytes)
}

// Reads a physical value from a frame's bytes. It may be outside the signal's range, and the
// signal's `absent` pattern is read as NaN.
pub fn Signal.unpack(self, bytes: [u8]) -> F64 fails Refusal {
  claim never panics
  claim succeeds == @is_in(bytes)
  claim if succeeds { identical(result, @to_physical(@field.load(bytes))) }

  @check_is_in(bytes)
  @to_physical(@field.load(bytes))
}

inline fn Signal.check_is_in(self, bytes: [u8]) fails Refusal {
  check_size(bytes, @field.frame_size)
  if @condition is some(condition) { condition.value.check(bytes) }
}

fn Condition.check(self, bytes: [u8]) fails Refusal {
  proved require bytes.size == @selector.frame_size

  check_choice(@page, @values, @selector.load(bytes))
}

internal inline fn check_choice(page: Str, values: Values, value: i128) fails Refusal {
  if not values.has(value) { fail :wrong_page(page, value) }
}

// Writes any raw value that fits the signal's width. A half's raw value is its bit pattern.
// This and `unpack_raw` ignore the selector, so that a test rig can forge any frame.
pub fn Signal.pack_raw(self, raw: i128, edit bytes: [u8]) fails Refusal {
  claim never panics
  claim succeeds == (bytes.size == @field.frame_size and @field.width().fits(raw))
  claim if succeeds { @changed_only_itself(old bytes, bytes) } else { bytes == old bytes }
  claim if succeeds { @field.load(bytes) == raw }

  check_size(bytes, @field.frame_size)
  if not @field.width().fits(raw) { fail :too_wide(@name, raw) }
  @field.store(raw, edit bytes)
}

pub fn Signal.unpack_raw(self, bytes: [u8]) -> i128 fails Refusal {
  claim never panics
  claim succeeds == (bytes.size == @field.frame_size)
  claim if succeeds { result == @field.load(bytes) }

  check_size(bytes, @field.frame_size)
  @field.load(bytes)
}

internal inline fn Signal.to_raw(self, value: F64) -> i128 {
  claim @field.width().fits(result)
  claim match @encoding {
    :scaled(steps) => result == steps.to_raw(value)
      and if value.is_nan() and steps.absent is some(raw) {
        result == raw
      } else {
        steps.first <= result <= steps.last
      }
    :half(_) => result == F16.from_f64(value).bits()
  }

  match @encoding {
    :scaled(steps) => steps.to_raw(value)
    :half(_) => half_float.to_raw(value)
  }
}

internal inline fn Signal.to_physical(self, raw: i128) -> F64 {
  proved require @field.width().fits(raw)
  claim match @encoding {
    :scaled(steps) => identical(result, steps.to_physical(raw))
    :half(_) => identical(result, F64(F16.from_bits(u16(raw)).to_f32()))
  }

  match @encoding {
    :scaled(steps) => steps.to_physical(raw)
    :half(_) => half_float.to_physical(u16(raw))
  }
}

// Bytes of another size were probably laid out for another frame, so longer ones are refused too.
internal inline fn check_size(bytes: [u8], expected: Size) fails Refusal {
  if bytes.size != expected { fail :wrong_size(Mismatch { expected, given: bytes.size }) }
}

// Whether the bytes are the size of the signal's frame, and hold its page if it's a page's own.
pub spec fn Signal.is_in(self, bytes: [u8]) -> Bool {
  if bytes.size != @field.frame_size { return false }
  condition = @condition else return true
  condition.values.has(condition.selector.load(bytes))
}

pub spec fn Signal.changed_only_itself(self, before: [u8], after: [u8]) -> Bool {
  before.size == @field.frame_size
    and after.size == @field.frame_size
    and every bit in 0..8 * @field.frame_size {
      @field.placement.covers(bit) or plain.is_set(after, bit) == plain.is_set(before, bit)
    }
}
