import ./field { Field }
import ./grid { Grid }
import ./number { Range }
import ./number_helpers { exact }
import ./placement { ByteOrder, Length, Placement }
import ./problem { Overlap }
import ./scaled { Scaled }
import ./signal { Mismatch }

// An unsigned signal in a frame of 4 bytes, whose physical value is its raw value.
fn counter(name: Str, start: Size, length: Length, order: ByteOrder) -> Signal {
  require Placement { start, length, order }.end() <= 4

  field = Field(Placement { start, length, order }, is_signed: false, frame_size: 4)
  range = Range { min: exact("0"), max: exact("{field.width().highest()}") }
  steps = Scaled(field.width(), Grid(exact("1"), exact("0"), range))
  Signal(name, field, :scaled(steps), signal.Remarks {})
}

test "signals of both orders can touch without overlapping" {
  var layout = Layout(4)
  expect layout.keep_if_free(counter("a", 3, 8, :big), 1) == []
  expect layout.keep_if_free(counter("b", 4, 4, :little), 2) == []
  expect layout.keep_if_free(counter("c", 8, 4, :little), 3) == []

  frame = Frame("f", 7, layout)
  expect frame.signals.map(signal => signal.name) == ["a", "b", "c"]
  expect frame.signal("b")?.name == "b" and frame.signal("d") is none
}

test "an overlap names each earlier signal once, even one that was left out" {
  var layout = Layout(4)
  expect layout.keep_if_free(counter("a", 0, 4, :little), 1) == []
  expect layout.reserve(Placement { start: 4, length: 8, order: :little }, 2) == []
  expect layout.keep_if_free(counter("c", 2, 12, :little), 3)
    == [Overlap { bit: 2, line: 1 }, Overlap { bit: 4, line: 2 }]
  expect layout.keep_if_free(counter("d", 15, 3, :big), 4) == [Overlap { bit: 13, line: 3 }]
  expect Frame("f", none, layout).signals.size == 1
}

fn two_counters() -> Frame {
  var layout = Layout(4)
  _ = layout.keep_if_free(counter("big", 3, 12, :big), 1)
  _ = layout.keep_if_free(counter("little", 16, 12, :little), 2)
  Frame("f", none, layout)
}

test "a frame packs and unpacks all of its values" {
  frame = two_counters()
  expect frame.pack([F64(0x123), F64(0x456)]) == [0x01, 0x23, 0x56, 0x04]
  expect frame.unpack([0xf1, 0x23, 0x56, 0xf4]) == [F64(0x123), F64(0x456)]

  var bytes = [u8(0xff); 4]
  frame.pack_into([F64(0x123), F64(0x456)], edit bytes)
  expect bytes == [0xf1, 0x23, 0x56, 0xf4]
}

test "one bad value leaves the whole frame as it was" {
  var bytes = [u8(0xff); 4]
  expect two_counters().pack_into([1.0, 4096.0], edit bytes) fails :out_of_range("little", _)
  expect bytes == [0xff; 4]
}

test "the counts of bytes and of values have to be right" {
  frame = two_counters()
  var bytes = [u8(0); 5], values = [0.0; 3]
  expect frame.pack([1.0]) fails :wrong_count(Mismatch { expected: 2, given: 1 })
  expect frame.pack_into([1.0, 2.0], edit bytes) fails :wrong_size(_)
  expect frame.unpack(bytes) fails :wrong_size(Mismatch { expected: 4, given: 5 })
  expect frame.unpack_into(bytes[..4], edit values) fails :wrong_count(_)
  expect "{Refusal.wrong_count(Mismatch { expected: 2, given: 3 })}"
    == "the frame has 2 signals, not 3"
}
