import ./field { Field }
import ./number { Number, Range }
import ./placement { ByteOrder, Length }
import ./scaled { Scaled }

fn exact(text: Str) -> Number { Number.parse(text) else panic("that isn't a number") }

// An unsigned signal in a frame of 4 bytes, whose physical value is its raw value.
fn counter(name: Str, start: Size, length: Length, order: ByteOrder) -> Signal {
  field = Field { placement: Placement { start, length, order }, is_signed: false }
  range = Range { min: exact("0"), max: exact("{field.width().highest()}") }
  Signal(name, 4, field, :scaled(Scaled(field.width(), exact("1"), exact("0"), range)))
}

test "signals of both orders can touch without overlapping" {
  var layout = Layout(4)
  expect layout.add(counter("a", 3, 8, :big), 1) == []
  expect layout.add(counter("b", 4, 4, :little), 2) == []
  expect layout.add(counter("c", 8, 4, :little), 3) == []

  frame = layout.finish("f", 7)
  expect frame.signals.map(signal => signal.name) == ["a", "b", "c"]
  expect frame.signal("b")?.name == "b" and frame.signal("d") is none
}

test "an overlap names each earlier signal once, even one that was left out" {
  var layout = Layout(4)
  expect layout.add(counter("a", 0, 4, :little), 1) == []
  expect layout.reserve(Placement { start: 4, length: 8, order: :little }, 2) == []
  expect layout.add(counter("c", 2, 12, :little), 3)
    == [Overlap { bit: 2, line: 1 }, Overlap { bit: 4, line: 2 }]
  expect layout.add(counter("d", 15, 3, :big), 4) == [Overlap { bit: 13, line: 3 }]
  expect layout.finish("f", none).signals.size == 1
}
