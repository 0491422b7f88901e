// Draws a frame's layout for a reviewer, from the compiled signals and not from the file.

import unicode
import ./frame { Frame }
import ./page { Page }
import ./scaled { Scaled }
import ./setting { Setting }
import ./signal { Signal }
import ./values { Span, Values }

must only panic explicitly

// A byte's cells, from bit 7 down to bit 0.
type Row = [Text; 8]

pub fn of_frame(frame: Frame) -> Text {
  id = if frame.id is some(number) { ", id 0x{number.hex(1)}" } else { "" }
  heading = "frame {frame.name}{id}, {frame.size.with_noun("byte", "bytes")}\n"
  var text = heading + of_signals(frame.signals, frame.size)
  first = frame.pages.first() else return text
  selector = first.selector()
  left_over = without_a_page(selector, frame.pages)
  if not left_over.spans.is_empty() { text.add("\nno page when {selector.name} is {left_over}\n") }

  for page in frame.pages {
    text.add("\npage {page.name}, when {selector.name} is {page.values}\n")
    text.add(of_signals(page.signals(), page.size))
  }

  text
}

fn without_a_page(selector: Signal, pages: [Page]) -> Values {
  :scaled(steps) = selector.encoding else panic("a selector has a scale of 1")
  range = span_of(steps) else panic("a selector is unsigned")
  Values.of(pages.flat_map(page => page.values.spans)).missing_from(range)
}

fn span_of(steps: Scaled) -> Span? {
  Span { first: try u64.of(steps.first), last: try u64.of(steps.last) }
}

fn of_signals(signals: [Signal], size: Size) -> Text {
  if signals.is_empty() { return "  no signals\n" }
  remarks = end_lines(signals) + absent_lines(signals)
  "{indented(bit_map(signals, size))}\n{indented(legend(signals))}{remarks}"
}

// A cell such as B3 is bit 3 of signal B's raw value, and a dot is a bit that no signal uses.
fn bit_map(signals: [Signal], size: Size) -> List<List<Text>> {
  used = used_rows(signals)
  var rows: List<List<Text>> = [["byte", "7", "6", "5", "4", "3", "2", "1", "0"]], next = 0
  for (byte, cells) in used {
    if next < byte { rows.push(unused_row(next, byte - 1)) }
    rows.push(labeled("{byte}", cells))
    next = byte + 1
  }

  if next < size { rows.push(unused_row(next, size - 1)) }
  rows
}

// Returns the bytes that some signal uses, in order.
fn used_rows(signals: [Signal]) -> List<(Size, Row)> {
  var rows = Map<Size, Row>()
  for number, signal in signals {
    placement = signal.field.placement
    key = letters(number)
    for index in 0..placement.length {
      bit = placement.position(index)
      edit row = rows.get_or_insert_by(Size(bit / 8), empty_row)
      row[7 - bit % 8] = "{key}{index}"
    }
  }

  var ordered = rows.map((byte, cells) => (byte, cells))
  ordered.sort_by_int(row => row.0)
  ordered
}

// A run of unused bytes takes one row, so that a large frame's map stays readable.
fn unused_row(first: Int, last: Int) -> List<Text> {
  labeled(if first == last { "{first}" } else { "{first}-{last}" }, empty_row())
}

fn empty_row() -> Row { [".", ".", ".", ".", ".", ".", ".", "."] }

fn labeled(label: Str, cells: Row) -> List<Text> {
  var row: List<Text> = [label]
  row.extend(cells)
  row
}

fn legend(signals: [Signal]) -> List<List<Text>> {
  var rows: List<List<Text>> = [
    ["", "signal", "start", "length", "order", "sign", "scale", "offset", "min", "max"],
  ]
  for number, signal in signals { rows.push(legend_row(letters(number), signal)) }
  rows
}

fn legend_row(key: Str, signal: Signal) -> List<Text> {
  placement = signal.field.placement
  (low, high) = signal.range()
  var row: List<Text> = [
    key,
    signal.name,
    "{placement.start}",
    "{placement.length}",
    placement.order.name,
  ]
  match signal.encoding {
    :scaled(steps) => {
      sign = if signal.field.is_signed { "signed" } else { "unsigned" }
      row.append([sign, cell(signal, :scale, steps.scale), cell(signal, :offset, steps.offset)])
    }
    :half(_) => row.append(["-", "half", "-"])
  }

  row + [cell(signal, :min, low), cell(signal, :max, high)]
}

// Shows a number as its float, unless its line kept it as it was written.
fn cell(signal: Signal, setting: Setting, value: F64) -> Text {
  (_, written) =
    signal.remarks.verbatim.first_where(each => each.0 == setting) else return "{value}"
  written
}

fn end_lines(signals: [Signal]) -> Text {
  var text = ""
  for signal in signals {
    for warning in signal.remarks.end_warnings {
      text.add("  {signal.name}: {warning.end.title} is packed as {warning.packed_as}\n")
    }
  }

  text
}

fn absent_lines(signals: [Signal]) -> Text {
  var text = ""
  for signal in signals {
    raw = signal.absent() else continue
    pattern = signal.field.width().pattern_of(raw)
    text.add("  {signal.name}: 0x{pattern.hex(1)} means no reading\n")
  }

  text
}

// Counts from 0 as a spreadsheet's columns do: A to Z, and then AA.
fn letters(number: Size) -> Text {
  var text = "", rest: Int = number
  while rest >= 0 {
    decreases rest + 1

    text = "{Char(u8(Int('A') + rest % 26))}{text}"
    rest = rest / 26 - 1
  }

  text
}

fn indented(rows: [List<Text>]) -> Text {
  unicode.format_table(rows, []).lines().map(line => "  {line}\n").join("")
}
