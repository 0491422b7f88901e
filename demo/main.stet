// Prints a bus's layout, encodes a command, decodes a capture, and shows what a bad file reports.

import codec
import signaldb { Database }

const rover: [u8] = embed "rover.signals"

const faulty = """
  frame arm size=2
    signal angle start=0 length=8 little unsigned scale=1 min=0 max=360
    signal grip  start=7 length=16 big signed half min=0 max=1
    signal force start=12 length=8 little scale=0.5 min=0 max=100
  """

fn encode_commands(database: Database) {
  drive = database.frame("drive") else panic("rover.signals has a drive frame")
  Console.print("drive: {codec.hex(drive.pack([1.25, -12.5, 1.0, 0.1]))}")

  _ = drive.pack([9.0, 0.0, 1.0, 0.1]) catch refusal {
    Console.print("refused: {refusal}")
    return
  }
}

fn decode(database: Database, id: u64, bytes: [u8]) {
  frame = database.frame_with_id(id) else {
    Console.print("no frame has the id 0x{id.hex(1)}")
    return
  }

  for i, value in frame.unpack(bytes) {
    signal = frame.signals[i]
    remark = if signal.accepts(value) { "" } else { " (out of range)" }
    Console.print("{frame.name}.{signal.name} = {value}{remark}")
  }
}

fn report_problems(definitions: Str) {
  _ = signaldb.compile(definitions) catch rejected {
    for problem in rejected.problems { Console.print("{problem}") }
    return
  }
}

fn main() {
  database = signaldb.compile(rover)
  Console.print(database.summary())
  encode_commands(database)
  decode(database, 0x200, [0x96, 0xaf, 0xc2, 0x40, 0xff, 0, 0, 0])
  report_problems(faulty)
}
