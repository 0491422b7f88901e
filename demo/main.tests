import system { FakeLog, FakeStdout }

test "the demo encodes, decodes and reports" {
  var stdout = FakeStdout.new()
  code = with Console = edit stdout, Log = FakeLog.new() { main() }
  expect code == 0

  printed = stdout.out.utf8_lossy()
  expect printed.starts_with("frame drive, id 0x101, 5 bytes\n")
  expect printed.contains("""
    drive: 7d30b8662e
    refused: 9 is outside the range of speed
    battery.voltage = 48.2
    battery.current = -12.35
    battery.heat = 87.5 (out of range)
    line 2: the raw values only reach from 0 to 255, which falls short of the range
    line 3: bit 0 already belongs to the signal on line 2
    """)
}
