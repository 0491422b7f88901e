import ./compiler
import ./number { Number }
import ./tests/helpers { file_with, row_and_remarks }

fn summary_of(text: Str) -> Text { of_frame(compiler.compile_frames(text)[0]) }

test letters {
  0   => "A"
  25  => "Z"
  26  => "AA"
  701 => "ZZ"
  702 => "AAA"
}

test "the map shows each bit of each signal, and the gaps" {
  expect summary_of("""
    frame drive id=0x1a size=12
      signal gain  start=63 length=16 big signed half min=-8 max=8
      signal speed start=10 length=10 little signed scale=0.1 min=-20 max=20
      signal heat  start=21 length=2 big unsigned scale=50 offset=-40 min=-40 max=110
    """)
    == """
      frame drive, id 0x1a, 12 bytes
        byte  7    6    5    4    3    2    1   0
        0     .    .    .    .    .    .    .   .
        1     B5   B4   B3   B2   B1   B0   .   .
        2     .    .    C1   C0   B9   B8   B7  B6
        3-6   .    .    .    .    .    .    .   .
        7     A15  A14  A13  A12  A11  A10  A9  A8
        8     A7   A6   A5   A4   A3   A2   A1  A0
        9-11  .    .    .    .    .    .    .   .

           signal  start  length  order   sign      scale  offset  min  max
        A  gain    63     16      big     -         half   -       -8   8
        B  speed   10     10      little  signed    0.1    0       -20  20
        C  heat    21     2       big     unsigned  50     -40     -40  110

      """
}

test "a frame with no signals takes two lines" {
  expect summary_of("frame ping size=1") == "frame ping, 1 byte\n  no signals\n"
}

test "a fraction is shown as it was written" {
  text = summary_of("""
    frame engine size=4
      signal throttle start=0  length=8  little unsigned scale=100/255 min=0 max=1e2
      signal heat     start=8  length=8  little unsigned max=2e2/2 min=0/5 offset=-160/9 scale=5/9
      signal lambda   start=16 length=16 little signed   half min=0.50 max=+4/3.0
    """)
  expect text.cut_text("\n\n").1 == """
         signal    start  length  order   sign      scale    offset  min  max
      A  throttle  0      8       little  unsigned  100/255  0       0    100
      B  heat      8      8       little  unsigned  5/9      -160/9  0/5  2e2/2
      C  lambda    16     16      little  -         half     -       0.5  +4/3.0

    """
}

// Returns the table's scale, offset, min and max, for a frame with one signal of 16 bits.
fn numbers_in_table(settings: Str) -> Text {
  row_and_remarks(file_with(16, settings))[0].words().list().last_items(4).join(" ")
}

test numbers_in_table {
  "unsigned scale=0.10000000000000001 min=0 max=25.5"                    => "0.10000000000000001 0 0 25.5"
  "unsigned half min=0 max=1000.00000000000000001"                       => "half - 0 1000.00000000000000001"
  "unsigned scale=1e-3 offset=0.50 min=5e-1 max=1.0E1"                   => "0.001 0.5 0.5 10"
  "signed scale=1 offset=+1.00000000000000001E0 min=-0 max=9"            => "1 +1.00000000000000001E0 0 9"
  "signed scale=0.500000000000000000000 min=0 max=0.30000000000000004e1" => "0.5 0 0 3.0000000000000004"
  // No shorter text is printed as another number.
  "signed scale=9007199254740993 min=0 max=0"                            => "9007199254740993 0 0 0"
  // A float holds 2^-24 exactly, but isn't printed with all of its digits.
  "signed half min=0.000000059604644775390625 max=1"                     => "half - 0.000000059604644775390625 1"
}

type Power = Int where -300 <= it <= 280

// The digits are cut to each length in turn, so they pass the most that a float can give back.
test "each number in the table is the file's, and is as written only if it has to be" (
  seed: u64,
  power: Power,
  is_negative: Bool,
) {
  digits = "{(seed *% 0x9e37_79b9_7f4a_7c15) | 1}"
  exponent = each("", "e{power}", "E{power % 20}")
  for size in 1..=digits.size {
    // The leading zeros tell the four settings apart.
    sign = if is_negative { "-" } else { "" }
    written = List.filled_by(4, zeros => "{sign}{"0".repeat(zeros)}{digits[..size]}{exponent}")
    exact = Number.parse(written[0]) else panic("that's a number")
    cells = numbers_in_table(
      "signed scale={written[0]} offset={written[1]} min={written[2]} max={written[3]}"
    )
    for at, shown in cells.words().list() {
      expect Number.parse(shown) == exact
      float = "{exact.float}"
      expect shown == if Number.parse(float) == exact { float } else { written[at] }
    }
  }
}

// Returns the lines under the table, for a frame with one signal.
fn remarks_on(length: Int, settings: Str) -> Text {
  row_and_remarks(file_with(length, settings))[1..].map(line => line.trim()).join("; ")
}

test remarks_on {
  8, "unsigned scale=100/255 min=0 max=100"              => ""
  8, "unsigned scale=0.392157 min=0 max=100"             => "s: `max` is packed as 99.607878"
  8, "unsigned scale=1 min=0.4 max=10.6"                 => "s: `min` is packed as 1; s: `max` is packed as 10"
  8, "signed scale=-1 min=0.4 max=10.6"                  => "s: `min` is packed as 1; s: `max` is packed as 10"
  8, "unsigned scale=1 min=0.5 max=11.5"                 => ""
  8, "unsigned scale=1 min=0.49999999999999999999 max=2" => "s: `min` is packed as 1"
  8, "unsigned scale=2/6 min=0 max=0.9"                  => "s: `max` is packed as 2/3"
}

test remarks_on {
  16, "unsigned half min=1e-8 max=30010"                 => "s: `min` is packed as 0; s: `max` is packed as 30016"
  16, "signed half min=-0.3 max=0.1"                     => "s: `min` is packed as -0.300048828125"
  16, "signed half min=-1 max=-1e-9"                     => "s: `max` is packed as 0"
  16, "signed half min=-8 max=30000"                     => ""
  16, "signed half min=0 max=1000.00000000000000001"     => ""
  16, "signed half min=0 max=999.99999999999999999"      => "s: `max` is packed as 1000"
  16, "signed half min=0 max=5e-8"                       => "s: `max` is packed as 0.000000059604644775390625"
  16, "signed half min=-65504.0000000000001 max=65503.9" => "s: `max` is packed as 65504"
  // An end may also be packed past the other one.
  16, "signed half min=2049 max=2049"                    => "s: `min` is packed as 2048; s: `max` is packed as 2048"
}

test "a half's lines about ends go among the others, under each table that has it" {
  text = summary_of("""
    frame f size=7
      signal kind start=0  length=8  little unsigned scale=1 min=0 max=1.9 absent=255 selector
      signal gain start=8  length=16 little unsigned half min=0 max=30010
      page one when=1
        signal heat start=24 length=16 little signed scale=4 min=-7 max=8
        signal bias start=40 length=16 little signed half min=1e-8 max=1
    """)
  expect text.lines().filter(line => line.contains(": ")).map(line => line.trim()) == [
    "kind: `max` is packed as 1",
    "gain: `max` is packed as 30016",
    "kind: 0xff means no reading",
    "kind: `max` is packed as 1",
    "gain: `max` is packed as 30016",
    "heat: `min` is packed as -4",
    "bias: `min` is packed as 0",
    "kind: 0xff means no reading",
  ]
}

test "the lines about ends are under their own frame's table, in the signals' order" {
  frames = compiler.compile_frames("""
    frame drive id=0x101 size=4
      signal speed start=0  length=12 little signed scale=0.01 min=-5 max=5  # m/s
      signal gain  start=23 length=16 big    signed half       min=-8 max=8
    frame engine size=2
      signal throttle start=8 length=8 little unsigned scale=0.392157 min=0  max=100
      signal heat     start=0 length=8 little signed   scale=4        min=-7 max=8
    """)
  expect of_frame(frames[0]).ends_with("half   -       -8   8\n")
  expect of_frame(frames[1]).lines()[8..]
    == ["  throttle: `max` is packed as 99.607878", "  heat: `min` is packed as -4"]
}
