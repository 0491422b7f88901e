import ./tests/helpers { rig }

test "a file compiles into frames that pack and unpack" {
  database = compile(rig)
  drive = database.frame("drive") else panic("no such frame")
  bytes = drive.pack([-1.5, 21.25, -2.0])
  expect bytes == [0x6a, 0x0f, 0x3d, 0x40, 0xc0, 0x00]
  expect drive.unpack(bytes) == [-1.5, 21.25, -2.0]
  expect drive.signal("gain") is some(gain) and gain.unpack_raw(bytes) == 0xc000
}

test "frames are found by name and by id" {
  database = compile(rig)
  expect database.frames.map(each => each.name) == ["drive", "heartbeat"]
  expect database.frame_with_id(0x101)?.name == "drive" and database.frame_with_id(0) is none
  expect database.frame("heartbeat")?.size == 0 and database.frame("Drive") is none
}

test "the summary has every frame" {
  text = compile(rig).summary()
  expect text.starts_with("frame drive, id 0x101, 6 bytes\n")
  expect text.ends_with("\n\nframe heartbeat, 0 bytes\n  no signals\n")
}

const built_in = compile(rig)

test "a file without pages can be compiled as its program is built" {
  expect built_in.summary() == compile(rig).summary()
}
