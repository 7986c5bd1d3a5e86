// The lines between the daemon and its motor helper. The helper answers each frame with a reading.
import ./motors { Frame, Height, Lease, Power, Wheels }

pub const max_line_bytes = 256

// The note is whatever else the helper wants people to see, such as where the robot is.
pub data Reading { height: Height, note: Text }

// LEFT RIGHT UNTIL ARM UNTIL
pub fn frame_line(frame: Frame) -> Text {
  Frame { wheels, arm } = frame
  "{wheels.power.left} {wheels.power.right} {wheels.until} {arm.power} {arm.until}\n"
}

pub fn parse_frame(line: [u8]) -> Frame? {
  [left, right, wheels_until, arm, arm_until] = line.words().list() else return none
  wheels = Wheels { left: try parse_power(left), right: try parse_power(right) }
  Frame {
    wheels: Lease { power: wheels, until: try wheels_until.to_int() },
    arm: Lease { power: try parse_power(arm), until: try arm_until.to_int() },
  }
}

// HEIGHT NOTE
pub fn reading_line(reading: Reading) -> Text { "{reading.height} {reading.note}\n" }

pub fn parse_reading(line: [u8]) -> Reading? {
  (height, note) = (try line.utf8()).trim().cut(' ')
  Reading { height: try Height.of(try height.to_int()), note: note else "" }
}

pub fn parse_power(word: [u8]) -> Power? { Power.of(try word.to_int()) }

test "a frame reads back" (frame: Frame) { expect parse_frame(frame_line(frame)) == frame }

test "a reading is a height, and then any note" {
  expect parse_reading("42 at the wall") == Reading { height: 42, note: "at the wall" }
  expect parse_reading("0") == Reading { height: 0, note: "" }
  expect parse_reading(each("", "101", "-1", "4.5", "ready")) is none
  expect parse_reading(['4', '2', ' ', 0xB5]) is none  // That byte alone isn't UTF-8.
}
