// The answer to `status`.
import json { Json }
import ./helper_protocol { Reading }
import ./journal
import ./motors { Height, PartName, Power }
import ./robot { Robot }
import ./turns { Turn }

pub data Status {
  stopped: Text?,  // why, or none if the robot may move
  left: Power,
  right: Power,
  wheels_driver: Text,
  arm: Power,
  arm_driver: Text,
  arm_height: Height?,
  helper_note: Text?,
  turns: List<Turn> = [],
  held: List<PartName> = [],  // those for which the connection that asked is held
}

Status is Json { writes_null = true }

// Describes the last tick, and the turns and holds as they are now.
pub fn Status.of(state: Robot, reading: Reading?, sender_id: Int) -> Status {
  var held = List<PartName>()
  if state.wheels.requests.held.has(sender_id) { held.push(:wheels) }
  if state.arm.requests.held.has(sender_id) { held.push(:arm) }

  Status {
    stopped: state.latch.map(stop => journal.describe_stop(stop.cause)),
    left: state.frame().wheels.power.left,
    right: state.frame().wheels.power.right,
    wheels_driver: journal.describe_control(state.wheels.control),
    arm: state.frame().arm.power,
    arm_driver: journal.describe_control(state.arm.control),
    arm_height: reading?.height,
    helper_note: reading?.note,
    turns: state.turns.line,
    held,
  }
}

pub fn Status.to_json(self) -> Text { json.encode(self) }
pub fn Status.from_json(text: Str) -> Status { json.decode<Status>(text) }

// Returns the status for a person to read.
pub fn Status.lines(self) -> List<Text> {
  var lines: List<Text> = [
    if @stopped is some(why) { "stopped: {why}" } else { "running" },
    "wheels {@left} {@right}: {@wheels_driver}",
    "arm {@arm}: {@arm_driver}",
    match @arm_height {
      none => "height unknown"
      some(height) if motors.is_raised(height) =>
        "height {height}: raised, so the wheels are slowed"
      some(height) => "height {height}"
    },
  ]

  if @helper_note is some(note) and not note.is_empty() { lines.push("helper: {note}") }
  for place, turn in @turns {
    whose = journal.describe_turn(turn.name, turn.source)
    lines.push("{if place == 0 { "now" } else { "then" }}: {whose}, {turn.ms_left} ms left")
  }

  lines
}
