// The answer to `status`.
import json { Json }
import ./helper_protocol { Reading }
import ./journal
import ./motors { Height, Power }
import ./robot { Robot }

pub data Status {
  stopped: Text?,  // why, or none if the robot may move
  left: Power,
  right: Power,
  wheels_driver: Text,
  arm: Power,
  arm_driver: Text,
  arm_height: Height?,
  helper_note: Text?,
}

Status is Json { writes_null = true }

// Describes the last tick.
pub fn Status.of(state: Robot, reading: Reading?) -> Status {
  Status {
    stopped: state.latch.map(stop => journal.describe_stop(stop.cause)),
    left: state.frame.wheels.power.left,
    right: state.frame.wheels.power.right,
    wheels_driver: journal.describe_control(state.wheel_control),
    arm: state.frame.arm.power,
    arm_driver: journal.describe_control(state.arm_control),
    arm_height: reading?.height,
    helper_note: reading?.note,
  }
}

pub fn Status.to_json(self) -> Text { json.encode(self) }
