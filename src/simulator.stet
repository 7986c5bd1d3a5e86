// The built-in motor helper: a two-wheeled robot with an arm, on an endless floor.
import error
import io
import math { tau }
import ./helper_protocol { Reading }
import ./motors { Frame, Time }
import ./uptime

const top_speed = 1.0   // in meters a second
const track = 0.5       // the meters between the wheels
const arm_speed = 50.0  // in percent of its travel a second, at full power

type Simulator {
  frame: Frame = Frame {},
  framed_at: Time = 0,
  x: F64 = 0.0,
  y: F64 = 0.0,
  heading: F64 = 0.0,  // in radians, counterclockwise from the x axis
  height: F64 = 0.0,
}

// Answers frames from standard input until it ends.
pub fn run() {
  var simulator = Simulator {}
  io.stdin().each_line(helper_protocol.max_line_bytes, line => {
    frame = helper_protocol.parse_frame(line)
      else fail error.other("a frame is LEFT RIGHT UNTIL ARM UNTIL")
    simulator.obey(frame, uptime.now())
    io.write_stdout(helper_protocol.reading_line(simulator.reading()))
  })
}

// Moves the robot as far as the last frame took it, and then begins this one.
fn Simulator.obey(edit self, frame: Frame, now: Time) {
  @roll(@powered_seconds(@frame.wheels.until, now))

  rise = F64(@frame.arm.power) / 100.0 * arm_speed * @powered_seconds(@frame.arm.until, now)
  @height = (@height + rise).clamp(0.0, 100.0)  // The arm has an end stop each way.

  @frame = frame
  @framed_at = now
}

// Returns how long the last frame powered a motor with this deadline.
fn Simulator.powered_seconds(self, until: Time, now: Time) -> F64 {
  if until <= @framed_at { 0.0 } else { F64(min(until, now) - @framed_at) / 1000.0 }
}

fn Simulator.roll(edit self, seconds: F64) {
  left = F64(@frame.wheels.power.left) / 100.0 * top_speed * seconds
  right = F64(@frame.wheels.power.right) / 100.0 * top_speed * seconds
  distance = (left + right) / 2.0
  turn = (right - left) / track
  @x += distance * (@heading + turn / 2.0).cos()
  @y += distance * (@heading + turn / 2.0).sin()
  @heading += turn
}

fn Simulator.reading(self) -> Reading {
  degrees = (@heading / tau * 360.0).round().to_int() else panic("the heading is finite")
  Reading {
    height: @height.round().to_int(0, 100) else panic("the arm stays between its end stops"),
    note: "x={@x.to_fixed(2)} y={@y.to_fixed(2)} heading={degrees.floor_mod(360)}",
  }
}
