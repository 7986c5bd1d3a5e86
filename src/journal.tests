import ./motors { Lease, Time }
import ./requests { Request }

const ann = Sender { id: 1, source: :joystick, name: "ann", process: 11 }
const bo = Sender { id: 2, source: :test, name: "bo", process: 12 }

fn Journal.after_tick(edit self, edit state: Robot, now: Time) -> Text {
  state.tick(now, 0)
  @news(edit state).join("\n")
}

test "each handover is told once, with why one program won and the other lost" {
  var journal = Journal.new(), state = Robot.new(0)
  expect journal.after_tick(edit state, 0) == "stopped: the daemon started"

  state.reset(1, 1)
  state.ask_arm(Request { sender: bo, lease: Lease { power: 9, until: 900 } }, 1)
  expect journal.after_tick(edit state, 20) == """
    wheels: nobody, as there's no live request
    arm: test bo (process 12), the only live request
    """

  state.ask_arm(Request { sender: ann, lease: Lease { power: 9, until: 120 } }, 21)
  expect journal.after_tick(edit state, 40)
    == "arm: joystick ann (process 11), the highest priority; test bo (process 12) was overridden"
  expect journal.after_tick(edit state, 60) == ""
  expect journal.after_tick(edit state, 80)
    == "arm: test bo (process 12), the only live request; joystick ann (process 11) ran out of time"

  state.release(:arm, bo.id, 81)
  expect journal.after_tick(edit state, 100)
    == "arm: nobody, as it's easing to a halt; test bo (process 12) let go"
  expect journal.after_tick(edit state, 120) == "arm: nobody, as there's no live request"

  state.stop(:asked(13), 130)
  expect journal.after_tick(edit state, 140) == """
    stopped: process 13 said stop
    wheels: nobody, as the robot is stopped
    arm: nobody, as the robot is stopped
    """
}

test "a turn is why a driver lost control, even if it has let go since" {
  var journal = Journal.new(), state = Robot.new(0)
  state.reset(1, 1)
  state.ask_arm(Request { sender: bo, lease: Lease { power: 9, until: 900 } }, 1)
  _ = journal.after_tick(edit state, 20)

  state.book(turns.Turn { name: "bo", source: :joystick, ms_left: 1000 }, 21)
  lets_go = each(false, true)
  if lets_go { state.release(:arm, bo.id, 22) }
  why = if lets_go { "there's no live request" } else { "it's bo's turn (joystick only)" }
  expect journal.after_tick(edit state, 40) == """
    bo's turn (joystick only) started, with 1000 ms left
    arm: nobody, as {why}; test bo (process 12) was shut out by bo's turn (joystick only)
    """
}

test "a hold is why a driver lost control, even if it has let go since" {
  var journal = Journal.new(), state = Robot.new(0)
  state.reset(1, 1)
  state.ask_arm(Request { sender: bo, lease: Lease { power: 9, until: 900 } }, 1)
  _ = journal.after_tick(edit state, 20)

  state.book(turns.Turn { name: "ann", source: :any, ms_left: 1000 }, 21)
  state.cancel("ann", 22)
  lets_go = each(false, true)
  if lets_go { state.release(:arm, bo.id, 23) }
  why = if lets_go { "there's no live request" } else { "test bo (process 12) is held" }
  expect journal.after_tick(edit state, 40) == """
    ann's turn started, with 1000 ms left
    ann's turn ended, with 1000 ms left
    test bo (process 12) is held for the arm, until it's at neutral
    arm: nobody, as {why}; test bo (process 12) was held
    """
}

test "a driver that let go just before a turn is said to have let go" {
  var journal = Journal.new(), state = Robot.new(0)
  state.reset(1, 1)
  lease = Lease<motors.Power> { power: 9, until: 900 }
  for sender in [bo, ann] { state.ask_arm(Request { sender, lease }, 1) }
  for now in [20, 40] { _ = journal.after_tick(edit state, now) }

  state.release(:arm, ann.id, 41)
  state.book(turns.Turn { name: "cy", source: :any, ms_left: 1000 }, 41)
  expect journal.after_tick(edit state, 60) == """
    cy's turn started, with 1000 ms left
    arm: nobody, as it's easing to a halt; joystick ann (process 11) let go
    """
  expect journal.after_tick(edit state, 80) == "arm: nobody, as it's cy's turn"
}

test "held programs that keep renewing are no news" {
  var journal = Journal.new(), state = Robot.new(0)
  state.reset(1, 1)
  lease = Lease<motors.Power> { power: 9, until: 900 }
  for sender in [bo, ann] { state.ask_arm(Request { sender, lease }, 1) }
  state.book(turns.Turn { name: "cy", source: :any, ms_left: 1000 }, 2)
  state.cancel("cy", 3)
  expect journal.after_tick(edit state, 20)
    .ends_with("nobody, as joystick ann (process 11) is held")
  for sender in [bo, ann] {
    state.ask_arm(Request { sender, lease }, state.ticked_at)
    expect journal.after_tick(edit state, state.ticked_at + 20) == ""
  }
}

test "a wait for the helper is told once, though its driver lets go meanwhile" {
  var journal = Journal.new(), state = Robot.new(0)
  state.reset(1, 1)
  state.ask_arm(Request { sender: bo, lease: Lease { power: 9, until: 900 } }, 1)
  _ = journal.after_tick(edit state, 20)

  state.tick(40, none)
  expect journal.news(edit state).size == 2
  state.release(:arm, bo.id, 41)
  state.tick(60, none)
  expect journal.news(edit state).is_empty()
}

test "a driver is said to have been dropped only if it hadn't let go, whoever takes over" {
  (dropped, lets_go, told) =
    each((ann, false, "was dropped"), (ann, true, "let go"), (bo, true, "let go"))
  var journal = Journal.new(), state = Robot.new(0)
  state.reset(1, 1)
  lease = Lease<motors.Power> { power: 9, until: 900 }
  for sender in [bo, ann] { state.ask_arm(Request { sender, lease }, 1) }
  _ = journal.after_tick(edit state, 20)

  if lets_go { state.release(:arm, ann.id, 21) }
  state.release(:arm, dropped.id, 21, :dropped)
  if each(false, true) { expect journal.news(edit state).is_empty() }
  expect journal.after_tick(edit state, 40).ends_with("; joystick ann (process 11) {told}")
}

test "a handover that a failed helper undoes is told as a stop of the driver before it" {
  var journal = Journal.new(), state = Robot.new(0)
  state.reset(1, 1)
  lease = Lease<motors.Power> { power: 9, until: 900 }
  for sender in [bo, ann] { state.ask_arm(Request { sender, lease }, 1) }
  _ = journal.after_tick(edit state, 20)

  state.release(:arm, ann.id, 21)
  state.tick(40, 0)
  state.stop(:helper_failed("quit"), 40)
  expect journal.after_tick(edit state, 40) == """
    stopped: the motor helper quit
    wheels: nobody, as the robot is stopped
    arm: nobody, as the robot is stopped; joystick ann (process 11) let go
    """
}

test "a stop that's like the last one is news only after a reset" {
  var journal = Journal.new(), state = Robot.new(0)
  state.stop(:asked(13), 1)
  expect journal.after_tick(edit state, 20) == "stopped: process 13 said stop"
  state.stop(:asked(13), 21)
  expect journal.after_tick(edit state, 40) == ""

  state.reset(41, 41)
  state.stop(:asked(13), 42)
  expect journal.after_tick(edit state, 60) == "stopped: process 13 said stop"
}
