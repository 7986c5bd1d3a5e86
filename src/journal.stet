// Puts into words who has control and why, and what has changed.
import ./motors { PartName }
import ./part { Cause, Control, Loss }
import ./requests { Sender }
import ./robot { Event, Refusal, Robot, StopCause }
import ./turns { Scope }

// What the log has said so far.
pub type Journal {
  stop_cause: StopCause? = none,
  wheels: Control = :stopped,
  arm: Control = :stopped,
}

pub fn Journal.new() -> Journal { Journal {} }

// Takes the robot's events, and returns a line for each change since the last call.
pub fn Journal.news(edit self, edit state: Robot) -> List<Text> {
  var lines = List<Text>()
  events = state.take_events()
  for event in events {
    match event {
      :began(turn) =>
        lines.push("{describe_turn(turn.name, turn.source)} started, with {turn.ms_left} ms left")
      :ended(turn) =>
        lines.push("{describe_turn(turn.name, turn.source)} ended, with {turn.ms_left} ms left")
      :held(sender, name) =>
        lines.push("{describe_sender(sender)} is held for the {name.name}, until it's at neutral")
      :lost(_, _) => {}             // It's told below, with who has the part now.
      :reset => @stop_cause = none  // The next stop is news, even if it's like the last.
    }
  }

  if state.latch is some(stop) and @stop_cause != stop.cause {
    lines.push("stopped: {describe_stop(stop.cause)}")
    @stop_cause = stop.cause
  }

  if change(@wheels, state.wheels.control, first_loss(events, :wheels)) is some(text) {
    lines.push("wheels: {text}")
  }

  if change(@arm, state.arm.control, first_loss(events, :arm)) is some(text) {
    lines.push("arm: {text}")
  }

  if @wheels != state.wheels.control { @wheels = state.wheels.control }
  if @arm != state.arm.control { @arm = state.arm.control }
  lines
}

// A helper's failure brings a second tick, whose loss may be of a driver that the log never named.
fn first_loss(events: [Event], name: PartName) -> read Loss? {
  for event in events {
    if event is :lost(lost_part, loss) and lost_part == name { return loss }
  }

  none
}

// Returns none unless control changed hands, or nobody has it for a new reason.
fn change(before: Control, after: Control, loss: read Loss?) -> Text? {
  match (before, after) {
    (:awaiting_helper(_), :awaiting_helper(_)) => none
    (:driven(former, _), :driven(driver, _)) if driver == former => none
    (:driven(_, _), _) if loss is some(lost) => {
      // A turn that has begun since a driver let go isn't why its part is easing.
      cause: Cause = if after is :easing(_) { :let_go } else { lost.cause }
      "{describe_control(after)}; {describe_sender(lost.driver)} {describe_cause(cause)}"
    }
    else => if before == after { none } else { describe_control(after) }
  }
}

fn describe_cause(cause: Cause) -> Text {
  match cause {
    :shut_out(turn) => "was shut out by {describe_turn(turn.name, turn.source)}"
    :held => "was held"
    :dropped => "was dropped"
    :let_go => "let go"
    :ran_out => "ran out of time"
    :overridden => "was overridden"
  }
}

pub fn describe_control(control: Control) -> Text {
  match control {
    :stopped => "nobody, as the robot is stopped"
    :awaiting_helper(_) => "nobody, until the motor helper answers"
    :idle => "nobody, as there's no live request"
    :easing(_) => "nobody, as it's easing to a halt"
    :reserved(name, source) => "nobody, as it's {describe_turn(name, source)}"
    :held(sender) => "nobody, as {describe_sender(sender)} is held"
    :driven(driver, merit) => "{describe_sender(driver)}, {merit.text}"
  }
}

pub fn describe_sender(sender: Sender) -> Text {
  "{sender.source.name} {sender.name} (process {sender.process})"
}

pub fn describe_turn(name: Str, source: Scope) -> Text {
  if source is :any { "{name}'s turn" } else { "{name}'s turn ({source.name} only)" }
}

pub fn describe_stop(cause: StopCause) -> Text {
  match cause {
    :startup => "the daemon started"
    :asked(process) => "process {process} said stop"
    :stalled => "the daemon was frozen or asleep"
    :helper_failed(how) => "the motor helper {how}"
    :socket_gone(path) => "the daemon's socket is gone from {path}"
    :shutdown => "the daemon is shutting down"
  }
}

pub fn describe_refusal(refusal: Refusal) -> Text {
  match refusal {
    :deadline_too_far => "a deadline can be at most {robot.max_request_ms} ms ahead"
    :reset_from_future => "that time hasn't come yet"
    :reset_before_stop => "the robot was stopped after that reset was sent"
    :reset_too_old => "that reset is too old, as it was sent over {robot.max_reset_age_ms} ms ago"
    :not_neutral(sender) => "{describe_sender(sender)} isn't at neutral"
    :line_full => "the line is full, with {turns.max_turns} turns"
    :no_turns(name) => "{name} has no turns"
  }
}
