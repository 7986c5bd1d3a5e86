// Puts into words who has control and why, and what has changed.
import ./requests { Requests, Sender }
import ./robot { Control, Event, Refusal, Robot, StopCause }
import ./turns { Scope }

// What the log has said so far.
pub type Journal {
  stop_cause: StopCause? = none,
  wheels: Control = :stopped,
  arm: Control = :stopped,
}

pub fn Journal.new() -> Journal { Journal {} }

// Returns a line for each change since the last call.
pub fn Journal.news(edit self, state: Robot) -> List<Text> {
  var lines = List<Text>()
  stop_cause = state.latch?.cause
  if stop_cause is some(cause) and stop_cause != @stop_cause {
    lines.push("stopped: {describe_stop(cause)}")
  }

  if change(@wheels, state.wheel_control, state.wheel_requests, state) is some(text) {
    lines.push("wheels: {text}")
  }

  if change(@arm, state.arm_control, state.arm_requests, state) is some(text) {
    lines.push("arm: {text}")
  }

  @stop_cause = stop_cause
  @wheels = state.wheel_control
  @arm = state.arm_control
  lines
}

// Returns none unless control changed hands, or nobody has it for a new reason.
fn change<P>(before: Control, after: Control, asked: Requests<P>, state: Robot) -> Text? {
  if before == after { return none }
  :driven(former, _) = before else return describe_control(after)
  if after is :driven(driver, _) and driver == former { return none }

  "{describe_control(after)}; {describe_sender(former)} {fate(former, asked, state)}"
}

// Says why a driver lost control. A turn comes first, as a program may let go because of it.
fn fate<P>(former: Sender, asked: Requests<P>, state: Robot) -> Text {
  if state.turns.line.first() is some(turn) and not turn.lets_in(former.name, former.source) {
    return "was shut out by {describe_turn(turn.name, turn.source)}"
  }

  match asked.latest.first_where(request => request.sender == former) {
    none => "let go"
    some(request) if not request.is_live(state.ticked_at) => "ran out of time"
    some(_) => "was overridden"
  }
}

pub fn describe_control(control: Control) -> Text {
  match control {
    :stopped => "nobody, as the robot is stopped"
    :awaiting_helper => "nobody, until the motor helper answers"
    :idle => "nobody, as there's no live request"
    :reserved(name, source) => "nobody, as it's {describe_turn(name, source)}"
    :driven(driver, merit) => "{describe_sender(driver)}, {merit.text}"
  }
}

pub fn describe_sender(sender: Sender) -> Text {
  "{sender.source.name} {sender.name} (process {sender.process})"
}

pub fn describe_turn(name: Str, source: Scope) -> Text {
  if source is :any { "{name}'s turn" } else { "{name}'s turn ({source.name} only)" }
}

pub fn describe_event(event: Event) -> Text {
  match event {
    :began(turn) => "{describe_turn(turn.name, turn.source)} started, with {turn.ms_left} ms left"
    :ended(turn) => "{describe_turn(turn.name, turn.source)} ended, with {turn.ms_left} ms left"
  }
}

pub fn describe_stop(cause: StopCause) -> Text {
  match cause {
    :startup => "the daemon started"
    :asked(process) => "process {process} said stop"
    :stalled => "the daemon was frozen or asleep"
    :helper_failed(how) => "the motor helper {how}"
    :socket_gone(path) => "the daemon's socket is gone from {path}"
    :shutdown => "the daemon is shutting down"
  }
}

pub fn describe_refusal(refusal: Refusal) -> Text {
  match refusal {
    :deadline_too_far => "a deadline can be at most {robot.max_request_ms} ms ahead"
    :reset_from_future => "that time hasn't come yet"
    :reset_before_stop => "the robot was stopped after that reset was sent"
    :reset_too_old => "that reset is too old, as it was sent over {robot.max_reset_age_ms} ms ago"
    :not_neutral(sender) => "{describe_sender(sender)} isn't at neutral"
    :line_full => "the line is full, with {turns.max_turns} turns"
    :no_turns(name) => "{name} has no turns"
  }
}
