// Puts into words who has control and why, and what has changed.
import ./part { Control, Parting }
import ./requests { Requests, Sender }
import ./robot { Event, Refusal, Robot, StopCause }
import ./turns { Scope }

// What the log has said so far.
pub type Journal { stop_cause: StopCause? = none, wheels: Seen = Seen {}, arm: Seen = Seen {} }

// A part as the journal last saw it. A cancel can hold its driver, who may leave before a tick.
type Seen { control: Control = :stopped, parted: Parting? = none, is_driver_held: Bool = false }

fn Seen.of<P>(control: Control, parted: Parting?, asked: Requests<P>) -> Seen {
  is_driver_held = control is :driven(driver, _) and asked.held.has(driver.id)
  Seen { control, parted, is_driver_held }
}

pub fn Journal.new() -> Journal { Journal {} }

// Returns a line for each change since the last call.
pub fn Journal.news(edit self, state: Robot) -> List<Text> {
  var lines = List<Text>()
  stop_cause = state.latch?.cause
  if stop_cause is some(cause) and stop_cause != @stop_cause {
    lines.push("stopped: {describe_stop(cause)}")
  }

  if change(@wheels, state.wheels.control, state.wheels.requests, state) is some(text) {
    lines.push("wheels: {text}")
  }

  if change(@arm, state.arm.control, state.arm.requests, state) is some(text) {
    lines.push("arm: {text}")
  }

  @stop_cause = stop_cause
  @wheels = Seen.of(state.wheels.control, state.wheels.parting, state.wheels.requests)
  @arm = Seen.of(state.arm.control, state.arm.parting, state.arm.requests)
  lines
}

// Returns none unless control changed hands, or nobody has it for a new reason.
fn change<P>(before: Seen, after: Control, asked: Requests<P>, state: Robot) -> Text? {
  if before.control == after { return none }
  if before.control is :awaiting_helper(_) and after is :awaiting_helper(_) { return none }
  :driven(former, _) = before.control else return describe_control(after)
  if after is :driven(driver, _) and driver == former { return none }

  // A turn that has begun since then isn't why it left.
  if after is :easing(_) {
    return "{describe_control(after)}; {describe_sender(former)} let go"
  }

  "{describe_control(after)}; {describe_sender(former)} {fate(former, before, asked, state)}"
}

// Says why a driver lost control. A turn or a hold comes first, as it may be why a program let go.
fn fate<P>(former: Sender, before: Seen, asked: Requests<P>, state: Robot) -> Text {
  if state.turns.line.first() is some(turn) and not turn.lets_in(former.name, former.source) {
    return "was shut out by {describe_turn(turn.name, turn.source)}"
  }

  if before.is_driver_held or asked.held.has(former.id) { return "was held" }
  if before.parted?.how == :dropped { return "was dropped" }
  match asked.latest.first_where(request => request.sender == former) {
    none => "let go"
    some(request) if not request.is_live(state.ticked_at) => "ran out of time"
    some(_) => "was overridden"
  }
}

pub fn describe_control(control: Control) -> Text {
  match control {
    :stopped => "nobody, as the robot is stopped"
    :awaiting_helper(_) => "nobody, until the motor helper answers"
    :idle => "nobody, as there's no live request"
    :easing(_) => "nobody, as it's easing to a halt"
    :reserved(name, source) => "nobody, as it's {describe_turn(name, source)}"
    :held(sender) => "nobody, as {describe_sender(sender)} is held"
    :driven(driver, merit) => "{describe_sender(driver)}, {merit.text}"
  }
}

pub fn describe_sender(sender: Sender) -> Text {
  "{sender.source.name} {sender.name} (process {sender.process})"
}

pub fn describe_turn(name: Str, source: Scope) -> Text {
  if source is :any { "{name}'s turn" } else { "{name}'s turn ({source.name} only)" }
}

pub fn describe_event(event: Event) -> Text {
  match event {
    :began(turn) => "{describe_turn(turn.name, turn.source)} started, with {turn.ms_left} ms left"
    :ended(turn) => "{describe_turn(turn.name, turn.source)} ended, with {turn.ms_left} ms left"
    :held(sender, part) =>
      "{describe_sender(sender)} is held for the {part.name}, until it's at neutral"
  }
}

pub fn describe_stop(cause: StopCause) -> Text {
  match cause {
    :startup => "the daemon started"
    :asked(process) => "process {process} said stop"
    :stalled => "the daemon was frozen or asleep"
    :helper_failed(how) => "the motor helper {how}"
    :socket_gone(path) => "the daemon's socket is gone from {path}"
    :shutdown => "the daemon is shutting down"
  }
}

pub fn describe_refusal(refusal: Refusal) -> Text {
  match refusal {
    :deadline_too_far => "a deadline can be at most {robot.max_request_ms} ms ahead"
    :reset_from_future => "that time hasn't come yet"
    :reset_before_stop => "the robot was stopped after that reset was sent"
    :reset_too_old => "that reset is too old, as it was sent over {robot.max_reset_age_ms} ms ago"
    :not_neutral(sender) => "{describe_sender(sender)} isn't at neutral"
    :line_full => "the line is full, with {turns.max_turns} turns"
    :no_turns(name) => "{name} has no turns"
  }
}
