// The rules of control: the latched stop, and what the motors get on each tick.
import ./motors { Frame, Height, PartName, Power, Time, Wheels }
import ./part { Leaving, Loss, Part }
import ./requests { Request, Sender }
import ./turns { Turn, Turns }

pub const tick_ms = 20

// The furthest ahead that a request's deadline may be.
pub const max_request_ms = 1000

// Whoever sent an older reset may have walked away.
pub const max_reset_age_ms = 1000

// A longer gap between ticks latches a stop, since nobody could have stopped the robot meanwhile.
const max_tick_gap_ms = 1000

pub type StopCause =
  | startup
  | asked(process: Int)
  | stalled
  | helper_failed(Text)
  | socket_gone(path: Text)
  | shutdown

pub data Stop { cause: StopCause, at: Time }

pub type Refusal =
  | deadline_too_far
  | reset_from_future
  | reset_before_stop
  | reset_too_old
  | not_neutral(Sender)
  | line_full
  | no_turns(name: Text)

// News that a look at the state can't give, as when two turns are alike or a driver has left.
pub type Event = began(Turn) | ended(Turn) | held(Sender, PartName) | lost(PartName, Loss) | reset

pub type Robot {
  pub readonly latch: Stop?,
  pub readonly wheels: Part<Wheels> = Part.new(),
  pub readonly arm: Part<Power> = Part.new(),
  pub readonly turns: Turns = Turns.new(),
  pub readonly ticked_at: Time,
  events: List<Event> = [],
}
  // A stopped robot's motors have no power, and nobody has control of them.
  claim if @latch is not none { @frame().is_off() }
  claim if @latch is not none { @wheels.control == :stopped and @arm.control == :stopped }
  // Making or withdrawing a request doesn't itself touch the motors or the stop.
  claim every method except [tick, stop, reset] {
    @frame() == (old self).frame() and @latch == old @latch
  }
  // Control changes hands only on a tick, or at a stop.
  claim every method except [tick, stop] {
    @wheels.control == old @wheels.control and @arm.control == old @arm.control
  }
  // Nothing but a release says that a driver has left, and only a tick forgets it.
  claim every method except [release, tick] {
    @wheels.parting == old @wheels.parting and @arm.parting == old @arm.parting
  }
  // Only a tick moves the time that the next tick, and a stall, are measured from.
  claim every method except [tick] { @ticked_at == old @ticked_at }
  // A part's requests change only when someone asks for that part or lets go of it.
  claim every method except [ask_wheels, release] {
    @wheels.requests.latest == old @wheels.requests.latest
  }
  claim every method except [ask_arm, release] { @arm.requests.latest == old @arm.requests.latest }
  // Only a reset ends a stop.
  claim every method except [reset] {
    if old @latch is not none { @latch is not none }
  }
  // A program that was shut out stays shut out or held for a part, until it's in and at neutral.
  claim every method {
    @wheels.requests.frees_only_at(Wheels {}, @turns, old @wheels.requests, old @turns)
  }
  claim every method {
    @arm.requests.frees_only_at(0, @turns, old @arm.requests, old @turns)
  }
  // A hold begins only as its program is let back in, away from neutral. The private
  // `follow_turn` runs halfway through a change, so it's covered through its callers.
  claim every method except [follow_turn] {
    @wheels.requests.holds_only_off(Wheels {}, @turns, old @wheels.requests, old @turns)
  }
  claim every method except [follow_turn] {
    @arm.requests.holds_only_off(0, @turns, old @arm.requests, old @turns)
  }
  // Nothing else changes the line, or takes time from a turn.
  claim every method except [book, cancel, stop, tick, count_turn_time] {
    @turns.line == old @turns.line
  }
  claim every method except [book, cancel, stop, reset, tick, count_turn_time] {
    @turns.counted_to == old @turns.counted_to
  }

pub fn Robot.new(now: Time) -> Robot {
  claim result.latch is some(stop) and stop.at == now
  claim result.wheels.requests.latest.is_empty() and result.arm.requests.latest.is_empty()
  claim result.turns.line.is_empty()

  Robot { latch: Stop { cause: :startup, at: now }, ticked_at: now }
}

pub fn Robot.frame(self) -> Frame { Frame { wheels: @wheels.lease, arm: @arm.lease } }

// Requests are taken while the robot is stopped too, so that a reset can see them.
pub fn Robot.ask_wheels(edit self, take request: Request<Wheels>, now: Time) {
  claim fails == ((old request).lease.until > now + 1000)
  claim if fails { self == old self } else { @wheels.has_taken(old request, old @wheels) }

  check_deadline(request.lease.until, now)
  @wheels.ask(request)
}

pub fn Robot.ask_arm(edit self, take request: Request<Power>, now: Time) {
  claim fails == ((old request).lease.until > now + 1000)
  claim if fails { self == old self } else { @arm.has_taken(old request, old @arm) }

  check_deadline(request.lease.until, now)
  @arm.ask(request)
}

fn check_deadline(until: Time, now: Time) {
  if until > now + max_request_ms { fail Refusal.deadline_too_far }
}

pub fn Robot.release(edit self, name: PartName, sender_id: Int, now: Time, how: Leaving = :let_go) {
  claim match name {
    :wheels =>
      @wheels.has_released(sender_id, how, old @wheels, @turns, now) and identical(@arm, old @arm)
    :arm =>
      @arm.has_released(sender_id, how, old @arm, @turns, now) and identical(@wheels, old @wheels)
  }

  match name {
    :wheels => @wheels.release(sender_id, how, @turns, now)
    :arm => @arm.release(sender_id, how, @turns, now)
  }
}

pub fn Robot.book(edit self, turn: Turn, now: Time) {
  claim fails == (old @turns.line.size == 16)
  claim if fails { self == old self } else { @turns.line == old @turns.line + [turn] }
  claim @turns.counted_to == if (old @turns.line).is_empty() { now } else { old @turns.counted_to }

  if not @turns.book(turn, now) { fail Refusal.line_full }
  if @turns.line.size == 1 { @events.push(:began(turn)) }
  @wheels.note_hold()
  @arm.note_hold()
}

pub fn Robot.cancel(edit self, name: Str, now: Time) {
  claim fails == every turn in old @turns.line { turn.name != name }
  claim if fails { self == old self }
  claim @turns.line == (old @turns.line).filter(turn => turn.name != name)
  claim @turns.counted_to
    == if (old @turns.line).first() is some(turn) and turn.name == name {
      now
    } else {
      old @turns.counted_to
    }

  current = copy @turns.line.first()
  if not @turns.cancel(name, now) { fail Refusal.no_turns(name) }
  if current is some(turn) and turn.name == name { @follow_turn(turn) }
  @wheels.note_hold()
  @arm.note_hold()
}

// Call this when the current turn has left the line.
fn Robot.follow_turn(edit self, ended: Turn) {
  @events.push(:ended(ended))
  if @turns.line.first() is some(next) { @events.push(:began(next)) }

  for sender in @wheels.follow_turn(ended, @turns) { @events.push(:held(sender, :wheels)) }
  for sender in @arm.follow_turn(ended, @turns) { @events.push(:held(sender, :arm)) }
}

// Returns those since the last call.
pub fn Robot.take_events(edit self) -> List<Event> { replace(edit @events, []) }

// A turn's time doesn't run during a stop, or a freeze that's about to cause one.
fn Robot.count_turn_time(edit self, now: Time) {
  @turns.count_time(now, was_running: @latch is none and not @has_stalled(now))
}

// How much time the current turn has yet to be charged for.
spec fn Robot.running_time(self, now: Time) -> Int {
  if @latch is none and now - @ticked_at <= 1000 { now - @turns.counted_to } else { 0 }
}

// A repeated stop replaces the last one, so that it too defeats any reset that's on its way.
pub fn Robot.stop(edit self, take cause: StopCause, now: Time) {
  claim @latch is some(stop) and stop.at == now
  claim @turns.is_charged((old self).running_time(now), old @turns) and @turns.counted_to == now

  @count_turn_time(now)
  @wheels.stop()
  @arm.stop()
  @latch = Stop { cause, at: now }
}

// Does nothing if the robot isn't stopped.
pub fn Robot.reset(edit self, sent_at: Time, now: Time) {
  claim if old @latch is some(stop) {
    succeeds == (stop.at < sent_at <= now and now - sent_at <= 1000 and (old self).is_all_neutral())
  }

  claim if old @latch is none { succeeds }
  claim if succeeds { @latch is none } else { @latch == old @latch }
  claim @frame() == (old self).frame()
  claim @turns.counted_to == if @latch == old @latch { old @turns.counted_to } else { now }

  if @latch is none { return }
  @check_reset_time(sent_at, now)
  off_neutral = @wheels.sender_off_neutral() else @arm.sender_off_neutral()
  if off_neutral is some(sender) { fail Refusal.not_neutral(sender) }
  @count_turn_time(now)
  @latch = none
  @events.push(:reset)
}

pub fn Robot.check_reset_time(self, sent_at: Time, now: Time) {
  if sent_at > now { fail Refusal.reset_from_future }
  if @latch is some(stop) and sent_at <= stop.at { fail Refusal.reset_before_stop }
  if sent_at < now - max_reset_age_ms { fail Refusal.reset_too_old }
}

pub spec fn Robot.is_all_neutral(self) -> Bool { @wheels.is_at_neutral() and @arm.is_at_neutral() }

// Whether the motors have no power, and a tick couldn't give them any.
pub spec fn Robot.is_at_rest(self) -> Bool {
  @frame().is_off() and (@latch is not none or @is_all_neutral())
}

pub fn Robot.has_stalled(self, now: Time) -> Bool { now - @ticked_at > max_tick_gap_ms }

// Works out the next frame. `arm_height` is none if the helper hasn't reported it lately, and then
// nothing moves.
pub fn Robot.tick(edit self, now: Time, arm_height: Height?) {
  // part.stet says what each of these means.
  claim @wheels.outlasts_no_request(old @wheels) and @arm.outlasts_no_request(old @arm)
  claim @wheels.fades_unless_driven(old @wheels, now) and @arm.fades_unless_driven(old @arm, now)
  claim @wheels.is_gentle(old @wheels, now) and @arm.is_gentle(old @arm, now)
  claim @wheels.respects(@turns) and @arm.respects(@turns)
  claim if arm_height is some(height) and height > 25 { @wheels.is_slowing(old @wheels, now) }
  claim if @latch is none and arm_height is some(height) {
    @wheels.is_steered(old @wheels, height, @turns, now)
      and @arm.is_steered(old @arm, height, @turns, now)
  }

  claim if @latch is none and arm_height is none {
    @wheels.awaits_helper(old @wheels) and @arm.awaits_helper(old @arm)
  }

  // Letting go counts for just one tick, so easing that has ended can't resume.
  claim @wheels.parting is none and @arm.parting is none

  // A tick stops the robot after a stall, and otherwise leaves the stop alone.
  claim if now - old @ticked_at > 1000 {
    @latch is some(stop) and stop.at == now
  } else {
    @latch == old @latch
  }

  claim @ticked_at == now

  // A turn ends as soon as its time is used up, and the next has all of its own.
  claim if (old @turns.line).first() is some(turn)
      and turn.ms_left <= (old self).running_time(now) {
    @turns.line == (old @turns.line)[1..]
  } else {
    @turns.is_charged((old self).running_time(now), old @turns)
  }

  claim @turns.counted_to == now

  if @has_stalled(now) { @stop(:stalled, now) }
  @count_turn_time(now)
  if @turns.take_finished() is some(turn) { @follow_turn(turn) }
  @ticked_at = now
  is_stopped = @latch is not none
  if @wheels.tick(is_stopped, arm_height, @turns, now) is some(loss) {
    @events.push(:lost(:wheels, loss))
  }

  if @arm.tick(is_stopped, arm_height, @turns, now) is some(loss) {
    @events.push(:lost(:arm, loss))
  }
}
