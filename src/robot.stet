// The rules of control: the latched stop, and what the motors get on each tick.
import ./motors {
  Frame, Height, Lease, PartName, Power, Time, Wheels, allowed_power, is_one_step, ramp,
}
import ./requests { Merit, Request, Requests, Sender }
import ./turns { Scope, Turn, Turns }

pub const tick_ms = 20

// The furthest ahead that a request's deadline may be.
pub const max_request_ms = 1000

// Whoever sent an older reset may have walked away.
pub const max_reset_age_ms = 1000

// How long the motors obey a frame if no other follows.
const frame_ms = 100

// A longer gap between ticks latches a stop, since nobody could have stopped the robot meanwhile.
const max_tick_gap_ms = 1000

pub type StopCause =
  | startup
  | asked(process: Int)
  | stalled
  | helper_failed(Text)
  | socket_gone(path: Text)
  | shutdown

pub data Stop { cause: StopCause, at: Time }

// Who had a part of the robot on the last tick, or why nobody did.
pub type Control =
  | stopped
  | awaiting_helper(holder: Sender?)  // who had it when the helper fell behind, and hasn't left
  | idle
  | easing(until: Time)  // its driver let go of a request with that deadline
  | reserved(name: Text, Scope)  // that turn shuts out every live request
  | held(Sender)  // every live request that's let in is held, and this is one's sender
  | driven(Sender, Merit)

fn Control.holder(self) -> read Sender? {
  match self {
    :driven(holder, _) | :awaiting_helper(some(holder)) => holder
    else => none
  }
}

// How a driver's request was withdrawn. Only one that let go leaves its part to ease to a halt.
pub type Leaving = let_go | dropped

// What came of it. A part may ease until the deadline of the request that was let go.
pub type Parting = let_go(until: Time) | cut_off | dropped

pub type Refusal =
  | deadline_too_far
  | reset_from_future
  | reset_before_stop
  | reset_too_old
  | not_neutral(Sender)
  | line_full
  | no_turns(name: Text)

// What has happened to the turns. A look at the state could miss one, as two turns may be alike.
pub type Event = began(Turn) | ended(Turn) | held(Sender, PartName)

pub type Robot {
  pub readonly latch: Stop?,
  pub readonly wheel_requests: Requests<Wheels> = Requests.new(),
  pub readonly arm_requests: Requests<Power> = Requests.new(),
  pub readonly turns: Turns = Turns.new(),
  pub readonly wheel_control: Control = :stopped,
  pub readonly arm_control: Control = :stopped,
  // These are none unless the part's driver has left since the last tick.
  pub readonly wheel_parting: Parting? = none,
  pub readonly arm_parting: Parting? = none,
  pub readonly frame: Frame = Frame {},
  pub readonly ticked_at: Time,
  events: List<Event> = [],
}
  // A stopped robot's motors have no power, and nobody has control of them.
  claim if @latch is not none { @frame.is_off() }
  claim if @latch is not none { @wheel_control == :stopped and @arm_control == :stopped }
  // Making or withdrawing a request doesn't itself touch the motors or the stop.
  claim every method except [tick, stop, reset] { @frame == old @frame and @latch == old @latch }
  // Control changes hands only on a tick, or at a stop.
  claim every method except [tick, stop] {
    @wheel_control == old @wheel_control and @arm_control == old @arm_control
  }
  // Nothing but a release says that a driver has left, and only a tick forgets it.
  claim every method except [release_wheels, tick] { @wheel_parting == old @wheel_parting }
  claim every method except [release_arm, tick] { @arm_parting == old @arm_parting }
  // Only a tick moves the time that the next tick, and a stall, are measured from.
  claim every method except [tick] { @ticked_at == old @ticked_at }
  // A part's requests change only when someone asks for that part or lets go of it.
  claim every method except [ask_wheels, release_wheels] {
    @wheel_requests.latest == old @wheel_requests.latest
  }
  claim every method except [ask_arm, release_arm] {
    @arm_requests.latest == old @arm_requests.latest
  }
  // Only a reset ends a stop.
  claim every method except [reset] {
    if old @latch is not none { @latch is not none }
  }
  // A program that was shut out stays shut out or held for a part, until it's in and at neutral.
  claim every method {
    @wheel_requests.frees_only_at(Wheels {}, @turns, old @wheel_requests, old @turns)
  }
  claim every method {
    @arm_requests.frees_only_at(0, @turns, old @arm_requests, old @turns)
  }
  // A hold begins only as its program is let back in, away from neutral. The private
  // `follow_turn` runs halfway through a change, so it's covered through its callers.
  claim every method except [follow_turn] {
    @wheel_requests.holds_only_off(Wheels {}, @turns, old @wheel_requests, old @turns)
  }
  claim every method except [follow_turn] {
    @arm_requests.holds_only_off(0, @turns, old @arm_requests, old @turns)
  }
  // Nothing else changes the line, or takes time from a turn.
  claim every method except [book, cancel, stop, tick, count_turn_time] {
    @turns.line == old @turns.line
  }
  claim every method except [book, cancel, stop, reset, tick, count_turn_time] {
    @turns.counted_to == old @turns.counted_to
  }

pub fn Robot.new(now: Time) -> Robot {
  claim result.latch is some(stop) and stop.at == now
  claim result.wheel_requests.latest.is_empty() and result.arm_requests.latest.is_empty()
  claim result.turns.line.is_empty()

  Robot { latch: Stop { cause: :startup, at: now }, ticked_at: now }
}

// Requests are taken while the robot is stopped too, so that a reset can see them.
pub fn Robot.ask_wheels(edit self, take request: Request<Wheels>, now: Time) {
  claim fails == ((old request).lease.until > now + 1000)
  claim if fails {
    self == old self
  } else {
    @wheel_requests.is_with(old request, old @wheel_requests)
  }

  claim if succeeds {
    @wheel_requests.lifts_only(
      old request.sender.id,
      old request.lease.power == Wheels {},
      old @wheel_requests,
    )
  }

  check_deadline(request.lease.until, now)
  if request.lease.power == Wheels {} { @wheel_requests.lift_hold(request.sender.id) }
  @wheel_requests.put(request)
}

pub fn Robot.ask_arm(edit self, take request: Request<Power>, now: Time) {
  claim fails == ((old request).lease.until > now + 1000)
  claim if fails { self == old self } else { @arm_requests.is_with(old request, old @arm_requests) }
  claim if succeeds {
    @arm_requests.lifts_only(old request.sender.id, old request.lease.power == 0, old @arm_requests)
  }

  check_deadline(request.lease.until, now)
  if request.lease.power == 0 { @arm_requests.lift_hold(request.sender.id) }
  @arm_requests.put(request)
}

fn check_deadline(until: Time, now: Time) {
  if until > now + max_request_ms { fail Refusal.deadline_too_far }
}

pub fn Robot.release_wheels(edit self, sender_id: Int, now: Time, how: Leaving = :let_go) {
  claim @wheel_requests.is_without(sender_id, old @wheel_requests)
  claim @wheel_requests.lifts_only(sender_id, true, old @wheel_requests)
  claim if old @wheel_parting is none
      and last_driver(@wheel_control) is some(driver)
      and driver.id == sender_id {
    is_settled(@wheel_parting, driver, how, old @wheel_requests, @turns, now)
  } else {
    @wheel_parting == old @wheel_parting
  }

  @wheel_parting =
    @wheel_parting else parting(sender_id, how, @wheel_control, @wheel_requests, @turns, now)
  @wheel_requests.withdraw(sender_id)
}

pub fn Robot.release_arm(edit self, sender_id: Int, now: Time, how: Leaving = :let_go) {
  claim @arm_requests.is_without(sender_id, old @arm_requests)
  claim @arm_requests.lifts_only(sender_id, true, old @arm_requests)
  claim if old @arm_parting is none
      and last_driver(@arm_control) is some(driver)
      and driver.id == sender_id {
    is_settled(@arm_parting, driver, how, old @arm_requests, @turns, now)
  } else {
    @arm_parting == old @arm_parting
  }

  @arm_parting = @arm_parting else parting(sender_id, how, @arm_control, @arm_requests, @turns, now)
  @arm_requests.withdraw(sender_id)
}

// Whether a driver that let go in good standing may ease until its own deadline, and any other is
// cut.
spec fn is_settled<P>(
  parted: Parting?,
  driver: Sender,
  how: Leaving,
  asked: Requests<P>,
  turns: Turns,
  now: Time,
) -> Bool {
  if how is :dropped {
    parted == :dropped
  } else if asked.is_in_good_standing(driver, turns, now) {
    any request in asked.latest {
      request.sender.id == driver.id and parted == :let_go(request.lease.until)
    }
  } else {
    parted == :cut_off
  }
}

// Returns none unless the sender is the driver. This can't wait for the tick, since a release lifts
// its sender's hold, and turns may come and go meanwhile.
fn parting<P>(
  sender_id: Int,
  how: Leaving,
  control: Control,
  asked: Requests<P>,
  turns: Turns,
  now: Time,
) -> Parting? {
  driver = try control.holder()
  if driver.id != sender_id { return none }
  if how is :dropped { return :dropped }
  if not turns.lets_in(driver) or asked.held.has(driver.id) { return :cut_off }

  // Since the tick, it may have sent a shorter request that has already expired.
  for request in asked.latest {
    if request.sender.id == sender_id and now < request.lease.until {
      return :let_go(request.lease.until)
    }
  }

  :cut_off
}

pub fn Robot.book(edit self, turn: Turn, now: Time) {
  claim fails == (old @turns.line.size == 16)
  claim if fails { self == old self } else { @turns.line == old @turns.line + [turn] }
  claim @turns.counted_to == if (old @turns.line).is_empty() { now } else { old @turns.counted_to }

  if not @turns.book(turn, now) { fail Refusal.line_full }
  if @turns.line.size == 1 { @events.push(:began(turn)) }
}

pub fn Robot.cancel(edit self, name: Str, now: Time) {
  claim fails == every turn in old @turns.line { turn.name != name }
  claim if fails { self == old self }
  claim @turns.line == (old @turns.line).filter(turn => turn.name != name)
  claim @turns.counted_to
    == if (old @turns.line).first() is some(turn) and turn.name == name {
      now
    } else {
      old @turns.counted_to
    }

  current = copy @turns.line.first()
  if not @turns.cancel(name, now) { fail Refusal.no_turns(name) }
  if current is some(turn) and turn.name == name { @follow_turn(turn) }
}

// Call this when the current turn has left the line.
fn Robot.follow_turn(edit self, ended: Turn) {
  @events.push(:ended(ended))
  if @turns.line.first() is some(next) { @events.push(:began(next)) }

  for sender in @wheel_requests.hold_returning(ended, @turns, zero: Wheels {}) {
    @events.push(:held(sender, :wheels))
  }

  for sender in @arm_requests.hold_returning(ended, @turns, zero: 0) {
    @events.push(:held(sender, :arm))
  }
}

// Returns those since the last call.
pub fn Robot.take_events(edit self) -> List<Event> { replace(edit @events, []) }

// A turn's time doesn't run during a stop, or a freeze that's about to cause one.
fn Robot.count_turn_time(edit self, now: Time) {
  @turns.count_time(now, was_running: @latch is none and not @has_stalled(now))
}

// How much time the current turn has yet to be charged for.
spec fn Robot.running_time(self, now: Time) -> Int {
  if @latch is none and now - @ticked_at <= 1000 { now - @turns.counted_to } else { 0 }
}

// A repeated stop replaces the last one, so that it too defeats any reset that's on its way.
pub fn Robot.stop(edit self, take cause: StopCause, now: Time) {
  claim @latch is some(stop) and stop.at == now
  claim @turns.is_charged((old self).running_time(now), old @turns) and @turns.counted_to == now

  @count_turn_time(now)
  @frame = Frame {}
  @wheel_control = :stopped
  @arm_control = :stopped
  @latch = Stop { cause, at: now }
}

// Does nothing if the robot isn't stopped.
pub fn Robot.reset(edit self, sent_at: Time, now: Time) {
  claim if old @latch is some(stop) {
    succeeds == (stop.at < sent_at <= now and now - sent_at <= 1000 and (old self).is_all_neutral())
  }

  claim if old @latch is none { succeeds }
  claim if succeeds { @latch is none } else { @latch == old @latch }
  claim @frame == old @frame
  claim @turns.counted_to == if @latch == old @latch { old @turns.counted_to } else { now }

  if @latch is none { return }
  @check_reset_time(sent_at, now)
  if @sender_off_neutral() is some(sender) { fail Refusal.not_neutral(sender) }
  @count_turn_time(now)
  @latch = none
}

pub fn Robot.check_reset_time(self, sent_at: Time, now: Time) {
  if sent_at > now { fail Refusal.reset_from_future }
  if @latch is some(stop) and sent_at <= stop.at { fail Refusal.reset_before_stop }
  if sent_at < now - max_reset_age_ms { fail Refusal.reset_too_old }
}

pub spec fn Robot.is_all_neutral(self) -> Bool {
  (every request in @wheel_requests.latest { request.lease.power == Wheels { left: 0, right: 0 } })
    and (every request in @arm_requests.latest { request.lease.power == 0 })
}

// Whether the motors have no power, and a tick couldn't give them any.
pub spec fn Robot.is_at_rest(self) -> Bool {
  @frame.is_off() and (@latch is not none or @is_all_neutral())
}

fn Robot.sender_off_neutral(self) -> Sender? {
  for request in @wheel_requests.latest {
    if request.lease.power != Wheels {} { return request.sender }
  }

  for request in @arm_requests.latest {
    if request.lease.power != 0 { return request.sender }
  }

  none
}

pub fn Robot.has_stalled(self, now: Time) -> Bool { now - @ticked_at > max_tick_gap_ms }

// Works out the next frame. `arm_height` is none if the helper hasn't reported it lately, and then
// nothing moves.
pub fn Robot.tick(edit self, now: Time, arm_height: Height?) {
  // No motor will have power, at any time, beyond the deadline of its driver's request, or of the
  // one that was let go.
  claim every time: Time {
    if @frame.wheels_at(time) != Wheels {} {
      is_wanted_at(
        time,
        @wheel_control,
        @wheel_requests,
        let_go_until(old @wheel_control, old @wheel_parting),
      )
    }
  }

  claim every time: Time {
    if @frame.arm_at(time) != 0 {
      is_wanted_at(
        time,
        @arm_control,
        @arm_requests,
        let_go_until(old @arm_control, old @arm_parting),
      )
    }
  }

  // A motor that has no driver never keeps or gains power, or changes direction.
  claim if @wheel_control is not :driven(_, _) {
    is_fading((old @frame).wheels_at(now).left, @frame.wheels.power.left)
      and is_fading((old @frame).wheels_at(now).right, @frame.wheels.power.right)
  }

  claim if @arm_control is not :driven(_, _) {
    is_fading((old @frame).arm_at(now), @frame.arm.power)
  }

  // No motor lurches.
  claim is_gentle((old @frame).wheels_at(now).left, @frame.wheels.power.left)
  claim is_gentle((old @frame).wheels_at(now).right, @frame.wheels.power.right)
  claim is_gentle((old @frame).arm_at(now), @frame.arm.power)

  // A raised arm slows the wheels.
  claim if arm_height is some(height) and height > 25 {
    is_slowing((old @frame).wheels_at(now).left, @frame.wheels.power.left)
      and is_slowing((old @frame).wheels_at(now).right, @frame.wheels.power.right)
  }

  // Each part obeys the best live request of those that may drive. Failing that, it eases if its
  // driver let go of a request that has yet to expire, and otherwise has no power.
  claim if @latch is none
      and arm_height is some(height)
      and @wheel_requests.has_contender(@turns, now) {
    any request in @wheel_requests.latest {
      @wheel_requests.is_best(request, @turns, now)
        and @wheel_requests.wins_ties(
          request,
          incumbent_id(old @wheel_control, old @wheel_parting),
          @turns,
          now,
        )
        and @wheel_control is :driven(driver, _)
        and driver == request.sender
        and @frame.wheels.until == min(request.lease.until, now + 100)
        and wheels_follow((old @frame).wheels_at(now), @frame.wheels.power, request, height)
    }
  } else if @latch is none
      and arm_height is not none
      and let_go_until(old @wheel_control, old @wheel_parting) is some(deadline)
      and now < deadline {
    is_one_step((old @frame).wheels_at(now).left, @frame.wheels.power.left, 0)
      and is_one_step((old @frame).wheels_at(now).right, @frame.wheels.power.right, 0)
      and eases_while_powered(
        @wheel_control,
        @frame.wheels.power != Wheels {},
        @frame.wheels.until,
        deadline,
        now,
      )
  } else {
    @frame.wheels.power == Wheels {} and @wheel_control is not :driven(_, _) | :easing(_)
  }

  claim if @latch is none and arm_height is not none and @arm_requests.has_contender(@turns, now) {
    any request in @arm_requests.latest {
      @arm_requests.is_best(request, @turns, now)
        and @arm_requests.wins_ties(
          request,
          incumbent_id(old @arm_control, old @arm_parting),
          @turns,
          now,
        )
        and @arm_control is :driven(driver, _)
        and driver == request.sender
        and @frame.arm.until == min(request.lease.until, now + 100)
        and is_one_step((old @frame).arm_at(now), @frame.arm.power, request.lease.power)
    }
  } else if @latch is none
      and arm_height is not none
      and let_go_until(old @arm_control, old @arm_parting) is some(deadline)
      and now < deadline {
    is_one_step((old @frame).arm_at(now), @frame.arm.power, 0)
      and eases_while_powered(@arm_control, @frame.arm.power != 0, @frame.arm.until, deadline, now)
  } else {
    @frame.arm.power == 0 and @arm_control is not :driven(_, _) | :easing(_)
  }

  // However long the helper is behind, a driver keeps its place until it leaves.
  claim if @latch is none and arm_height is none {
    is_kept(@wheel_control, old @wheel_control, old @wheel_parting)
      and is_kept(@arm_control, old @arm_control, old @arm_parting)
  }

  // Letting go counts for just one tick, so easing that has ended can't resume.
  claim @wheel_parting is none and @arm_parting is none

  // A tick stops the robot after a stall, and otherwise leaves the stop alone.
  claim if now - old @ticked_at > 1000 {
    @latch is some(stop) and stop.at == now
  } else {
    @latch == old @latch
  }

  claim @ticked_at == now

  // No tick obeys a program that's shut out or held.
  claim if @wheel_control is :driven(driver, _) {
    not @turns.shuts_out(driver) and not @wheel_requests.held.has(driver.id)
  }

  claim if @arm_control is :driven(driver, _) {
    not @turns.shuts_out(driver) and not @arm_requests.held.has(driver.id)
  }

  // A turn ends as soon as its time is used up, and the next has all of its own.
  claim if (old @turns.line).first() is some(turn)
      and turn.ms_left <= (old self).running_time(now) {
    @turns.line == (old @turns.line)[1..]
  } else {
    @turns.is_charged((old self).running_time(now), old @turns)
  }

  claim @turns.counted_to == now

  if @has_stalled(now) { @stop(:stalled, now) }
  @count_turn_time(now)
  if @turns.take_finished() is some(turn) { @follow_turn(turn) }
  @ticked_at = now
  wheels_parted = @wheel_parting.take()
  arm_parted = @arm_parting.take()
  if @latch is not none { return }

  height = arm_height else {
    @frame = Frame {}
    @wheel_control = await_helper(@wheel_control, wheels_parted)
    @arm_control = await_helper(@arm_control, arm_parted)
    return
  }

  // Power ramps from what the motors have now, which is nothing if the last frame has run out.
  wheels = @frame.wheels_at(now)
  arm = @frame.arm_at(now)
  @frame = Frame {}

  wheels_ease_until = easing_deadline(@wheel_control, wheels_parted, now)
  if award(@wheel_requests, edit @wheel_control, wheels_parted, @turns, now) is some(lease) {
    @frame.wheels = Lease { ..lease, power: wheels.ramp_to(lease.power.allowed_at(height)) }
  } else if wheels_ease_until is some(deadline) and wheels.ramp_to(Wheels {}) != Wheels {} {
    @frame.wheels = Lease { power: wheels.ramp_to(Wheels {}), until: min(deadline, now + frame_ms) }
    @wheel_control = :easing(deadline)
  }

  arm_eases_until = easing_deadline(@arm_control, arm_parted, now)
  if award(@arm_requests, edit @arm_control, arm_parted, @turns, now) is some(lease) {
    @frame.arm = Lease { ..lease, power: ramp(arm, lease.power) }
  } else if arm_eases_until is some(deadline) and ramp(arm, 0) != 0 {
    @frame.arm = Lease { power: ramp(arm, 0), until: min(deadline, now + frame_ms) }
    @arm_control = :easing(deadline)
  }
}

fn await_helper(control: Control, parted: Parting?) -> Control {
  :awaiting_helper(if parted is none { control.holder() } else { none })
}

// Until when a part that nobody takes may slow down by steps. It's none if the part is to be cut.
fn easing_deadline(control: Control, parted: Parting?, now: Time) -> Time? {
  match (control, parted) {
    (:easing(until), _) | (:driven(_, _), some(:let_go(until))) if now < until => until
    else => none
  }
}

spec fn last_driver(control: Control) -> Sender? {
  match control {
    :driven(driver, _) | :awaiting_helper(some(driver)) => driver
    else => none
  }
}

// Who wins among equals. One that leaves while the helper is behind loses its place.
spec fn incumbent_id(control: Control, parted: Parting?) -> Int? {
  if control is :awaiting_helper(_) and parted is not none {
    none
  } else {
    last_driver(control)?.id
  }
}

// Whether the part waits for the helper, and is kept for its last driver unless that has left.
spec fn is_kept(control: Control, before: Control, parted: Parting?) -> Bool {
  control is :awaiting_helper(holder)
    and if parted is none { holder == last_driver(before) } else { holder is none }
}

// The deadline of the request that the part's driver let go, if it did.
spec fn let_go_until(control: Control, parted: Parting?) -> Time? {
  match control {
    :driven(_, _) if parted is some(:let_go(until)) => until
    :easing(until) => until
    else => none
  }
}

// Whether the driver's request lasts beyond that time. With no driver, the one that was let go has
// to.
spec fn is_wanted_at<P>(time: Time, control: Control, asked: Requests<P>, let_go: Time?) -> Bool {
  if control is :driven(driver, _) {
    any request in asked.latest { request.sender == driver and time < request.lease.until }
  } else {
    let_go is some(deadline) and time < deadline
  }
}

// Whether the part is easing, in a frame of 100 ms or up to the deadline, or else has halted with
// no driver.
spec fn eases_while_powered(
  control: Control,
  has_power: Bool,
  frame_until: Time,
  deadline: Time,
  now: Time,
) -> Bool {
  if has_power {
    control == :easing(deadline) and frame_until == min(deadline, now + 100)
  } else {
    control is not :driven(_, _) | :easing(_)
  }
}

// No power, or less of it in the same direction.
spec fn is_fading(before: Int, after: Int) -> Bool {
  after == 0 or 0 < after < before or before < after < 0
}

// A small change, or a cut.
spec fn is_gentle(before: Int, after: Int) -> Bool { -5 <= after - before <= 5 or after == 0 }

// Slow already, or a whole step slower than before.
spec fn is_slowing(before: Int, after: Int) -> Bool { after.abs() <= max(30, before.abs() - 5) }

spec fn wheels_follow(
  before: Wheels,
  after: Wheels,
  request: Request<Wheels>,
  height: Int,
) -> Bool {
  is_one_step(before.left, after.left, allowed_power(request.lease.power.left, height))
    and is_one_step(before.right, after.right, allowed_power(request.lease.power.right, height))
}

// Gives control of a part to the best request, and returns what that asks for during one frame.
fn award<P: Copy>(
  candidates: Requests<P>,
  edit control: Control,
  parted: Parting?,
  turns: Turns,
  now: Time,
) -> Lease<P>? {
  has_lost_place = control is :awaiting_helper(_) and parted is not none
  holder_id = if has_lost_place { none } else { control.holder()?.id }
  chosen = candidates.choose(holder_id, turns, now) else {
    control = why_nobody(candidates, turns, now)
    return none
  }

  control = :driven(chosen.sender, candidates.merit_of(chosen.sender, holder_id, turns, now))
  Lease { power: chosen.lease.power, until: min(chosen.lease.until, now + frame_ms) }
}

// Explains why no request was chosen.
fn why_nobody<P: Copy>(candidates: Requests<P>, turns: Turns, now: Time) -> Control {
  live = candidates.latest.filter(request => request.is_live(now)).map(request => request.sender)

  // Renewals reorder the requests, so going by id keeps the answer from changing on every tick.
  if live.filter(sender => turns.lets_in(sender)).min_by(sender => sender.id) is some(sender) {
    return :held(sender)
  }

  if turns.line.first() is some(turn) and not live.is_empty() {
    return :reserved(turn.name, turn.source)
  }

  :idle
}
