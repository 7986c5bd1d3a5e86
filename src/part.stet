// One part of the robot, the wheels or the arm: who asks for it, who has it, and its power.
import ./motors { Height, Lease, Powers, Side, Time, is_one_step }
import ./requests { Merit, Request, Requests, Sender }
import ./turns { Scope, Turn, Turns }

// How long the motors obey a frame if no other follows.
const frame_ms = 100

// Who had a part on the last tick, or why nobody did.
pub type Control =
  | stopped
  | awaiting_helper(holder: Sender?)  // who had it when the helper fell behind, and hasn't left
  | idle
  | easing(until: Time)  // its driver let go of a request with that deadline
  | reserved(name: Text, Scope)  // that turn shuts out every live request
  | held(Sender)  // every live request that's let in is held, and this is one's sender
  | driven(Sender, Merit)

fn Control.holder(self) -> read Sender? {
  match self {
    :driven(holder, _) | :awaiting_helper(some(holder)) => holder
    else => none
  }
}

// Whether a program withdrew its request, or the daemon ended its connection.
pub type Leaving = let_go | dropped

// How a driver left. With no time to ease until, its part is cut.
pub data Parting { how: Leaving, eases_until: Time? }

// Why a driver lost its part. `overridden` also covers a stop, and a helper that's behind.
pub type Cause = shut_out(Turn) | held | dropped | let_go | ran_out | overridden

pub data Loss { driver: Sender, cause: Cause }

pub type Part<P> {
  pub readonly requests: Requests<P> = Requests.new(),
  pub readonly control: Control = :stopped,
  pub readonly parting: Parting? = none,  // none unless the driver has left since the last tick
  pub readonly lease: Lease<P>,           // its share of the frame
  driver: Sender? = none,                 // on the last tick, even if a stop has come since
  was_driver_held: Bool = false,          // see `note_hold`
}

pub fn Part.new<P: Powers>() -> Part<P> { Part { lease: Lease.off() } }

pub fn Part.ask<P: Powers>(edit self, take request: Request<P>) {
  if request.lease.power == P.zero { @requests.lift_hold(request.sender.id) }
  @requests.put(request)
}

// A driver's parting can't wait for the tick, since a release lifts its sender's hold, and turns
// may come and go meanwhile.
pub fn Part.release<P>(edit self, sender_id: Int, how: Leaving, turns: Turns, now: Time) {
  if @parting is none and @control.holder() is some(driver) and driver.id == sender_id {
    eases_until = if how is :let_go { @standing_until(driver, turns, now) } else { none }
    @parting = Parting { how, eases_until }
  }

  @requests.withdraw(sender_id)
  if how is :dropped { @note_hold() }
}

// Remembers whether the driver is held, since it may lift its hold before the tick that asks why it
// lost the part. This is done at each booking, cancel and drop, and only the last one counts.
pub fn Part.note_hold<P>(edit self) {
  @was_driver_held = @driver is some(driver) and @requests.held.has(driver.id)
}

// Returns the deadline of the driver's request, unless that has passed or it's shut out or held.
fn Part.standing_until<P>(self, driver: Sender, turns: Turns, now: Time) -> Time? {
  if not turns.lets_in(driver) or @requests.held.has(driver.id) { return none }
  for request in @requests.latest {
    if request.sender.id == driver.id and now < request.lease.until { return request.lease.until }
  }

  none
}

// Holds the senders that the end of this turn has let in, and returns those that weren't held yet.
pub fn Part.follow_turn<P: Powers>(edit self, ended: Turn, turns: Turns) -> List<Sender> {
  @requests.hold_returning(ended, turns, P.zero)
}

pub fn Part.sender_off_neutral<P: Powers>(self) -> Sender? {
  for request in @requests.latest {
    if request.lease.power != P.zero { return request.sender }
  }

  none
}

pub fn Part.stop<P: Powers>(edit self) {
  @control = :stopped
  @lease = Lease.off()
}

// Works out who has the part, and its power in the next frame. Returns why the last tick's driver
// lost it, if it did.
pub fn Part.tick<P: Powers>(
  edit self,
  is_stopped: Bool,
  arm_height: Height?,
  turns: Turns,
  now: Time,
) -> Loss? {
  if not is_stopped { @steer(arm_height, turns, now) }
  loss = @loss(turns, now)

  @driver = if @control is :driven(driver, _) { driver } else { none }
  @parting = none
  @was_driver_held = false
  loss
}

// A hold counts as a loss, even if the driver has been at neutral since and won the part back.
fn Part.loss<P>(self, turns: Turns, now: Time) -> Loss? {
  former = try @driver
  is_kept = @control is :driven(driver, _) and driver == former and not @was_driver_held
  if is_kept {
    none
  } else {
    Loss { driver: former, cause: @cause_of_loss(former, turns, now) }
  }
}

// A turn or a hold comes first, as it may be why a program let go.
fn Part.cause_of_loss<P>(self, former: Sender, turns: Turns, now: Time) -> Cause {
  if turns.line.first() is some(turn) and not turns.lets_in(former) { return :shut_out(turn) }
  if @was_driver_held or @requests.held.has(former.id) { return :held }
  if @parting?.how == :dropped { return :dropped }
  match @requests.latest.first_where(request => request.sender == former) {
    none => :let_go
    some(request) if not request.is_live(now) => :ran_out
    some(_) => :overridden
  }
}

fn Part.steer<P: Powers>(edit self, arm_height: Height?, turns: Turns, now: Time) {
  // A driver keeps its place among equals, unless it leaves when the helper is behind.
  is_helper_behind = arm_height is none or @control is :awaiting_helper(_)
  incumbent = if is_helper_behind and @parting is not none { none } else { @control.holder() }

  height = arm_height else {
    @control = :awaiting_helper(incumbent)
    @lease = Lease.off()
    return
  }

  if @requests.choose(incumbent?.id, turns, now) is some(chosen) {
    @control = :driven(chosen.sender, @requests.merit_of(chosen.sender, incumbent?.id, turns, now))
    @lease = @step_toward(chosen.lease.power.allowed_at(height), chosen.lease.until, now)
  } else if @easing_deadline(now) is some(deadline)
      and @step_toward(P.zero, deadline, now).power != P.zero {
    @control = :easing(deadline)
    @lease = @step_toward(P.zero, deadline, now)
  } else {
    @control = @why_nobody(turns, now)
    @lease = Lease.off()
  }
}

// Power ramps from what the motors have now, which is nothing if the last frame has run out.
fn Part.step_toward<P: Powers>(self, target: P, deadline: Time, now: Time) -> Lease<P> {
  Lease { power: @lease.power_at(now).ramp_to(target), until: min(deadline, now + frame_ms) }
}

// Until when the part may slow down by steps if nobody takes it. It's none if it's to be cut.
fn Part.easing_deadline<P>(self, now: Time) -> Time? {
  match (@control, @parting?.eases_until) {
    (:easing(until), _) | (:driven(_, _), some(until)) if now < until => until
    else => none
  }
}

// Explains why no request was chosen.
fn Part.why_nobody<P: Copy>(self, turns: Turns, now: Time) -> Control {
  live = @requests.latest.filter(request => request.is_live(now)).map(request => request.sender)

  // Renewals reorder the requests, so going by id keeps the answer from changing on every tick.
  if live.filter(sender => turns.lets_in(sender)).min_by(sender => sender.id) is some(sender) {
    return :held(sender)
  }

  if turns.line.first() is some(turn) and not live.is_empty() {
    return :reserved(turn.name, turn.source)
  }

  :idle
}

// The rest of this file states each rule of a part once. Robot claims them of both its parts, and
// `before` is always the part as it was before the call.

// The request has replaced its sender's last one, and has lifted its hold if it's for zero.
pub spec fn Part.has_taken<P: Powers>(self, request: Request<P>, before: Part<P>) -> Bool {
  @requests.is_with(request, before.requests)
    and @requests.lifts_only(request.sender.id, request.lease.power.is_zero(), before.requests)
}

// The sender's request and hold are gone. If it's the driver, its first leaving is what counts.
pub spec fn Part.has_released<P>(
  self,
  sender_id: Int,
  how: Leaving,
  before: Part<P>,
  turns: Turns,
  now: Time,
) -> Bool {
  @requests.is_without(sender_id, before.requests)
    and @requests.lifts_only(sender_id, true, before.requests)
    and if before.parting is none
        and before.last_driver() is some(driver)
        and driver.id == sender_id {
          @parting is some(parting)
            and is_settled(parting, driver, how, before.requests, turns, now)
        } else {
          @parting == before.parting
        }
}

// A driver that let go in good standing may ease until its own deadline, and any other is cut.
spec fn is_settled<P>(
  parting: Parting,
  driver: Sender,
  how: Leaving,
  asked: Requests<P>,
  turns: Turns,
  now: Time,
) -> Bool {
  parting.how == how
    and if how is :let_go and asked.is_in_good_standing(driver, turns, now) {
      any request in asked.latest {
        request.sender.id == driver.id and parting.eases_until == request.lease.until
      }
    } else {
      parting.eases_until is none
    }
}

// No motor will have power, at any time, beyond the deadline of its driver's request, or of the one
// that was let go.
pub spec fn Part.outlasts_no_request<P: Powers>(self, before: Part<P>) -> Bool {
  every time: Time {
    if time < @lease.until and not @lease.power.is_zero() {
      if @control is :driven(driver, _) {
        any request in @requests.latest { request.sender == driver and time < request.lease.until }
      } else {
        before.let_go_until() is some(deadline) and time < deadline
      }
    }
  }
}

// A motor that has no driver never keeps or gains power, or changes direction.
pub spec fn Part.fades_unless_driven<P: Powers>(self, before: Part<P>, now: Time) -> Bool {
  @control is :driven(_, _) or every side: Side {
    (was, power) = (before.motor_at(side, now), @lease.power.motor(side))
    power == 0 or 0 < power < was or was < power < 0
  }
}

// Each motor's power has changed by a small step, or been cut.
pub spec fn Part.is_gentle<P: Powers>(self, before: Part<P>, now: Time) -> Bool {
  every side: Side {
    (was, power) = (before.motor_at(side, now), @lease.power.motor(side))
    -5 <= power - was <= 5 or power == 0
  }
}

// Each motor is slow already, or a whole step slower than before.
pub spec fn Part.is_slowing<P: Powers>(self, before: Part<P>, now: Time) -> Bool {
  every side: Side {
    @lease.power.motor(side).abs() <= max(30, before.motor_at(side, now).abs() - 5)
  }
}

// The part obeys the best live request of those that may drive. Failing that, it eases if its
// driver let go of a request that has yet to expire, and otherwise has no power.
pub spec fn Part.is_steered<P: Powers>(
  self,
  before: Part<P>,
  height: Height,
  turns: Turns,
  now: Time,
) -> Bool {
  if @requests.has_contender(turns, now) {
    any request in @requests.latest {
      @requests.is_best(request, turns, now)
        and @requests.wins_ties(request, before.incumbent_id(), turns, now)
        and @obeys(request, before, height, now)
    }
  } else if before.let_go_until() is some(deadline) and now < deadline {
    @eases(deadline, before, now)
  } else {
    @is_cut()
  }
}

spec fn Part.obeys<P: Powers>(
  self,
  request: Request<P>,
  before: Part<P>,
  height: Height,
  now: Time,
) -> Bool {
  @control is :driven(driver, _)
    and driver == request.sender
    and @lease.until == min(request.lease.until, now + 100)
    and every side: Side {
      target = request.lease.power.target(side, height)
      is_one_step(before.motor_at(side, now), @lease.power.motor(side), target)
    }
}

// Each motor is a step nearer to zero. While any has power, it's for 100 ms or up to the deadline.
spec fn Part.eases<P: Powers>(self, deadline: Time, before: Part<P>, now: Time) -> Bool {
  (every side: Side {
    is_one_step(before.motor_at(side, now), @lease.power.motor(side), 0)
  })
    and if @lease.power.is_zero() {
      @is_cut()
    } else {
      @control == :easing(deadline) and @lease.until == min(deadline, now + 100)
    }
}

spec fn Part.is_cut<P: Powers>(self) -> Bool {
  @lease.power.is_zero() and @control is not :driven(_, _) | :easing(_)
}

// The part has no power, and is kept for its last driver unless that has left.
pub spec fn Part.awaits_helper<P: Powers>(self, before: Part<P>) -> Bool {
  @lease.power.is_zero()
    and @control is :awaiting_helper(holder)
    and if before.parting is none { holder == before.last_driver() } else { holder is none }
}

// The part isn't driven by a program that's shut out or held.
pub spec fn Part.respects<P>(self, turns: Turns) -> Bool {
  if @control is :driven(driver, _) {
    not turns.shuts_out(driver) and not @requests.held.has(driver.id)
  }
}

pub spec fn Part.is_at_neutral<P: Powers>(self) -> Bool {
  every request in @requests.latest { request.lease.power.is_zero() }
}

spec fn Part.motor_at<P: Powers>(self, side: Side, now: Time) -> Int {
  if now < @lease.until { @lease.power.motor(side) } else { 0 }
}

spec fn Part.last_driver<P>(self) -> Sender? {
  match @control {
    :driven(driver, _) | :awaiting_helper(some(driver)) => driver
    else => none
  }
}

// Who wins among equals. One that leaves while the helper is behind loses its place.
spec fn Part.incumbent_id<P>(self) -> Int? {
  if @control is :awaiting_helper(_) and @parting is not none { none } else { @last_driver()?.id }
}

// The deadline of the request that the part's driver let go, if it did.
spec fn Part.let_go_until<P>(self) -> Time? {
  match @control {
    :driven(_, _) => @parting?.eases_until
    :easing(until) => until
    else => none
  }
}
