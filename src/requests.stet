// The requests for one part of the robot, and the choice among them.
import ./motors { Lease, Time }
import ./turns { Turn, Turns }

pub table Source | priority: Int {
  joystick       | 3
  autonomous     | 2
  test           | 1
}

claim Source.joystick.priority > Source.autonomous.priority > Source.test.priority

// One connection of a program that wants to steer.
pub data Sender { id: Int, source: Source, name: Text, process: Int }

pub data Request<P> { sender: Sender, lease: Lease<P> }

// A request is passed over in its last two ticks. Otherwise it would run out between ticks, and the
// motors would lose power for a moment in the middle of a handover.
const handover_ms = 40

pub fn Request.is_live<P>(self, now: Time) -> Bool { @lease.until > now + handover_ms }

// Why a request was chosen.
pub table Merit | text: Str {
  alone         | "the only live request"
  priority      | "the highest priority"
  incumbent     | "ahead of its equals, as it already had control"
  freshest      | "the freshest request among its equals"
  allowed       | "the best of those that may drive"
}

// Each sender's latest request, in the order they arrived. One that has expired stays, since it
// still says where its sender's controls were left.
pub type Requests<P> {
  pub readonly latest: List<Request<P>> = [],
  pub readonly held: Set<Int> = Set(),  // the senders to pass over until they've been at neutral
}
  // No sender has an older request left over, which could drive a motor or block a reset.
  claim every request in @latest {
    @latest.count(other => other.sender.id == request.sender.id) == 1
  }

pub fn Requests.new<P>() -> Requests<P> { Requests {} }

pub fn Requests.put<P: Copy>(edit self, take request: Request<P>) {
  claim @is_with(old request, old self)

  @latest.retain(other => other.sender.id != request.sender.id)
  @latest.push(request)
}

pub fn Requests.withdraw<P>(edit self, sender_id: Int) {
  claim @is_without(sender_id, old self)

  @latest.retain(request => request.sender.id != sender_id)
  @lift_hold(sender_id)
}

pub fn Requests.lift_hold<P>(edit self, sender_id: Int) { @held.swap_remove(sender_id) }

// Holds the senders that the end of a turn has let in, unless they last asked for `zero`. Returns
// those that weren't held already.
pub fn Requests.hold_returning<P: Equal>(
  edit self,
  ended: Turn,
  turns: Turns,
  zero: P,
) -> List<Sender> {
  claim identical(@latest, old @latest)
  claim every id: Int {
    @held.has(id)
      == ((old @held).has(id) or any request in @latest {
        request.sender.id == id
          and not ended.lets_in(request.sender.name, request.sender.source)
          and not turns.shuts_out(request.sender)
          and request.lease.power != zero
      })
  }

  var newly_held = List<Sender>()
  for request in @latest {
    sender = request.sender
    is_returning = not ended.lets_in(sender.name, sender.source) and turns.lets_in(sender)
    if not is_returning or request.lease.power == zero { continue }
    if @held.add(sender.id) { newly_held.push(sender) }
  }

  newly_held
}

// Whether these are the other senders' requests from `before`, in order, and then `added`.
pub spec fn Requests.is_with<P>(self, added: Request<P>, before: Requests<P>) -> Bool {
  identical(@latest, before.latest.filter(other => other.sender.id != added.sender.id) + [added])
}

// Whether these are the other senders' requests from `before`, in order, and no more.
pub spec fn Requests.is_without<P>(self, sender_id: Int, before: Requests<P>) -> Bool {
  identical(@latest, before.latest.filter(other => other.sender.id != sender_id))
}

// Whether the request is live, and its sender may drive.
fn Requests.is_eligible<P>(self, request: Request<P>, turns: Turns, now: Time) -> Bool {
  request.is_live(now) and turns.lets_in(request.sender) and not @held.has(request.sender.id)
}

// Returns the eligible request with the highest priority. Among equals the holder keeps control, so
// that two programs don't alternate on every tick. Failing that, the latest to arrive wins.
pub fn Requests.choose<P: Copy>(self, holder_id: Int?, turns: Turns, now: Time) -> Request<P>? {
  claim (result is not none) == @has_contender(turns, now)
  claim if result is some(chosen) { @has(chosen) and @is_best(chosen, turns, now) }
  claim if result is some(chosen) { @wins_ties(chosen, holder_id, turns, now) }

  var best: Request<P>? = none
  for request in @latest {
    if not @is_eligible(request, turns, now) { continue }
    if best is some(leader) and leader.sender.prevails_over(request.sender, holder_id) { continue }
    best = request
  }

  best
}

spec fn Requests.has<P>(self, wanted: Request<P>) -> Bool {
  any request in @latest { identical(request, wanted) }
}

spec fn Requests.contends<P>(self, request: Request<P>, turns: Turns, now: Time) -> Bool {
  request.lease.until > now + 40
    and not turns.shuts_out(request.sender)
    and not @held.has(request.sender.id)
}

// Whether the sender is neither shut out nor held, and has a request that hasn't expired.
pub spec fn Requests.is_in_good_standing<P>(self, sender: Sender, turns: Turns, now: Time) -> Bool {
  not turns.shuts_out(sender)
    and not @held.has(sender.id)
    and any request in @latest { request.sender.id == sender.id and request.lease.until > now }
}

// Whether these are the holds from `before`, without this sender's if it's at neutral.
pub spec fn Requests.lifts_only<P>(
  self,
  sender_id: Int,
  is_neutral: Bool,
  before: Requests<P>,
) -> Bool {
  every id: Int {
    @held.has(id) == (before.held.has(id) and not (is_neutral and id == sender_id))
  }
}

// Whether each sender that's free now, but was shut out or held `before`, is at neutral.
pub spec fn Requests.frees_only_at<P>(
  self,
  zero: P,
  turns: Turns,
  before: Requests<P>,
  turns_before: Turns,
) -> Bool {
  every request in @latest {
    if turns_before.shuts_out(request.sender) or before.held.has(request.sender.id) {
      turns.shuts_out(request.sender)
        or @held.has(request.sender.id)
        or identical(request.lease.power, zero)
    }
  }
}

// Whether each hold that's new since `before` is of a sender that was let back in, off neutral.
pub spec fn Requests.holds_only_off<P>(
  self,
  zero: P,
  turns: Turns,
  before: Requests<P>,
  turns_before: Turns,
) -> Bool {
  every id: Int {
    if @held.has(id) and not before.held.has(id) {
      any request in @latest {
        request.sender.id == id
          and turns_before.shuts_out(request.sender)
          and not turns.shuts_out(request.sender)
          and not identical(request.lease.power, zero)
      }
    }
  }
}

pub spec fn Requests.has_contender<P>(self, turns: Turns, now: Time) -> Bool {
  any request in @latest { @contends(request, turns, now) }
}

// Whether the request contends, and none that does has a higher priority.
pub spec fn Requests.is_best<P>(self, chosen: Request<P>, turns: Turns, now: Time) -> Bool {
  @contends(chosen, turns, now) and every other in @latest {
    if @contends(other, turns, now) {
      other.sender.source.priority <= chosen.sender.source.priority
    }
  }
}

// Whether the request is the holder's, or else the holder isn't among its contending equals and
// none of them arrived after it.
pub spec fn Requests.wins_ties<P>(
  self,
  chosen: Request<P>,
  holder_id: Int?,
  turns: Turns,
  now: Time,
) -> Bool {
  holder_id == chosen.sender.id or any place, request in @latest {
    request.sender == chosen.sender and every at, other in @latest {
      if @contends(other, turns, now) and other.sender.source == chosen.sender.source {
        holder_id != other.sender.id and at <= place
      }
    }
  }
}

fn Sender.prevails_over(self, later: Sender, holder_id: Int?) -> Bool {
  if @source == later.source { holder_id == @id } else { @source.priority > later.source.priority }
}

// Explains why `choose` picked this sender.
pub fn Requests.merit_of<P>(
  self,
  chosen: Sender,
  holder_id: Int?,
  turns: Turns,
  now: Time,
) -> Merit {
  for request in @latest {
    is_rival = request.is_live(now) and request.sender.source.priority >= chosen.source.priority
    if is_rival and not @is_eligible(request, turns, now) { return :allowed }
  }

  live = @latest.count(request => request.is_live(now))
  equals = @latest.count(request => request.is_live(now) and request.sender.source == chosen.source)
  if live == 1 { return :alone }
  if equals == 1 { return :priority }
  if holder_id == chosen.id { :incumbent } else { :freshest }
}
