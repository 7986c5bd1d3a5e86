// Plays generated sessions against the whole daemon, and looks for harm in what the motors are
// told. Nothing here works out what the power should be. model.tests does that.
import server/scenarios { HostProcess, wait }
import ./bench { Bench, Heard, Recorder }
import ./club { Club, Push, Student }
import ./programs { ask_once }
import ./scenes { with_stopped_robot }
import ./uptime

with scenarios, Bench = Recorder.new()

type Part = wheels | arm

table Span | ms: Int {
  instant  | 1
  brief    | 30
  short    | 130
  long     | 900
}

type Step =
  | ask(Student, Part, Push, lasts: Span)
  | ask_and_release(Student, Part, lasts: Span)
  | reconnect(Student)
  | stop
  | reset
  | wait(Span)
  | ask_while_frozen(Student, Part, lasts: Span, frozen_for: Span)
  | move_arm(is_raised: Bool)
  | lag(is_behind: Bool)

data Wish { power: Int, until: Int }

type Session {
  server: HostProcess,
  club: Club,
  wishes: Map<(Student, Part), Wish> = Map(),
  let_go: Set<(Part, Int)> = Set(),  // the deadlines that were left, while their parts keep slowing
  is_stopped: Bool = true,
  raised_at: Int? = none,
  seen: Int = 0,  // how many frames have been checked
}

fn Session.ask(edit self, who: Student, part: Part, power: Int, lasts: Span) {
  until = uptime.now() + lasts.ms
  powers = if part is :wheels { "{power} {-power}" } else { "{power}" }
  @club.say(who, "{part.name} {powers} {until}")
  @wishes[(who, part)] = Wish { power, until }
}

fn Session.take_step(edit self, step: Step) {
  var before = copy @wishes
  var just_let_go = Set<(Part, Int)>()
  was_stopped = @is_stopped
  match step {
    :ask(who, part, push, lasts) => @ask(who, part, push.power, lasts)
    :ask_and_release(who, part, lasts) => {
      @ask(who, part, 100, lasts)
      @club.say(who, "release {part.name}")
      just_let_go.add((part, @wishes[(who, part)].until))
      _ = @wishes.swap_remove((who, part))
    }
    :reconnect(who) => {
      for (owner, part), wish in @wishes {
        if owner == who { just_let_go.add((part, wish.until)) }
      }

      @club.reconnect(who)
      expect @club.reply(who) == "ok"
      @wishes.retain(((owner, _), _) => owner != who)
    }
    :stop => {
      expect ask_once("stop") == "ok"
      @is_stopped = true
    }
    :reset => {
      may_run = not @is_stopped or @wishes.all((_, wish) => wish.power == 0)
      expect (programs.reset() == "ok") == may_run
      @is_stopped = not may_run
    }
    :wait(span) => wait(Duration.from_ms(span.ms))
    :ask_while_frozen(who, part, lasts, frozen_for) => {
      @server.signal(:stop)
      @ask(who, part, 100, lasts)
      wait(Duration.from_ms(frozen_for.ms))
      @server.signal(:cont)
    }
    :move_arm(is_raised) => {
      Bench.set_height(if is_raised { 26 } else { 25 })
      @raised_at = if is_raised { @raised_at else uptime.now() } else { none }
    }
    :lag(is_behind) => Bench.set_lag(if is_behind { 4 } else { 0 })
  }

  wait(10ms)  // The step has taken effect by then.

  frames = Bench.since(0)
  for at in max(@seen, 1)..frames.size {
    frame = frames[at]
    if was_stopped and @is_stopped { expect frame.powers() == (0, 0, 0) }
    @let_go.add_all(just_let_go)
    @let_go.retain(((part, _)) => is_slowing(part, frames[at - 1], frame))
    if frame.left != 0 or frame.right != 0 { expect @may_last(:wheels, frame.wheels_until, before) }
    if frame.arm != 0 { expect @may_last(:arm, frame.arm_until, before) }
    expect_no_lurch(frames[..at], frame)

    // The helper reports the height within a tick, and may be up to four frames behind.
    if @raised_at is some(time) and frames[..at].count(earlier => earlier.at > time) >= 4 {
      expect frame.left.abs() <= max(30, frames[at - 1].left.abs() - 5)
    }
  }

  @let_go.add_all(just_let_go)  // The next tick may be yet to come.
  @seen = frames.size
}

// Whether the part had power, and each of its motors has none, or less in the same direction.
fn is_slowing(part: Part, last: Heard, frame: Heard) -> Bool {
  (powers, had_until, until) = match part {
    :wheels =>
      ([(last.left, frame.left), (last.right, frame.right)], last.wheels_until, frame.wheels_until)
    :arm => ([(last.arm, frame.arm), (0, 0)], last.arm_until, frame.arm_until)
  }

  frame.at < had_until
    and until <= frame.at + 100
    and powers.any(((was, _)) => was != 0)
    and powers.all(((was, power)) => power == 0 or 0 < power < was or was < power < 0)
}

// Whether a request for the part lasts until then: one from before or after the step, or one that
// was let go.
fn Session.may_last(self, part: Part, until: Int, before: Map<(Student, Part), Wish>) -> Bool {
  is_wanted(part, until, before)
    or is_wanted(part, until, @wishes)
    or @let_go.any(((left, deadline)) => left == part and deadline >= until)
}

// Whether someone's latest request for the part lasts until then.
fn is_wanted(part: Part, until: Int, wishes: Map<(Student, Part), Wish>) -> Bool {
  wishes.any(((_, asked), wish) => asked == part and wish.until >= until)
}

// Power is cut, or else moves at most five points from what the motor has, at most once in 20 ms.
fn expect_no_lurch(earlier: [Heard], frame: Heard) {
  last = earlier[earlier.size - 1]
  for (was, until, power) in [
    (last.left, last.wheels_until, frame.left),
    (last.right, last.wheels_until, frame.right),
    (last.arm, last.arm_until, frame.arm),
  ] {
    expect power == 0 or (power - if frame.at < until { was } else { 0 }).abs() <= 5
  }

  if frame.powers() != (0, 0, 0) and last.powers() != (0, 0, 0) { expect frame.at - last.at >= 20 }
}

// Random inputs are seldom all neutral, so each stretch begins with the robot at speed.
test "no session moves a stopped robot, outlasts its requests or lurches" (
  stretches: [[Step; 12]; 3],
) {
  opening = Student.all.map(who => Step.reconnect(who)) + [
    :wait(:short),  // The robot may be easing from full speed the other way.
    :wait(:short),
    :lag(false),
    :reset,
    :ask(:cy, :wheels, :ahead, :long),
    :ask(:cy, :arm, :back, :long),
    :wait(:short),
    :wait(:short),
  ]

  with_stopped_robot(server => {
    var session = Session { server, club: Club.new([:joystick, :autonomous, :autonomous]) }
    for who in Student.all { expect session.club.reply(who) == "ok" }
    for stretch in stretches {
      for step in opening { session.take_step(step) }
      expect Bench.latest().left >= 30 and Bench.latest().arm <= -30
      for step in stretch { session.take_step(step) }
    }
  })
}
