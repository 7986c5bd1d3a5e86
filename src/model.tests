// Compares the robot with a plain model of README.md's rules, on generated sessions.
import ./motors { Height, Lease, Power, Wheels }
import ./requests { Request, Sender, Source }
import ./robot { Robot }
import ./turns { Scope, Turn }

// Two of them share a source, so that there are ties. Their programs go by their teams' names.
table Student | source: Source | rank: Int | team: Team {
  ann         | :joystick      | 1         | :red
  bo          | :autonomous    | 2         | :red
  cy          | :autonomous    | 2         | :blue
  di          | :test          | 3         | :blue
}

type Team = red | blue

table Booking | ms: Int {
  shortest    | 1000
  longer      | 1510
}

// Generated numbers are mostly small, and requests that short would seldom overlap.
table Lifetime | ms: Int {
  expired      | 0
  one_tick     | 61
  short        | 200
  medium       | 500
  longest      | 1000
  too_long     | 1001
}

table Age | ms: Int {
  future  | -1
  fresh   | 0
  oldest  | 1000
  too_old | 1001
}

type Gap = Int where 0 <= it <= 1100

type Step =
  | wheels(Student, Power, Power, Lifetime)
  | arm(Student, Power, Lifetime)
  | center(Student, is_arm: Bool, Lifetime)
  | leave(Student)
  | driver_releases(is_arm: Bool)
  | book(Team, Scope, Booking)
  | cancel(Team)
  | pause(Gap)  // time passes with no tick
  | stop
  | reset(Age)
  | equals_ask(is_bo_later: Bool)
  | ticks(Height)
  | helper_is_behind
  | odd_tick(Gap, Height?)

data Wish { powers: List<Int>, until: Int, serial: Int }

// The wheels or the arm.
data Part {
  wishes: Map<Student, Wish> = Map(),
  held: Set<Student> = Set(),
  holder: Student? = none,
  has_holder_left: Bool = false,
  is_paused: Bool = false,  // the last tick waited for the helper
  is_easing: Bool = false,
  deadline: Int = 0,  // of the request that was let go
  powers: List<Int>,
  until: Int = 0,
}

fn Part.cut(edit self) {
  @holder = none
  @is_easing = false
  @powers = @powers.map(_ => 0)
}

fn Part.await_helper(edit self) {
  kept = if @has_holder_left { none } else { @holder }
  @cut()
  @holder = kept
  @is_paused = true
}

fn Part.ask(edit self, who: Student, wish: Wish) {
  @wishes[who] = wish
  if wish.powers.all(power => power == 0) { @held.swap_remove(who) }
}

fn Part.release(edit self, who: Student, now: Int, shut_out: [Student]) {
  if @holder == who and @is_paused { @holder = none }
  if @holder == who and not @has_holder_left {
    @has_holder_left = true
    @deadline = @wishes[who].until
    @is_easing = not shut_out.has(who) and not @held.has(who) and now < @deadline
  }

  _ = @wishes.swap_remove(who)
  @held.swap_remove(who)
}

fn Part.let_back_in(edit self, who: Student) {
  if @wishes.get(who) is some(wish) and wish.powers.any(power => power != 0) { @held.add(who) }
}

fn Part.tick(edit self, now: Int, percent: Int, shut_out: [Student]) {
  @is_paused = false
  if now >= @until { @powers = @powers.map(_ => 0) }
  live = @wishes.keys().filter(who => @wishes[who].until - now > 40)
  allowed = live.filter(who => not shut_out.has(who) and not @held.has(who))
  ranked = allowed.sorted_by(who => (who.rank, @holder != who, -@wishes[who].serial))
  winner = ranked.first()
    else return if @is_easing and now < @deadline { @ease(now) } else { @cut() }

  @holder = winner
  @has_holder_left = false
  @is_easing = false
  @until = min(@wishes[winner].until, now + 100)
  for motor, asked in @wishes[winner].powers {
    for _ in 0..5 {
      @powers[motor] += (asked * percent / 100 - @powers[motor]).sign()
    }
  }
}

fn Part.ease(edit self, now: Int) {
  @holder = none
  @until = min(@deadline, now + 100)
  @powers = @powers.map(power => power.sign() * max(power.abs() - 5, 0))
  @is_easing = @powers.any(power => power != 0)
}

fn Part.is_neutral(self) -> Bool { @wishes.values().all(wish => wish.powers.all(p => p == 0)) }

data Session {
  real: Robot = Robot.new(0),
  now: Int = 0,
  serial: Int = 0,  // counts the steps
  ticked_at: Int = 0,
  stopped_at: Int? = 0,
  line: List<Turn> = [],
  used: Int = 0,  // the current turn's running time since the last tick or stop
  shut_out: List<Student> = [],
  wheels: Part = Part { powers: [0, 0] },
  arm: Part = Part { powers: [0] },
}

fn sender(who: Student) -> Sender {
  Sender { id: Int(who), source: who.source, name: who.team.name, process: 1 }
}

fn Session.pause(edit self, gap: Int) {
  @now += gap
  if @stopped_at is none and not @line.is_empty() { @used += gap }
}

fn Session.charge_turn(edit self) {
  if @now - @ticked_at <= 1000 and not @line.is_empty() {
    @line[0].ms_left -= min(@used, @line[0].ms_left)
  }

  @used = 0
}

fn Session.see_who_is_in(edit self) {
  were_out = replace(edit @shut_out, [])
  for who in Student.all {
    if @line is [turn, ..]
        and not (turn.name == who.team.name and ["any", who.source.name].has(turn.source.name)) {
      @shut_out.push(who)
    } else if were_out.has(who) {
      @wheels.let_back_in(who)
      @arm.let_back_in(who)
    }
  }
}

fn Session.tick(edit self, gap: Int, height: Height?) {
  @pause(gap)
  @real.tick(@now, height)
  @charge_turn()
  if @line is [turn, ..] and turn.ms_left == 0 { @line.remove(0) }
  @see_who_is_in()
  if @now - @ticked_at > 1000 { @stopped_at = @now }
  @ticked_at = @now
  if @stopped_at is none and height is some(known) {
    @wheels.tick(@now, if known > 25 { 30 } else { 100 }, @shut_out)
    @arm.tick(@now, 100, @shut_out)
  } else if @stopped_at is none {
    @wheels.await_helper()
    @arm.await_helper()
  } else {
    @wheels.cut()
    @arm.cut()
  }

  wheels = @real.frame().wheels.power_at(@now)
  expect @wheels.powers == [wheels.left, wheels.right]
    and @arm.powers == [@real.frame().arm.power_at(@now)]
  expect (@real.wheels.control is :easing(_)) == @wheels.is_easing
  expect (@real.arm.control is :easing(_)) == @arm.is_easing
  if @wheels.powers != [0, 0] { expect @real.frame().wheels.until == @wheels.until }
  if @arm.powers != [0] { expect @real.frame().arm.until == @arm.until }
}

fn Session.take_step(edit self, step: Step) {
  @serial += 1
  match step {
    :wheels(who, left, right, lifetime) => {
      lease = Lease { power: Wheels { left, right }, until: @now + lifetime.ms }
      @real.ask_wheels(Request { sender: sender(who), lease }, @now) catch _ {}
      wish = Wish { powers: [left, right], until: lease.until, serial: @serial }
      if lifetime.ms <= 1000 { @wheels.ask(who, wish) }
    }
    :arm(who, power, lifetime) => {
      lease = Lease { power, until: @now + lifetime.ms }
      @real.ask_arm(Request { sender: sender(who), lease }, @now) catch _ {}
      if lifetime.ms <= 1000 {
        @arm.ask(who, Wish { powers: [power], until: lease.until, serial: @serial })
      }
    }
    :center(who, true, lifetime) => @take_step(:arm(who, 0, lifetime))
    :center(who, false, lifetime) => @take_step(:wheels(who, 0, 0, lifetime))
    :equals_ask(is_bo_later) => {
      order: [Student; 2] = if is_bo_later { [:cy, :bo] } else { [:bo, :cy] }
      for who in order {
        power = if who is :bo { 60 } else { -60 }
        @take_step(:wheels(who, power, power, :longest))
        @take_step(:arm(who, power, :longest))
      }
    }
    :leave(who) => {
      @real.release(:wheels, Int(who), @now)
      @real.release(:arm, Int(who), @now)
      @wheels.release(who, @now, @shut_out)
      @arm.release(who, @now, @shut_out)
    }
    :driver_releases(true) => if @arm.holder is some(who) {
      @real.release(:arm, Int(who), @now)
      @arm.release(who, @now, @shut_out)
    }
    :driver_releases(false) => if @wheels.holder is some(who) {
      @real.release(:wheels, Int(who), @now)
      @wheels.release(who, @now, @shut_out)
    }
    :book(team, source, booking) => {
      turn = Turn { name: team.name, source, ms_left: booking.ms }
      @real.book(turn, @now) catch _ {}
      if @line.size < 16 { @line.push(turn) }
    }
    :cancel(team) => {
      @real.cancel(team.name, @now) catch _ {}
      if @line is [turn, ..] and turn.name == team.name { @used = 0 }
      @line = @line.filter(turn => turn.name != team.name)
    }
    :pause(gap) => @pause(gap)
    :stop => {
      @real.stop(:asked(1), @now)
      @charge_turn()
      @stopped_at = @now
      @wheels.cut()
      @arm.cut()
    }
    :reset(age) => {
      for _ in 0..age.ms / 500 { @tick(500, 0) }  // The robot ticks on while it's held up.
      sent_at = @now - age.ms
      @real.reset(sent_at, @now) catch _ {}
      is_timely = 0 <= age.ms <= 1000 and @stopped_at is some(time) and time < sent_at
      if is_timely and @wheels.is_neutral() and @arm.is_neutral() { @stopped_at = none }
    }
    :ticks(height) => for _ in 0..4 { @tick(20, height) }
    :helper_is_behind => for _ in 0..2 { @tick(20, none) }
    :odd_tick(gap, height) => @tick(gap, height)
  }

  @see_who_is_in()
  expect @real.latch?.at == @stopped_at and @real.turns.line == @line
  for who in Student.all {
    expect @real.wheels.requests.held.has(Int(who)) == @wheels.held.has(who)
    expect @real.arm.requests.held.has(Int(who)) == @arm.held.has(who)
  }
}

// Random inputs are seldom all neutral, so each stretch begins with a reset that will work.
test "the robot agrees with a plain model" (stretches: [[Step; 24]; 6]) {
  takes_turns = each(false, true)  // With turns, equals are seldom let in together.
  var session = Session {}
  opening = Student.all.map(who => Step.leave(who)) + [:ticks(0), :reset(:fresh)]
  for stretch in stretches {
    for step in opening + copy stretch[..] {
      if step is :book(_, _, _) and not takes_turns { continue }
      session.take_step(step)
    }
  }
}
