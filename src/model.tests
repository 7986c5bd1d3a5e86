// Compares the robot with a plain model of README.md's rules, on generated sessions.
import ./motors { Height, Lease, Power, Wheels }
import ./requests { Request, Sender, Source }
import ./robot { Robot }

// Two of them share a source, so that there are ties.
table Student | source: Source | rank: Int {
  ann         | :joystick      | 1
  bo          | :autonomous    | 2
  cy          | :autonomous    | 2
  di          | :test          | 3
}

// Generated numbers are mostly small, and requests that short would seldom overlap.
table Lifetime | ms: Int {
  expired      | 0
  one_tick     | 61
  short        | 200
  medium       | 500
  longest      | 1000
  too_long     | 1001
}

table Age | ms: Int {
  future  | -1
  fresh   | 0
  oldest  | 1000
  too_old | 1001
}

type Gap = Int where 0 <= it <= 1100

type Step =
  | wheels(Student, Power, Power, Lifetime)
  | arm(Student, Power, Lifetime)
  | leave(Student)
  | stop
  | reset(Age)
  | ticks(Height)
  | odd_tick(Gap, Height?)

data Wish { powers: List<Int>, until: Int, serial: Int }

// The wheels or the arm.
data Part {
  wishes: Map<Student, Wish> = Map(),
  holder: Student? = none,
  powers: List<Int>,
  until: Int = 0,
}

fn Part.cut(edit self) {
  @holder = none
  @powers = @powers.map(_ => 0)
}

fn Part.tick(edit self, now: Int, percent: Int) {
  if now >= @until { @powers = @powers.map(_ => 0) }
  live = @wishes.keys().filter(who => @wishes[who].until - now > 40)
  ranked = live.sorted_by(who => (who.rank, @holder != who, -@wishes[who].serial))
  winner = ranked.first() else return @cut()

  @holder = winner
  @until = min(@wishes[winner].until, now + 100)
  for motor, asked in @wishes[winner].powers {
    for _ in 0..5 {
      @powers[motor] += (asked * percent / 100 - @powers[motor]).sign()
    }
  }
}

fn Part.is_neutral(self) -> Bool { @wishes.values().all(wish => wish.powers.all(p => p == 0)) }

data Session {
  real: Robot = Robot.new(0),
  now: Int = 0,
  stopped_at: Int? = 0,
  wheels: Part = Part { powers: [0, 0] },
  arm: Part = Part { powers: [0] },
}

fn sender(who: Student) -> Sender {
  Sender { id: Int(who), source: who.source, name: who.name, process: 1 }
}

fn Session.tick(edit self, gap: Int, height: Height?) {
  @now += gap
  @real.tick(@now, height)
  if gap > 1000 { @stopped_at = @now }
  if @stopped_at is none and height is some(known) {
    @wheels.tick(@now, if known > 25 { 30 } else { 100 })
    @arm.tick(@now, 100)
  } else {
    @wheels.cut()
    @arm.cut()
  }

  wheels = @real.frame.wheels_at(@now)
  expect @wheels.powers == [wheels.left, wheels.right] and @arm.powers == [@real.frame.arm_at(@now)]
}

fn Session.take_step(edit self, step: Step, serial: Int) {
  match step {
    :wheels(who, left, right, lifetime) => {
      lease = Lease { power: Wheels { left, right }, until: @now + lifetime.ms }
      @real.ask_wheels(Request { sender: sender(who), lease }, @now) catch _ {}
      wish = Wish { powers: [left, right], until: lease.until, serial }
      if lifetime.ms <= 1000 { @wheels.wishes[who] = wish }
    }
    :arm(who, power, lifetime) => {
      lease = Lease { power, until: @now + lifetime.ms }
      @real.ask_arm(Request { sender: sender(who), lease }, @now) catch _ {}
      if lifetime.ms <= 1000 {
        @arm.wishes[who] = Wish { powers: [power], until: lease.until, serial }
      }
    }
    :leave(who) => {
      @real.release_wheels(Int(who))
      @real.release_arm(Int(who))
      _ = @wheels.wishes.swap_remove(who)
      _ = @arm.wishes.swap_remove(who)
    }
    :stop => {
      @real.stop(:asked(1), @now)
      @stopped_at = @now
      @wheels.cut()
      @arm.cut()
    }
    :reset(age) => {
      for _ in 0..age.ms / 500 { @tick(500, 0) }  // The robot ticks on while it's held up.
      sent_at = @now - age.ms
      @real.reset(sent_at, @now) catch _ {}
      is_timely = 0 <= age.ms <= 1000 and @stopped_at is some(time) and time < sent_at
      if is_timely and @wheels.is_neutral() and @arm.is_neutral() { @stopped_at = none }
    }
    :ticks(height) => for _ in 0..4 { @tick(20, height) }
    :odd_tick(gap, height) => @tick(gap, height)
  }

  expect @real.latch?.at == @stopped_at
}

// Random inputs are seldom all neutral, so each stretch begins with a reset that will work.
test "the robot agrees with a plain model" (stretches: [[Step; 16]; 6]) {
  var session = Session {}, serial = 0
  opening = Student.all.map(who => Step.leave(who)) + [:ticks(0), :reset(:fresh)]
  for stretch in stretches {
    for step in opening + copy stretch[..] {
      serial += 1
      session.take_step(step, serial)
    }
  }
}
