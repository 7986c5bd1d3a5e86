import ./motors { Lease }
import ./turns { Scope }

const ann = Sender { id: 1, source: :joystick, name: "ann", process: 11 }
const bo = Sender { id: 2, source: :autonomous, name: "bo", process: 12 }

// Returns a robot that has just been reset, at time 1.
fn running() -> Robot {
  var robot = Robot.new(0)
  robot.reset(1, 1)
  robot
}

fn Robot.drive(edit self, sender: Sender, power: Power, until: Time) {
  lease = Lease { power: Wheels { left: power, right: power }, until }
  @ask_wheels(Request { sender, lease }, @ticked_at)
}

fn Robot.lift(edit self, sender: Sender, power: Power, until: Time) {
  @ask_arm(Request { sender, lease: Lease { power, until } }, @ticked_at)
}

// Returns the left wheel's power after each of this many ticks.
fn Robot.run(edit self, ticks: Size, height: Height? = 0) -> List<Int> {
  var powers = List<Int>()
  for _ in 0..ticks {
    @tick(@ticked_at + tick_ms, height)
    powers.push(@frame().wheels.power_at(@ticked_at).left)
  }

  powers
}

test "a new robot ignores requests" {
  var robot = Robot.new(0)
  robot.drive(ann, 100, until: 500)
  expect robot.run(3) == [0, 0, 0] and robot.wheels.control == :stopped
}

test "power ramps up, and is cut when the only request runs out" {
  var robot = running()
  robot.drive(ann, 12, until: 130)
  expect robot.run(4) == [5, 10, 12, 12] and robot.frame().wheels.until == 130
  expect robot.run(1) == [0] and robot.wheels.control == :idle
}

test "a handover ramps from one program's power to the other's" {
  var robot = running()
  robot.drive(ann, 10, until: 110)
  robot.drive(bo, -10, until: 900)
  expect robot.run(8) == [5, 10, 10, 5, 0, -5, -10, -10]
  expect robot.wheels.control == :driven(bo, :alone)
}

test "the wheels and the arm can have different drivers" {
  var robot = running()
  robot.drive(ann, 10, until: 900)
  robot.lift(bo, 3, until: 900)
  expect robot.run(1) == [5] and robot.frame().arm == Lease { power: 3, until: 120 }
  expect robot.wheels.control == :driven(ann, :alone) and robot.arm.control == :driven(bo, :alone)
}

test "the wheels ramp down when the arm goes up, and wait while its height is unknown" {
  var robot = running()
  robot.drive(ann, 20, until: 900)
  expect robot.run(4) == [5, 10, 15, 20]
  expect robot.run(4, height: 80) == [15, 10, 6, 6]
  expect robot.run(1, height: none) == [0] and robot.run(1) == [5]
}

test "a stop holds until a reset finds every input at neutral, even one that has expired" {
  var robot = running()
  robot.drive(ann, 50, until: 900)
  robot.lift(bo, 1, until: 30)
  _ = robot.run(2)
  robot.stop(:asked(7), 40)
  expect robot.frame() == Frame {} and robot.run(2) == [0, 0]

  expect robot.reset(80, 80) fails Refusal.not_neutral(ann)
  robot.drive(ann, 0, until: 900)
  expect robot.reset(80, 80) fails Refusal.not_neutral(bo)
  robot.release(:arm, bo.id, 80)
  robot.reset(80, 80)
  robot.drive(ann, 50, until: 900)
  expect robot.run(2) == [5, 10]
}

test "a reset has to be sent after the latest stop" {
  var robot = Robot.new(0)
  robot.stop(:asked(7), 50)
  expect robot.reset(49, 60) fails Refusal.reset_before_stop
  expect robot.reset(50, 60) fails Refusal.reset_before_stop
  expect robot.reset(61, 60) fails Refusal.reset_from_future
  robot.reset(51, 60)
}

test "a reset is good for exactly a second" {
  var robot = Robot.new(0)
  robot.stop(:asked(7), 10_000)
  stopped = copy robot
  expect robot.reset(12_000, 13_001) fails Refusal.reset_too_old
  expect robot == stopped

  (sent_at, now) = each((13_001, 13_001), (12_000, 13_000))
  robot.reset(sent_at, now)
  expect robot.latch is none
}

test "a request can't last for more than a second" {
  var robot = running()
  robot.drive(ann, 50, until: 1000)
  expect robot.drive(ann, 50, until: 1001) fails Refusal.deadline_too_far
  expect robot.lift(ann, 50, until: Int.max_value()) fails Refusal.deadline_too_far
}

test "after a short stall power starts from nothing, and a long one latches a stop" {
  var robot = running()
  robot.drive(ann, 50, until: 900)
  _ = robot.run(5)
  robot.tick(200, 0)
  expect robot.frame().wheels.power.left == 5

  robot.tick(1201, 0)
  expect robot.latch == Stop { cause: :stalled, at: 1201 }
}

test "a request that has already expired replaces its sender's last one, but a refused one doesn't" {
  var robot = running()
  robot.drive(ann, 50, until: 900)
  robot.lift(ann, 50, until: 900)
  expect robot.drive(ann, 0, until: 5000) fails Refusal.deadline_too_far
  robot.lift(ann, 50, until: Int.min_value())
  expect robot.run(1) == [5] and robot.arm.control == :idle
}

fn turn_of(name: Str, ms_left: Int) -> Turn { Turn { name, source: :any, ms_left } }
fn Robot.times_left(self) -> List<Int> { @turns.line.map(turn => turn.ms_left) }

test "a turn runs from its booking to the first tick with no time left, and the next is whole" {
  var robot = running()
  robot.book(turn_of("ann", 1000), 7)
  robot.book(turn_of("bo", 2000), 15)
  robot.tick(500, 0)
  robot.tick(1006, none)
  expect robot.times_left() == [1, 2000]
  robot.tick(each(1007, 2006), 0)
  expect robot.times_left() == [2000]
  _ = robot.run(1)
  expect robot.times_left() == [1980]
}

test "a cancel starts the next turn's time, and leaves another name's current turn alone" {
  (name, left) = each(("ann", 2000 - 5), ("bo", 1000 - 19))
  var robot = running()
  robot.book(turn_of("ann", 1000), 1)
  robot.book(turn_of("bo", 2000), 1)
  robot.cancel(name, 15)
  robot.tick(20, 0)
  expect robot.times_left() == [left]
}

test "a turn's time stands still from a stop to its reset" {
  var robot = running()
  robot.book(turn_of("ann", 1000), 1)
  robot.stop(:asked(7), 11)
  _ = robot.run(100)
  robot.reset(2015, 2015)
  robot.reset(2019, 2019)
  robot.tick(2020, 0)
  expect robot.times_left() == [1000 - 10 - 5]
}

test "a freeze costs a turn its time only if it's too short to stop the robot" {
  (gap, left) = each((1000, 4000), (1001, 5000))
  var robot = running()
  robot.tick(20, 0)
  robot.book(turn_of("ann", 5000), 20)
  if each(false, true) { robot.stop(:asked(7), 20 + gap) }
  robot.tick(20 + gap, 0)
  expect robot.times_left() == [left]
}

test "a turn lets in exactly its name and its source" {
  (name, source, is_let_in) = each<(Str, Scope, Bool)>(
    ("ann", :any, true),
    ("ann", :joystick, true),
    ("ann", :autonomous, false),
    ("ann", :test, false),
    ("Ann", :any, false),
    ("an", :any, false),
    ("anna", :joystick, false),
  )

  var robot = running()
  robot.drive(ann, 50, until: 900)
  expect robot.run(2) == [5, 10]
  robot.book(Turn { name, source, ms_left: 1000 }, 40)
  expect robot.run(1) == if is_let_in { [15] } else { [0] }
}

test "a turn hands over as if the driver had let go" {
  var robot = running()
  robot.drive(ann, 10, until: 900)
  robot.drive(bo, -10, until: 900)
  expect robot.run(2) == [5, 10]
  robot.book(turn_of("bo", 1000), 40)
  expect robot.run(4) == [5, 0, -5, -10] and robot.wheels.control == :driven(bo, :allowed)
}

test "a turn that no tick saw still holds, even for an expired request, until an expired zero" {
  var robot = running()
  robot.drive(ann, 50, until: 0)
  robot.lift(ann, 50, until: 900)
  robot.book(turn_of("bo", 1000), 2)
  robot.cancel("bo", 3)
  robot.drive(ann, 50, until: 900)
  expect robot.run(1) == [0] and robot.wheels.control == :held(ann)

  robot.drive(ann, 0, until: 0)
  robot.drive(ann, 50, until: 900)
  expect robot.run(1) == [5] and robot.arm.control == :held(ann)
}

test "being at neutral during a turn doesn't spare a program its hold" {
  var robot = running()
  robot.book(turn_of("bo", 1000), 1)
  robot.drive(ann, 0, until: 900)
  robot.tick(900, 0)
  robot.drive(ann, 50, until: 1900)
  expect robot.run(10) == List.filled(10, 0) and robot.wheels.control == :held(ann)
}

test "a hold lasts through a stop and another turn, and is told once" {
  var robot = running()
  robot.drive(ann, 50, until: 900)
  robot.stop(:asked(7), 2)
  for _ in 0..2 {
    robot.book(turn_of("bo", 1000), 3)
    robot.cancel("bo", 3)
  }

  expect robot.take_events().filter(event => event is :held(_, _)) == [:held(ann, :wheels)]
  expect robot.wheels.requests.held.has(ann.id)
  expect robot.reset(4, 4) fails Refusal.not_neutral(ann)
}

// Returns a robot whose wheels ann has brought to 20, at time 80.
fn under_way() -> Robot {
  var robot = running()
  robot.drive(ann, 20, until: 130)
  expect robot.run(4) == [5, 10, 15, 20]
  robot
}

test "a part eases when its driver lets go, until its request's deadline" {
  (until, powers) =
    each<(Time, List<Int>)>((101, [15]), (120, [15]), (121, [15, 10]), (900, [15, 10, 5]))
  var robot = under_way()
  robot.drive(ann, 20, until)
  robot.release(:wheels, ann.id, 80)
  expect robot.run(powers.size) == powers and robot.wheels.control == :easing(until)
  expect robot.frame().wheels.until == min(until, robot.ticked_at + 100)
  expect robot.run(1) == [0] and robot.wheels.control == :idle
}

test "a driver that lets go again doesn't move the end of its easing" {
  var robot = under_way()
  robot.release(:wheels, ann.id, 80)
  var powers = robot.run(each(0, 1))
  robot.drive(ann, 20, until: each(0, 900))
  robot.release(:wheels, ann.id, robot.ticked_at)
  powers += robot.run(3 - powers.size)
  expect powers == [15, 10, 0]
}

test "a driver that runs out of time is cut, whatever else is released" {
  var robot = under_way()
  robot.drive(bo, 20, until: 900)
  robot.release(:wheels, bo.id, 80)
  robot.release(:arm, ann.id, 80)
  expect robot.run(1) == [0]
}

test "a driver that lets go and takes the part back is cut when it runs out of time" {
  var robot = under_way()
  robot.release(:wheels, ann.id, 80)
  robot.drive(ann, 20, until: 150)
  expect robot.run(2) == [20, 0]
}

test "easing doesn't resume once its frame has run out, or the helper has been behind" {
  (gap, height) = each<(Int, Height?)>((100, 0), (20, none))
  var robot = under_way()
  robot.drive(ann, 20, until: 900)
  robot.release(:wheels, ann.id, 80)
  _ = robot.run(each(0, 1))
  robot.tick(robot.ticked_at + gap, height)
  expect robot.frame() == Frame {} and robot.wheels.control is not :easing(_)
  expect robot.run(1) == [0] and robot.wheels.control == :idle
}

test "a driver eases only if it's neither shut out nor held when it first lets go" {
  (moment, power) = each(("before", 15), ("during", 0), ("after", 0))
  var robot = under_way()
  if moment == "before" { robot.release(:wheels, ann.id, 80) }
  robot.book(turn_of("bo", 1000), 81)
  if moment == "during" { robot.release(:wheels, ann.id, 81) }
  robot.cancel("bo", 82)
  if moment == "after" { robot.release(:wheels, ann.id, 82) }

  // A program that releases and then disconnects lets go twice.
  if each(false, true) { robot.release(:wheels, ann.id, 83) }
  expect robot.run(1) == [power]
}

test "a driver whose latest request has expired by the tick after it lets go is cut" {
  (until, power) = each((0, 0), (90, 0), (91, 0), (100, 0), (101, 15))
  var robot = under_way()
  robot.drive(ann, 20, until)
  robot.release(:wheels, ann.id, 90)
  expect robot.run(1) == [power]
}

test "while the helper is behind, a driver loses its place only by letting go or at a stop" {
  (meanwhile, power) = each(("nothing", 5), ("lapse", 5), ("release", -5), ("stop", -5))
  rival = Sender { ..ann, id: 3 }
  var robot = under_way()
  _ = robot.run(each(0, 1), height: none)
  robot.drive(ann, 0, until: if meanwhile == "lapse" { 0 } else { 900 })
  if meanwhile == "release" { robot.release(:wheels, ann.id, robot.ticked_at) }
  if meanwhile == "stop" {
    robot.stop(:asked(7), robot.ticked_at)
    robot.reset(robot.ticked_at + 1, robot.ticked_at + 1)
  }

  expect robot.run(2, height: none) == [0, 0]
  robot.drive(ann, 20, until: 900)
  robot.drive(rival, -20, until: 900)
  expect robot.run(1) == [power]
}
