// Has drivers let go, with the real main on a simulated machine.
import io
import net
import server/scenarios { CommandResult, run_command, start_command, wait }
import ./bench { Bench, Recorder }
import ./programs { Program, join, reset }
import ./scenes {
  changes, next_frames, powers_during, powers_since, story, under_way, with_running_robot,
}
import ./status { Status }
import ./uptime

with scenarios, Bench = Recorder.new()

const easing = "nobody, as it's easing to a halt"
const idle = "nobody, as there's no live request"

fn straight(powers: [Int]) -> List<(Int, Int, Int)> { powers.map(power => (power, power, 0)) }

// A new connection would wait for a tick.
fn Program.look(edit self) -> Status { Status.from_json(@ask("status").trim_prefix("ok ")) }

test "each wheel eases to a halt after a release, and the status and the log say so" {
  with_running_robot(server => {
    var bo = under_way("joystick bo", (40, -20, 0))
    bo.say("release wheels")
    for (left, right) in [(35, -15), (30, -10), (25, -5), (20, 0), (15, 0), (10, 0), (5, 0)] {
      expect next_frames(1) == [(left, right, 0)]
      seen = bo.look()
      expect seen.left == left and seen.right == right and seen.wheels_driver == easing
    }

    expect next_frames(1) == straight([0]) and bo.look().wheels_driver == idle
    expect story(server)[1..]
      == ["wheels: {easing}; joystick bo (process 2) let go", "wheels: {idle}"]
  })
}

test "the wheels and the arm ease separately after a disconnect" {
  with_running_robot(server => {
    ann = under_way("autonomous ann", (30, 30, -12))
    Net.close(ann.connection)
    expect next_frames(6) == [(25, 25, -7), (20, 20, -2)] + straight([15, 10, 5, 0])
    expect story(server)[2..] == [
      "wheels: {easing}; autonomous ann (process 2) let go",
      "arm: {easing}; autonomous ann (process 2) let go",
      "arm: {idle}",
      "wheels: {idle}",
    ]
  })
}

test "wheels that a raised arm has slowed ease from the power that they have" {
  with_running_robot(_ => {
    Bench.set_height(26)
    bo = join("joystick bo")
    bo.request("wheels 99 -41")
    wait(300ms)
    expect next_frames(1) == [(29, -12, 0)]
    bo.say("release wheels")
    expect next_frames(6) == [(24, -7, 0), (19, -2, 0), (14, 0, 0), (9, 0, 0), (4, 0, 0), (0, 0, 0)]
  })
}

test "the arm eases while its driver keeps the wheels" {
  with_running_robot(_ => {
    var ann = under_way("autonomous ann", (30, 30, -12))
    ann.say("release arm")
    expect next_frames(3) == [(30, 30, -7), (30, 30, -2), (30, 30, 0)]
    expect ann.look().arm_driver == idle
  })
}

test "any program takes over a part that's easing, from the power that it has" {
  with_running_robot(_ => {
    ann = join("test ann")
    bo = under_way("joystick bo", (80, 80, 0))
    bo.say("release wheels")
    expect next_frames(6) == straight([75, 70, 65, 60, 55, 50])
    ann.request("wheels 70 70")
    expect next_frames(5) == straight([55, 60, 65, 70, 70])
    expect ann.is_connected() and bo.is_connected()
  })
}

test "a stop ends the easing at once, and a reset works and doesn't bring it back" {
  with_running_robot(_ => {
    var bo = under_way("joystick bo", (100, 100, 0))
    bo.say("release wheels")
    expect next_frames(2) == straight([95, 90])
    ticked_at = Bench.latest().at
    bo.say("stop")
    expect next_frames(1) == straight([0]) and Bench.latest().at <= ticked_at + 5

    wait(50ms)
    expect reset() == "ok" and bo.reply() == "ok"
    wait(500ms)
    expect Bench.since(ticked_at + 1).all(frame => frame.powers() == (0, 0, 0))
  })
}

type Upset = slow_helper | short_freeze | long_freeze | signal | lost_socket

test "whatever else cuts the power ends the easing for good" {
  upset = each(Upset.all)
  with_running_robot(server => {
    bo = under_way("joystick bo", (100, 100, 100))
    Net.close(bo.connection)
    expect next_frames(1) == [(95, 95, 95)]
    ticked_at = Bench.latest().at
    match upset {
      :slow_helper => {
        Bench.set_lag(4)
        wait(110ms)
        Bench.set_lag(0)
      }
      :short_freeze | :long_freeze => {
        server.signal(:stop)
        wait(if upset is :short_freeze { 110ms } else { 2s })
        server.signal(:cont)
      }
      :signal => server.signal(:term)
      :lost_socket => io.remove("robot.sock")
    }

    wait(500ms)
    powers = changes(powers_since(ticked_at + 1))
    expected: List<Int> = if upset is :slow_helper { [90, 85, 80, 75, 0] } else { [0] }
    expect powers == expected.map(power => (power, power, power))
  })
}

test "a driver that's shut out when it lets go is cut" {
  with_running_robot(server => {
    bo = under_way("joystick bo", (60, 60, 0))
    bo.say("book ann any 1000\nrelease wheels")
    expect next_frames(2) == straight([0, 0]) and not server.stderr().contains("easing")
  })
}

test "a driver whose connection has to make way for a newcomer is cut, and the log says why" {
  with_running_robot(server => {
    crowd = List.filled_by(255, _ => join("test cy"))
    bo = under_way("joystick bo", (60, 60, 60))
    for program in crowd { program.say("release wheels") }  // That makes bo the quietest.
    expect next_frames(1) == [(60, 60, 60)]

    _ = join("test cy")
    expect next_frames(1) == straight([0]) and not server.stderr().contains("easing")
    expect story(server)[2..] == [
      "wheels: {idle}; joystick bo (process 2) was dropped",
      "arm: {idle}; joystick bo (process 2) was dropped",
    ]
    expect not bo.is_connected() and crowd.all(program => program.is_connected())
  })
}

test "drive ends by easing, which isn't spoken of if one step is enough" {
  (wheels, powers) = each<(Str, List<Int>)>(("20 20", [15, 10, 5, 0]), ("5 -3", [0]))
  with_running_robot(server => {
    expect run_command("drive --wheels {wheels} --for 1s") == CommandResult {}
    wait(200ms)
    frames = Bench.since(0)
    last = frames.find_last_where(frame => "{frame.left} {frame.right}" == wheels)
      else panic("it never drove")
    expect frames[last + 1..].first_items(powers.size).map(frame => frame.powers())
      == straight(powers)
    expect server.stderr().contains("easing") == (powers != [0])
  })
}

// Returns the powers on the way from 100 to a halt.
fn all_the_way() -> List<Int> { List.filled_by(20, step => 95 - 5 * step) }

test "easing ends at the deadline of the request that was let go" {
  with_running_robot(server => {
    bo = under_way("joystick bo", (100, 100, 0))
    deadline = uptime.now() + 100
    bo.say("wheels 100 100 {deadline}\nrelease wheels")
    for power in [95, 90, 85, 80, 75] {
      expect next_frames(1) == straight([power])
      expect Bench.latest().at < deadline and Bench.latest().wheels_until == deadline
    }

    expect next_frames(1) == straight([0]) and Bench.latest().at >= deadline
    expect story(server)[1..]
      == ["wheels: {easing}; joystick bo (process 2) let go", "wheels: {idle}"]
  })
}

test "with a second to go, the wheels ease all the way in frames of 100 ms" {
  with_running_robot(_ => {
    bo = under_way("joystick bo", (100, 100, 0))
    bo.say("wheels 100 100 {uptime.now() + 1000}\nrelease wheels")
    for power in all_the_way() {
      expect next_frames(1) == straight([power])
      if power != 0 {
        expect Bench.latest().wheels_until == Bench.latest().at + 100
      }
    }
  })
}

test "each part eases until its own deadline, whatever a program that's shut out asks" {
  with_running_robot(_ => {
    ann = join("joystick ann")
    expect programs.ask_once("book bo any 60000") == "ok"
    bo = under_way("joystick bo", (100, 100, 50))
    ann.request("wheels 100 100")
    ann.request("arm 50")
    bo.request("wheels 100 100 {uptime.now() + 100}\narm 50")
    Net.close(bo.connection)
    expect next_frames(5) == [(95, 95, 45), (90, 90, 40), (85, 85, 35), (80, 80, 30), (75, 75, 25)]
    expect next_frames(5) == [20, 15, 10, 5, 0].map(arm => (0, 0, arm))
    expect ann.is_connected()
  })
}

test "drive eases all the way from full power at its normal end" {
  duration = each("1s", "1001ms", "1025ms", "1049ms")
  with_running_robot(_ => {
    expect run_command("drive --wheels 100 100 --arm -100 --for {duration}") == CommandResult {}
    wait(500ms)
    powers = changes(powers_since(0))
    expect powers.last_items(21) == ([100] + all_the_way()).map(power => (power, power, -power))
  })
}

test "drive loses its power within 250 ms of being frozen or killed" {
  frozen_for = each(0ms, 150ms, 1s)
  with_running_robot(_ => {
    driver = start_command("drive --wheels 100 100 --arm 100 --for 5s")
    wait(1s)
    expect Bench.latest().powers() == (100, 100, 100)

    ends = uptime.now() + 250
    driver.signal(:stop)
    wait(frozen_for)
    driver.signal(:kill)
    wait(500ms)
    expect Bench.since(0).all(frame => max(frame.wheels_until, frame.arm_until) <= ends)
  })
}

test "drive eases when it's interrupted, until it's cut at its deadline" {
  with_running_robot(_ => {
    driver = start_command("drive --wheels 100 100 --for 5s")
    wait(1s)
    driver.signal(:int)
    ends = uptime.now() + 250
    powers = changes([(100, 100, 0)] + powers_during(500ms))
    expect 4 <= powers.size <= 20
    expect powers == straight([100] + all_the_way().first_items(powers.size - 2) + [0])
    expect Bench.since(0).all(frame => frame.wheels_until <= ends)
  })
}
