// These tests run the real main on a simulated machine.
import file_details
import io
import net
import streams
import server/scenarios { CommandResult, run_command, start_command, wait }
import ./bench { Bench, Recorder }
import ./programs { Program, connect, join, look, reset }
import ./scenes {
  powers_during, start_daemon, stops, under_way, with_machine, with_running_robot, with_simulator,
}
import ./status { Status }
import ./uptime

with scenarios, Bench = Recorder.new()

test "the built-in helper answers each frame, and gives up at anything else" {
  with_machine(() => {
    expect run_command("motors", input: "0 0 0 0 0\nfaster\n") == CommandResult {
      exit_code: 1,
      stdout: "0 x=0.00 y=0.00 heading=0\n",
      stderr: "robot: a frame is LEFT RIGHT UNTIL ARM UNTIL\n",
    }
  })
}

test "the daemon starts stopped, and runs until a signal" {
  with_machine(() => {
    server = start_daemon()
    wait(12s)
    server.signal(each(:term, :int, :hup))
    expect server.wait_for_exit(100ms) == 0
    expect stops(server) == ["the daemon started", "the daemon is shutting down"]
  })
}

test "a sender that goes quiet loses the wheels, though it's still connected" {
  with_simulator(server => {
    ann = join("joystick ann")
    ann.request("wheels 60 -40")
    wait(500ms)
    expect look() is Status { left: 60, right: -40, .. }
    wait(500ms)
    expect look() is Status { left: 0, right: 0, stopped: none, .. }
    expect server.stderr().contains("ran out of time")
    ann.say("release wheels")
  })
}

test "a sender that disconnects or releases loses control at once" {
  with_simulator(_ => {
    ann = join("joystick ann")
    ann.request("wheels 60 60")
    ann.request("arm 60")
    wait(100ms)
    ann.say("release arm")
    wait(40ms)
    expect look()
      is Status { left: 35, arm: 15, arm_driver: "nobody, as it's easing to a halt", .. }
    Net.close(ann.connection)  // A tick followed that answer, so the wheels are at 40.
    wait(40ms)
    expect look()
      is Status { left: 30, arm: 0, wheels_driver: "nobody, as it's easing to a halt", .. }
  })
}

test "a mistake is answered, and the connection carries on" {
  with_simulator(_ => {
    var program = connect()
    expect program.ask("arm 5 0") == "error say hello first"
    expect program.ask("hello test bo") == "ok"
    expect program.ask("hello joystick bo") == "error this connection has already said hello"
    expect program.ask("arm 5 {Clock.now().ms()}")
      == "error a deadline can be at most 1000 ms ahead"
    expect program.ask("x".repeat(10_000)) == "error the line is too long"
    expect program.ask("stop") == "ok"
  })
}

test "the commands drive the robot, show it, stop it and reset it" {
  with_machine(() => {
    _ = start_daemon()
    expect run_command("drive --arm 100")
      == CommandResult { exit_code: 1, stderr: "robot: the robot is stopped: the daemon started\n" }
    expect run_command("reset") == CommandResult {}
    expect run_command("drive --arm 100 --for 3s") == CommandResult {}

    driver = start_command("drive --as joystick --name ann --wheels 100 -50 --for 1m")
    wait(1s)
    expect run_command("status").stdout.lines() is [
      "running",
      wheels,
      "arm 0: nobody, as there's no live request",
      "height 100: raised, so the wheels are slowed",
      _,
    ] and wheels.starts_with("wheels 30 -15: joystick ann (process ")

    expect run_command("stop") == CommandResult {}
    expect driver.wait_for_exit(100ms) == 1
    expect run_command("reset") == CommandResult {}
  })
}

test "a command fails if the daemon is missing or frozen" {
  command = each("stop", "reset", "status", "drive --arm 1")
  with_machine(() => {
    expect run_command(command) is CommandResult { exit_code: 1, stderr, .. }
      and stderr.starts_with("robot: can't reach the daemon")
    start_daemon().signal(:stop)
    expect run_command(command).stderr.starts_with("robot: the daemon didn't answer")
  })
}

test "a stop that's typed in a hurry stops the robot" {
  command = each("STOP", "Stop", "stop now", "stop the arm is stuck --socket robot.sock")
  with_running_robot(_ => {
    _ann = under_way()
    expect run_command(command) == CommandResult {}
    expect powers_during(40ms).last() == (0, 0, 0) and look().stopped is not none
  })
}

// What may follow a stop, including words that mean something elsewhere on a command line.
table Afterword | word: Str {
  plain         | "now"
  again         | "STOP"
  other_command | "reset"
  help          | "help"
  number        | "100"
  dashed        | "left-wheel"
  accented      | "déjà!"
}

test "a stop in any capitals, with any words after it, reaches the socket that it names" (
  capitals: [Bool; 4],
  afterwords: [Afterword?; 3],
  option_place: u8,
) {
  var verb = ""
  for at, is_capital in capitals {
    verb.add((if is_capital { "STOP" } else { "stop" })[at..at + 1])
  }

  var words: List<Text> = [verb]
  for afterword in afterwords {
    if afterword is some(chosen) { words.push(chosen.word) }
  }

  words.insert(Int(option_place) % (words.size + 1), "--socket STOP")
  with_machine(() => {
    server = start_daemon("--socket STOP")
    expect run_command("reset --socket STOP") == CommandResult {}
    expect run_command(words.join(" ")) == CommandResult {}
    expect stops(server) == ["the daemon started", "process 2 said stop"]
  })
}

test "other commands and options are as strict as ever" {
  command = each(
    "reset now",
    "RESET",
    "Status",
    "status stop",
    "stopp",
    "now stop",
    "stop --now",
    "STOP now -x",
    "stop -5",
    "STOP --socket",
  )
  with_simulator(_ => {
    expect run_command(command).exit_code == 2 and look().stopped is none
  })
}

test "there's help for each command, and a hint for one that's mistyped" {
  with_machine(() => {
    expect run_command(each("help", "--help")).stdout
      .starts_with("usage: robot [options] COMMAND\n")
    expect run_command("help drive").stdout.starts_with("usage: robot drive ")
    expect run_command("STOP --help").stdout.starts_with("usage: robot stop ")
    expect run_command("stpo").stderr.contains("Did you mean stop?")
  })
}

test "a turn may be named STOP" {
  with_simulator(_ => {
    expect run_command("book STOP --for 1m") == CommandResult {}
    expect look().turns.map(turn => turn.name) == ["STOP"]
    expect run_command("cancel STOP") == CommandResult {} and look().stopped is none
  })
}

test "drive refuses a wrong option" {
  options = each("", "--arm 101", "--wheels 5", "--arm 1 --for 0s", "--arm 1 --name a;b")
  with_machine(() => { expect run_command("drive {options}").exit_code == 2 })
}

test "the reset command dates its reset after any stop that came before it" {
  with_machine(() => {
    listener = net.listen_at("robot.sock")
    began = uptime.now()
    expect remote.reset("robot.sock") fails _  // Nobody answers.

    :ok(connection) = Net.accept(listener) else panic("it connected")
    var command = Program { connection, lines: streams.LineReader.new(99) }
    expect command.reply().trim_prefix("reset ").to_int() is some(sent_at) and sent_at > began
  })
}

test "frames come 20 ms apart, however often programs wake the daemon" {
  pause = each(1ms, 7ms, 600ms)
  with_running_robot(_ => {
    ann = join("joystick ann")
    wait(10ms)  // The reset's own frame has been recorded by then.
    began = uptime.now()
    while uptime.now() < began + 600 {
      ann.request("wheels 100 -100")
      wait(pause)
    }

    frames = Bench.since(began)
    expect frames.size >= 29
    for at in 1..frames.size { expect frames[at].at - frames[at - 1].at == 20 }
  })
}

test "a stop or a signal reaches the helper at once, wherever it falls between ticks" {
  delay = Duration.from_ms(each(0..20))
  is_signal = each(false, true)
  with_running_robot(server => {
    ann = under_way()
    wait(delay)
    if is_signal { server.signal(:term) } else { ann.say("stop") }
    said_at = uptime.now()
    wait(100ms)

    frames = Bench.since(said_at - 20)
    cut = frames.find_where(frame => frame.powers() == (0, 0, 0)) else panic("the power wasn't cut")
    expect frames[cut..].all(frame => frame.powers() == (0, 0, 0))

    // The listener's turn takes 1 ms. In a scene, a line may take 1 ms to wake the daemon, and a
    // helper needs 4 ms to answer and read again.
    woken_by = if is_signal { said_at } else { said_at + 1 }
    expect frames[cut].at <= max(woken_by + 1, frames[cut - 1].at + 4)
  })
}

test "a release lets go of just that part, and for just that program" {
  (part, after) = each(("wheels", (10, 10, 50)), ("arm", (50, 50, 10)))
  with_running_robot(_ => {
    ann = under_way()
    bo = join("test bo")
    bo.request("wheels 10 10")
    bo.request("arm 10")
    wait(20ms)
    ann.say("release {part}")
    expect powers_during(300ms).last() == after
    bo.say("release {part}")
  })
}

test "a frame lasts 100 ms, or until its request's deadline if that's sooner" {
  with_running_robot(_ => {
    ann = join("joystick ann")
    began = uptime.now()
    ann.say("wheels 9 -8 {began + 200}\narm 7 {began + 400}")
    wait(600ms)

    frames = Bench.since(began)
    expect frames.any(frame => frame.powers() == (9, -8, 7))
    for frame in frames {
      if frame.left != 0 {
        expect frame.wheels_until == min(frame.at + 100, began + 200)
      }

      if frame.arm != 0 { expect frame.arm_until == min(frame.at + 100, began + 400) }
    }

    ann.say("release wheels")
  })
}

test "a time that's too far ahead is refused" {
  with_machine(() => {
    _ = start_daemon()
    var ann = join("joystick ann")
    too_far = "error a deadline can be at most 1000 ms ahead"
    expect ann.ask("wheels 1 1 {uptime.now() + 1010}") == too_far
    expect ann.ask("arm 1 {uptime.now() + 1010}") == too_far
    expect ann.ask("reset {uptime.now() + 10}") == "error that time hasn't come yet"
    expect reset() == "ok"
  })
}

test "a stop counts however long its reason is, and nothing in the reason is obeyed" {
  size = each(10, 245, 300, 10_000)
  with_running_robot(_ => {
    var ann = under_way()
    expect ann.ask("stop {"x".repeat(size)} status") == "ok"
    expect powers_during(100ms).last() == (0, 0, 0)
    expect ann.ask("hello test bo") == "error this connection has already said hello"
  })
}

test "a stop counts without its newline" {
  with_simulator(_ => {
    program = connect()
    program.connection.add("stop")
    Net.close(program.connection)
    wait(20ms)
    expect look().stopped is not none
  })
}

test "the commands use the socket that they're given, and report a refusal" {
  with_machine(() => {
    _ = start_daemon("--socket club.sock")
    expect run_command("status").exit_code == 1
    expect run_command("--socket club.sock status").stdout == """
      stopped: the daemon started
      wheels 0 0: nobody, as the robot is stopped
      arm 0: nobody, as the robot is stopped
      height 0
      helper: x=0.00 y=0.00 heading=0

      """

    var ann = connect("club.sock")
    expect ann.ask("hello joystick ann\narm 1 0") == "ok"
    expect run_command("--socket club.sock reset") is CommandResult { exit_code: 1, stderr, .. }
      and stderr.starts_with("robot: refused: joystick ann (process ")
    ann.say("release arm")
    expect run_command("--socket club.sock reset") == CommandResult {}
  })
}

test "drive holds its power steady, and loses it within 250 ms of freezing" {
  with_running_robot(_ => {
    driver = start_command("drive --wheels 20 -10 --arm 5 --for 1m")
    wait(200ms)
    expect powers_during(2s) == List.filled(100, (20, -10, 5))

    driver.signal(:stop)
    frozen_at = uptime.now()
    expect powers_during(1s).last() == (0, 0, 0)
    expect Bench.since(frozen_at)
      .all(frame => max(frame.wheels_until, frame.arm_until) <= frozen_at + 250)
  })
}

test "the robot doesn't drive on once its socket is deleted" {
  with_running_robot(server => {
    driver = start_command("drive --as autonomous --name ann --wheels 60 60 --for 3s")
    wait(500ms)
    expect Bench.latest().powers() == (60, 60, 0)

    io.remove("robot.sock")
    expect powers_during(100ms).last() == (0, 0, 0)
    expect server.exit_code() == 1 and driver.exit_code() == 1
    expect stops(server) == ["the daemon started", "the daemon's socket is gone from robot.sock"]
    expect not io.exists("robot.sock")
  })
}

test "a daemon whose socket is taken by a second one leaves it to that one" {
  with_simulator(first => {
    driver = start_command("drive --wheels 60 60 --for 3s")
    wait(500ms)
    file_details.make_hard_link("robot.sock", "pin")  // See `pin_inode` in lost_sockets.tests.
    io.remove("robot.sock")
    second = start_daemon()
    expect first.exit_code() == 1 and driver.exit_code() == 1

    expect run_command("status").stdout.starts_with("stopped: the daemon started\n")
    expect run_command("reset") == CommandResult {} and second.exit_code() is none
  })
}
