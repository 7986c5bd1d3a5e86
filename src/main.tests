// Runs each command, and tries the command line.
import net
import streams
import server/scenarios { CommandResult, run_command, start_command, wait }
import ./bench { Bench, Recorder }
import ./programs { Program, connect, look }
import ./scenes {
  powers_during, start_daemon, stops, under_way, with_machine, with_running_robot, with_simulator,
}
import ./uptime

with scenarios, Bench = Recorder.new()

test "the commands drive the robot, show it, stop it and reset it" {
  with_machine(() => {
    _ = start_daemon()
    expect run_command("drive --arm 100")
      == CommandResult { exit_code: 1, stderr: "robot: the robot is stopped: the daemon started\n" }
    expect run_command("reset") == CommandResult {}
    expect run_command("drive --arm 100 --for 3s") == CommandResult {}

    driver = start_command("drive --as joystick --name ann --wheels 100 -50 --for 1m")
    wait(1s)
    expect run_command("status").stdout.lines() is [
      "running",
      wheels,
      "arm 0: nobody, as there's no live request",
      "height 100: raised, so the wheels are slowed",
      _,
    ] and wheels.starts_with("wheels 30 -15: joystick ann (process ")

    expect run_command("stop") == CommandResult {}
    expect driver.wait_for_exit(100ms) == 1
    expect run_command("reset") == CommandResult {}
  })
}

test "the commands use the socket that they're given, and report a refusal" {
  with_machine(() => {
    _ = start_daemon("--socket club.sock")
    expect run_command("status").exit_code == 1
    expect run_command("--socket club.sock status").stdout == """
      stopped: the daemon started
      wheels 0 0: nobody, as the robot is stopped
      arm 0: nobody, as the robot is stopped
      height 0
      helper: x=0.00 y=0.00 heading=0

      """

    var ann = connect("club.sock")
    expect ann.ask("hello joystick ann\narm 1 0") == "ok"
    expect run_command("--socket club.sock reset") is CommandResult { exit_code: 1, stderr, .. }
      and stderr.starts_with("robot: refused: joystick ann (process ")
    ann.say("release arm")
    expect run_command("--socket club.sock reset") == CommandResult {}
  })
}

test "a command fails if the daemon is missing or frozen" {
  command = each("stop", "reset", "status", "drive --arm 1")
  with_machine(() => {
    expect run_command(command) is CommandResult { exit_code: 1, stderr, .. }
      and stderr.starts_with("robot: can't reach the daemon")
    start_daemon().signal(:stop)
    expect run_command(command).stderr.starts_with("robot: the daemon didn't answer")
  })
}

test "there's help for each command, and a hint for one that's mistyped" {
  with_machine(() => {
    expect run_command(each("help", "--help")).stdout
      .starts_with("usage: robot [options] COMMAND\n")
    expect run_command("help drive").stdout.starts_with("usage: robot drive ")
    expect run_command(each("STOP --help", "help STOP")).stdout.starts_with("usage: robot stop ")
    expect run_command("stpo").stderr.contains("Did you mean stop?")
  })
}

test "a mistake on the command line is named" {
  (command, mistake) = each(
    ("RESET", "unknown command RESET. Did you mean reset?"),
    ("", "a command is needed"),
    ("STOP now -x", "unknown option -x"),
    ("STOP -5", "WORDS: can't start with a dash"),
    (
      "STOP --socket -",
      "--socket: - isn't accepted in place of a file. For a file with that name, write ./-",
    ),
  )

  with_machine(() => {
    expect run_command(command)
      == CommandResult { exit_code: 2, stderr: "robot: {mistake} (see --help)\n" }
  })
}

test "a mistyped command, or a word or option that it doesn't take, is refused" {
  command = each(
    "reset now",
    "RESET",
    "Status",
    "status stop",
    "stopp",
    "now stop",
    "stop --now",
    "STOP now -x",
    "stop -5",
    "STOP --socket",
  )
  with_simulator(_ => {
    expect run_command(command).exit_code == 2 and look().stopped is none
  })
}

test "a stop that's typed in a hurry stops the robot" {
  command =
    each("STOP", "Stop", "stop now", "stop the arm is stuck --socket robot.sock", "-- STOP now")
  with_running_robot(_ => {
    _ann = under_way()
    expect run_command(command) == CommandResult {}
    expect powers_during(40ms).last() == (0, 0, 0) and look().stopped is not none
  })
}

// What may follow a stop, including words that mean something elsewhere on a command line.
table Afterword | word: Str {
  plain         | "now"
  again         | "STOP"
  other_command | "reset"
  help          | "help"
  number        | "100"
  dashed        | "left-wheel"
  accented      | "déjà!"
}

test "a stop in any capitals, with any words after it, reaches the socket that it names" (
  capitals: [Bool; 4],
  afterwords: [Afterword?; 3],
  option_place: u8,
) {
  var verb = ""
  for at, is_capital in capitals {
    verb.add((if is_capital { "STOP" } else { "stop" })[at..at + 1])
  }

  var words: List<Text> = [verb]
  for afterword in afterwords {
    if afterword is some(chosen) { words.push(chosen.word) }
  }

  words.insert(Int(option_place) % (words.size + 1), "--socket STOP")
  with_machine(() => {
    server = start_daemon("--socket STOP")
    expect run_command("reset --socket STOP") == CommandResult {}
    expect run_command(words.join(" ")) == CommandResult {}
    expect stops(server) == ["the daemon started", "process 2 said stop"]
  })
}

test "a stop with a dash among its words, or for another socket, doesn't stop the robot" {
  with_running_robot(_ => {
    expect run_command("stop - now").exit_code == 2
    expect run_command("Stop now --socket other.sock").exit_code == 1
    expect look().stopped is none
    expect run_command("--socket robot.sock STOP now") == CommandResult {}
    expect look().stopped is not none
  })
}

test "a turn may be named STOP" {
  with_simulator(_ => {
    expect run_command("book STOP --for 1m") == CommandResult {}
    expect look().turns.map(turn => turn.name) == ["STOP"]
    expect run_command("cancel STOP") == CommandResult {} and look().stopped is none
  })
}

test "the reset command dates its reset after any stop that came before it" {
  with_machine(() => {
    listener = net.listen_at("robot.sock")
    began = uptime.now()
    expect remote.reset("robot.sock") fails _  // Nobody answers.

    :ok(connection) = Net.accept(listener) else panic("it connected")
    var command = Program { connection, lines: streams.LineReader.new(99) }
    expect command.reply().trim_prefix("reset ").to_int() is some(sent_at) and sent_at > began
  })
}

test "drive lasts as long as it's asked to, wherever that option is" {
  options = each("--for 3s --arm 9 --as test", "--arm 9 --for 3s --as test", "--arm 9 --for=3s")
  with_running_robot(_ => {
    began = uptime.now()
    expect run_command("drive {options}") == CommandResult {}
    expect 3000 <= uptime.now() - began < 3100
  })
}

test "drive refuses a wrong option" {
  options = each("", "--arm 101", "--wheels 5", "--arm 1 --for 0s", "--arm 1 --name a;b")
  with_machine(() => { expect run_command("drive {options}").exit_code == 2 })
}

test "drive holds its power steady, and loses it within 250 ms of freezing" {
  with_running_robot(_ => {
    driver = start_command("drive --wheels 20 -10 --arm 5 --for 1m")
    wait(200ms)
    expect powers_during(2s) == List.filled(100, (20, -10, 5))

    driver.signal(:stop)
    frozen_at = uptime.now()
    expect powers_during(1s).last() == (0, 0, 0)
    expect Bench.since(frozen_at)
      .all(frame => max(frame.wheels_until, frame.arm_until) <= frozen_at + 250)
  })
}

test "the built-in helper answers each frame, and gives up at anything else" {
  with_machine(() => {
    expect run_command("motors", input: "0 0 0 0 0\nfaster\n") == CommandResult {
      exit_code: 1,
      stdout: "0 x=0.00 y=0.00 heading=0\n",
      stderr: "robot: a frame is LEFT RIGHT UNTIL ARM UNTIL\n",
    }
  })
}
