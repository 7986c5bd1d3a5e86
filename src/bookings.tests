// Has students take turns, with the real main on a simulated machine.
import server/scenarios { CommandResult, HostProcess, run_command, start_command, wait }
import ./bench { Bench, Recorder }
import ./main
import ./programs { ask_once, look, reset }
import ./turns { Turn }

with scenarios, Bench = Recorder.new()

fn start_daemon() -> HostProcess {
  server = start_command("serve --helper bench")
  wait(100ms)
  server
}

fn with_stopped_robot(scene: fn(HostProcess)) {
  scenarios.run(main.main, autostart: false, other_programs: _ => bench.run(), () => {
    scene(start_daemon())
  })
}

fn with_running_robot(scene: fn(HostProcess)) {
  with_stopped_robot(server => {
    expect reset() == "ok"
    scene(server)
  })
}

// Returns the log since the first reset, without its times. Every process in a scene is number 2.
fn story(server: HostProcess) -> List<Text> {
  server.stderr().lines()[4..].filter_map(line => copy line.cut(' ').1)
}

fn book(turn: Str) { expect ask_once("book {turn}") == "ok" }

test "turns wait through a stop, outlast their connection, and go at a cancel or a restart" {
  with_stopped_robot(server => {
    for turn in ["ann any 5000", "bo test 1000", "ann joystick 600000"] { book(turn) }
    wait(2s)
    expect ask_once("status").contains(
      `"turns":[{"name":"ann","source":"any","ms_left":5000},`
        + `{"name":"bo","source":"test","ms_left":1000},`
        + `{"name":"ann","source":"joystick","ms_left":600000}]`
    )
    expect run_command("status").stdout.lines()[4..] == [
      "now: ann's turn, 5000 ms left",
      "then: bo's turn (test only), 1000 ms left",
      "then: ann's turn (joystick only), 600000 ms left",
    ]

    expect run_command("cancel ann") == CommandResult {}
    for name in ["ann", "Bo"] {
      expect run_command("cancel {name}")
        == CommandResult { exit_code: 1, stderr: "robot: refused: {name} has no turns\n" }
    }

    expect look().turns == [Turn { name: "bo", source: :test, ms_left: 1000 }]
    expect look().stopped == "the daemon started"

    server.signal(:term)
    expect server.wait_for_exit(1s) == 0
    _ = start_daemon()
    expect ask_once("status").contains(`"turns":[]`)
  })
}

test "a wrong booking or cancel is refused" {
  with_stopped_robot(_ => {
    for turn in ["ann any 999", "ann any 600001", "ann boss 1000", "ann 1000"] {
      expect ask_once("book {turn}").starts_with("error expected book NAME")
    }

    expect ask_once("cancel").starts_with("error expected cancel NAME")
    for options in [
      "ann --for 11m",
      "ann",
      "ann --for 999ms",
      "ann --for 1s --as boss",
      "a;b --for 1s",
    ] {
      expect run_command("book {options}").exit_code == 2
    }

    expect run_command("cancel").exit_code == 2 and look().turns.is_empty()
  })
}

test "the line holds sixteen turns" {
  (options, turn) = each(
    ("--for 1m", Turn { name: "ann", source: :any, ms_left: 60_000 }),
    ("--for 1s --as any", Turn { name: "ann", source: :any, ms_left: 1000 }),
    ("--for 10m --as test", Turn { name: "ann", source: :test, ms_left: 600_000 }),
  )

  with_stopped_robot(_ => {
    for _ in 0..16 { expect run_command("book ann {options}") == CommandResult {} }
    expect run_command("book ann {options}")
      == CommandResult { exit_code: 1, stderr: "robot: refused: the line is full, with 16 turns\n" }
    expect look().turns == List.filled(16, turn)
  })
}

test "the log tells of each booking and cancel, and each turn's start and end" {
  with_running_robot(server => {
    for turn in ["ann any 1000", "ann any 1000", "bo test 5000", "cy any 1000"] { book(turn) }
    expect ask_once("cancel cy") == "ok" and ask_once("cancel cy") == "error cy has no turns"
    wait(3s)
    expect ask_once("cancel bo") == "ok"
    expect story(server)[..11] == [
      "process 2 booked ann's turn for 1000 ms",
      "ann's turn started, with 1000 ms left",
      "process 2 booked ann's turn for 1000 ms",
      "process 2 booked bo's turn (test only) for 5000 ms",
      "process 2 booked cy's turn for 1000 ms",
      "process 2 canceled cy's turns",
      "ann's turn ended, with 0 ms left",
      "ann's turn started, with 1000 ms left",
      "ann's turn ended, with 0 ms left",
      "bo's turn (test only) started, with 5000 ms left",
      "process 2 canceled bo's turns",
    ]
    expect story(server)[11..] is [last] and last.starts_with("bo's turn (test only) ended")
  })
}

test "a freeze that stops the robot doesn't use up a turn" {
  with_running_robot(server => {
    book("ann any 5000")
    wait(1s)
    server.signal(:stop)
    wait(6s)
    server.signal(:cont)
    expect look().stopped == "the daemon was frozen or asleep"
    expect look().turns is [Turn { name: "ann", ms_left: 3980..=4020, .. }]
  })
}
