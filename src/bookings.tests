// Has students take turns, with the real main on a simulated machine.
import server/scenarios { CommandResult, HostProcess, run_command, start_command, wait }
import ./bench { Bench, Recorder }
import ./main
import ./programs { ask_once, look }
import ./turns { Turn }

with scenarios, Bench = Recorder.new()

fn start_daemon() -> HostProcess {
  server = start_command("serve --helper bench")
  wait(100ms)
  server
}

fn with_stopped_robot(scene: fn(HostProcess)) {
  scenarios.run(main.main, autostart: false, other_programs: _ => bench.run(), () => {
    scene(start_daemon())
  })
}

fn book(turn: Str) { expect ask_once("book {turn}") == "ok" }

test "turns wait through a stop, outlast their connection, and go at a cancel or a restart" {
  with_stopped_robot(server => {
    for turn in ["ann any 5000", "bo test 1000", "ann joystick 600000"] { book(turn) }
    wait(2s)
    expect ask_once("status").contains(
      `"turns":[{"name":"ann","source":"any","ms_left":5000},`
        + `{"name":"bo","source":"test","ms_left":1000},`
        + `{"name":"ann","source":"joystick","ms_left":600000}]`
    )
    expect run_command("status").stdout.lines()[4..] == [
      "now: ann's turn, 5000 ms left",
      "then: bo's turn (test only), 1000 ms left",
      "then: ann's turn (joystick only), 600000 ms left",
    ]

    expect run_command("cancel ann") == CommandResult {}
    for name in ["ann", "Bo"] {
      expect run_command("cancel {name}")
        == CommandResult { exit_code: 1, stderr: "robot: refused: {name} has no turns\n" }
    }

    expect look().turns == [Turn { name: "bo", source: :test, ms_left: 1000 }]
    expect look().stopped == "the daemon started"

    server.signal(:term)
    expect server.wait_for_exit(1s) == 0
    _ = start_daemon()
    expect ask_once("status").contains(`"turns":[]`)
  })
}

test "a wrong booking or cancel is refused" {
  with_stopped_robot(_ => {
    for turn in ["ann any 999", "ann any 600001", "ann boss 1000", "ann 1000"] {
      expect ask_once("book {turn}").starts_with("error expected book NAME")
    }

    expect ask_once("cancel").starts_with("error expected cancel NAME")
    for options in [
      "ann --for 11m",
      "ann",
      "ann --for 999ms",
      "ann --for 1s --as boss",
      "a;b --for 1s",
    ] {
      expect run_command("book {options}").exit_code == 2
    }

    expect run_command("cancel").exit_code == 2 and look().turns.is_empty()
  })
}

test "the line holds sixteen turns" {
  (options, turn) = each(
    ("--for 1m", Turn { name: "ann", source: :any, ms_left: 60_000 }),
    ("--for 1s --as any", Turn { name: "ann", source: :any, ms_left: 1000 }),
    ("--for 10m --as test", Turn { name: "ann", source: :test, ms_left: 600_000 }),
  )

  with_stopped_robot(_ => {
    for _ in 0..16 { expect run_command("book ann {options}") == CommandResult {} }
    expect run_command("book ann {options}")
      == CommandResult { exit_code: 1, stderr: "robot: refused: the line is full, with 16 turns\n" }
    expect look().turns == List.filled(16, turn)
  })
}
