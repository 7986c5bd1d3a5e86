// These tests run the real main on a simulated machine.
import exec { Script }
import server/scenarios { CommandResult, HostProcess, run_command, start_command, wait }

with scenarios

// The daemon's built-in helper is another copy of main.
fn with_machine(scene: fn()) {
  scenarios.run(main, autostart: false, other_programs: _ => main(), scene)
}

fn start_daemon(options: Str = "") -> HostProcess {
  process = start_command("serve {options}")
  wait(100ms)
  process
}

// Returns the causes of the stops in the daemon's log.
fn stops(server: HostProcess) -> List<Text> {
  server.stderr().lines().filter_map(line => copy line.cut_text(" stopped: ").1)
}

test "the built-in helper answers each frame, and gives up at anything else" {
  with_machine(() => {
    expect run_command("motors", input: "0 0 0 0 0\nfaster\n") == CommandResult {
      exit_code: 1,
      stdout: "0 x=0.00 y=0.00 heading=0\n",
      stderr: "robot: a frame is LEFT RIGHT UNTIL ARM UNTIL\n",
    }
  })
}

test "the daemon starts stopped, and runs until a signal" {
  with_machine(() => {
    server = start_daemon()
    wait(12s)
    server.signal(each(:term, :int, :hup))
    expect server.wait_for_exit(100ms) == 0
    expect stops(server) == ["the daemon started", "the daemon is shutting down"]
  })
}

test "the daemon doesn't run without its helper" {
  with_machine(() => {
    Exec.register("arena", Script { runnable: false })
    expect run_command("serve --helper arena")
      == CommandResult { exit_code: 1, stderr: "robot: the motor helper isn't a program\n" }
  })
}

test "each way that a helper fails is a stop, and the daemon carries on" {
  (answer, lasts, how) = each(
    ("0\n", 10ms, "quit"),
    ("", 1h, "isn't answering"),
    ("0\n", 1h, "isn't answering"),
    ("0\n0\n0\n", 1h, "answered a frame twice"),
    ("hello\n", 1h, "answered with something other than the arm's height"),
    ("0 {"x".repeat(300)}\n", 1h, "answered with too long a line"),
  )

  with_machine(() => {
    Exec.register("arena", Script { steps: [:read_until("\n"), :stdout(answer), :sleep(lasts)] })
    server = start_daemon("--helper arena")
    wait(12s)
    expect stops(server) == ["the daemon started", "the motor helper {how}"]
    expect server.exit_code() is none
  })
}
