// Runs the daemon with helpers that fail, fall behind, or answer in fits and starts.
import exec { Script, ScriptStep }
import server/scenarios { CommandResult, run_command, start_command, wait }
import ./bench { Bench, Recorder }
import ./programs { look, reset }
import ./scenes { powers_during, start_daemon, stops, under_way, with_machine, with_running_robot }
import ./status { Status }

with scenarios, Bench = Recorder.new()

test "the daemon doesn't run without its helper" {
  with_machine(() => {
    Exec.register("arena", Script { runnable: false })
    expect run_command("serve --helper arena")
      == CommandResult { exit_code: 1, stderr: "robot: the motor helper isn't a program\n" }
  })
}

test "each way that a helper fails is a stop, and the daemon carries on" {
  (answer, lasts, how) = each(
    ("0\n", 10ms, "quit"),
    ("", 1h, "isn't answering"),
    ("0\n", 1h, "isn't answering"),
    ("0\n0\n0\n", 1h, "answered a frame twice"),
    ("hello\n", 1h, "answered with something other than the arm's height"),
    ("0 {"x".repeat(300)}\n", 1h, "answered with too long a line"),
  )

  with_machine(() => {
    Exec.register("arena", Script { steps: [:read_until("\n"), :stdout(answer), :sleep(lasts)] })
    server = start_daemon("--helper arena")
    wait(12s)
    expect stops(server) == ["the daemon started", "the motor helper {how}"]
    expect server.exit_code() is none
  })
}

test "a helper's note comes after a space, and needn't be ASCII" {
  (answer, shown) = each(
    ("42 près du mur\n", "height 42: raised, so the wheels are slowed\nhelper: près du mur\n"),
    (
      "42\tprès du mur\n",
      "stopped: the motor helper answered with something other than the arm's height\n",
    ),
  )

  with_machine(() => {
    Exec.register("arena", Script { steps: [:read_until("\n"), :stdout(answer), :sleep(1h)] })
    _ = start_command("serve --helper arena")
    wait(50ms)
    expect run_command("status").stdout.contains(shown)
  })
}

test "an answer may come in pieces, and be 256 bytes long but no more" {
  size = each(256, 257)
  with_machine(() => {
    rest = "2 {"x".repeat(size - 4)}\n"
    Exec.register("arena", Script {
      steps: [:stdout("4"), :sleep(30ms), :stdout(rest), :sleep(1h)],
    })

    server = start_command("serve --helper arena")
    wait(50ms)
    expect look().arm_height == if size == 256 { 42 } else { none }
    expect stops(server).has("the motor helper answered with too long a line") == (size == 257)
  })
}

test "a reset starts another helper, and is refused if it can't" {
  with_machine(() => {
    Exec.register("arena", Script { steps: [:sleep(500ms)] })
    server = start_daemon("--helper arena")
    wait(1s)
    expect reset() == "ok" and look().wheels_driver == "nobody, until the motor helper answers"
    wait(1s)

    Exec.register("arena", Script { runnable: false })
    expect reset() == "error the motor helper isn't a program" and look().stopped is not none
    wait(100ms)
    expect stops(server)[1..].join(", ")
      == "the motor helper quit, the motor helper quit, the motor helper isn't a program"
  })
}

test "a failed helper has a second to exit, and until it's gone a reset starts no other" {
  (lingers, gone_after) = each((300ms, 300ms), (1h, 1s))
  with_machine(() => {
    Exec.register("arena", Script { steps: [:stdout("hello\n"), :sleep(lingers)] })
    _ = start_command("serve --helper arena")
    wait(gone_after - 50ms)
    expect reset() == "error the motor helper that failed hasn't exited yet"
    wait(100ms)
    expect reset() == "ok"
  })
}

test "the motors get no power while the helper is four frames behind, and then start from nothing" {
  with_running_robot(_ => {
    _ann = under_way()
    Bench.set_lag(3)
    expect powers_during(200ms) == List.filled(10, (50, 50, 50))

    Bench.set_lag(4)
    expect powers_during(200ms) == [(50, 50, 50)] + List.filled(9, (0, 0, 0))
    expect look() is Status { stopped: none, arm_height: none, .. }

    // The arm has gone up meanwhile, and the wheels don't go by its old height.
    Bench.set_height(26)
    Bench.set_lag(0)
    expect powers_during(100ms) == [(0, 0, 0), (5, 5, 5), (10, 10, 10), (15, 15, 15), (15, 15, 20)]
  })
}

test "a helper has failed after a second's silence, or ten while it starts, and no sooner" {
  (answer, limit) = each(("0\n", 1s), ("", 10s))
  with_machine(() => {
    Exec.register("arena", Script { steps: [:read_until("\n"), :stdout(answer), :sleep(1h)] })
    server = start_command("serve --helper arena")
    wait(limit - 20ms)
    expect stops(server) == ["the daemon started"]
    wait(60ms)
    expect stops(server) == ["the daemon started", "the motor helper isn't answering"]
  })
}

test "a helper that's slow to start may take a while to catch up" {
  with_machine(() => {
    answers: List<exec.ScriptStep> = [:stdout("0\n".repeat(10)), :sleep(20ms)]
    steps = [exec.ScriptStep.sleep(3s)] + List.filled(15, answers).join([]) + [:sleep(1h)]
    Exec.register("arena", Script { steps })
    server = start_command("serve --helper arena")
    wait(3.5s)
    expect stops(server) == ["the daemon started"]
  })
}

table Pause | ms: Int {
  one_tick  | 20
  half      | 500
  nearly_1s | 900
}

// How many of the frames that are waiting it answers.
table Share | percent: Int {
  one       | 0
  half      | 50
  all       | 100
}

test "a helper has failed only once it's silent for a second, however it fell behind" (
  bursts: [(Pause, Share); 4],
  has_long_notes: Bool,
) {
  answer = "0 {"x".repeat(if has_long_notes { 250 } else { 0 })}\n"
  var elapsed = each(0, 1500, 5400), answered = 0  // None gets ten seconds behind.
  var steps: List<ScriptStep> = [:sleep(Duration.from_ms(elapsed))]
  for (pause, share) in bursts {
    elapsed += pause.ms
    count = max((elapsed / 20 - answered) * share.percent / 100, 1)
    answered += count
    steps.append([:sleep(Duration.from_ms(pause.ms)), :stdout(answer.repeat(count))])
  }

  with_machine(() => {
    Exec.register("/proc/self/exe", Script { steps: steps + [:sleep(1h)] })
    _ = start_command("serve")
    wait(Duration.from_ms(elapsed + 900))
    expect look().stopped == "the daemon started"
    wait(1s)
    expect look().stopped == "the motor helper isn't answering"
  })
}

test "a helper that answers too seldom has failed once it's ten seconds behind" {
  trickle: List<ScriptStep> = [:sleep(500ms), :stdout("0\n")]
  with_machine(() => {
    Exec.register("/proc/self/exe", Script { steps: List.filled(40, trickle).join([]) })
    _ = start_command("serve")
    wait(10.3s)
    expect look().stopped == "the daemon started"
    wait(200ms)
    expect look().stopped == "the motor helper isn't answering"
  })
}
