// Runs the daemon with generated helpers that fall behind, and answer in fits and starts.
import exec { Script, ScriptStep }
import server/scenarios { start_command, wait }
import ./bench { Bench, Recorder }
import ./programs { look }
import ./scenes { with_machine }

with scenarios, Bench = Recorder.new()

table Pause | ms: Int {
  one_tick  | 20
  half      | 500
  nearly_1s | 900
}

// How many of the frames that are waiting it answers.
table Share | percent: Int {
  one       | 0
  half      | 50
  all       | 100
}

test "a helper has failed only once it's silent for a second, however it fell behind" (
  bursts: [(Pause, Share); 4],
  has_long_notes: Bool,
) {
  answer = "0 {"x".repeat(if has_long_notes { 250 } else { 0 })}\n"
  var elapsed = each(0, 1500, 5400), answered = 0  // None gets ten seconds behind.
  var steps: List<ScriptStep> = [:sleep(Duration.from_ms(elapsed))]
  for (pause, share) in bursts {
    elapsed += pause.ms
    count = max((elapsed / 20 - answered) * share.percent / 100, 1)
    answered += count
    steps.append([:sleep(Duration.from_ms(pause.ms)), :stdout(answer.repeat(count))])
  }

  with_machine(() => {
    Exec.register("/proc/self/exe", Script { steps: steps + [:sleep(1h)] })
    _ = start_command("serve")
    wait(Duration.from_ms(elapsed + 900))
    expect look().stopped == "the daemon started"
    wait(1s)
    expect look().stopped == "the motor helper isn't answering"
  })
}

test "a helper that answers too seldom has failed once it's ten seconds behind" {
  trickle: List<ScriptStep> = [:sleep(500ms), :stdout("0\n")]
  with_machine(() => {
    Exec.register("/proc/self/exe", Script { steps: List.filled(40, trickle).join([]) })
    _ = start_command("serve")
    wait(10.3s)
    expect look().stopped == "the daemon started"
    wait(200ms)
    expect look().stopped == "the motor helper isn't answering"
  })
}
