// Has the helper fall behind while equals ask for opposite things.
import server/scenarios { wait }
import ./bench { Bench, Recorder }
import ./programs { Program, join }
import ./scenes { changes, powers_since, with_running_robot }

with scenarios, Bench = Recorder.new()

// Ann asks for 60 on every motor, and bo for -60. His requests are always the later ones.
data Rivals { ann: Program, bo: Program }

fn Rivals.play(self, time: Duration) {
  for _ in 0..time.ms() / 50 {
    @ann.push((60, 60, 60))
    wait(5ms)
    @bo.push((-60, -60, -60))
    wait(45ms)
  }
}

// Ann drives until the helper falls behind, and `meanwhile` runs once the power is cut. Returns the
// powers from her last full frame on, without their repeats.
fn powers_around_pause(source: Str, meanwhile: fn(Rivals)) -> List<(Int, Int, Int)> {
  var powers = List<(Int, Int, Int)>()
  with_running_robot(_ => {
    rivals = Rivals { ann: join("{source} ann"), bo: join("{source} bo") }
    rivals.ann.push((60, 60, 60))
    wait(50ms)
    rivals.play(300ms)

    paused_at = Bench.latest().at
    Bench.set_lag(100)
    rivals.play(150ms)
    meanwhile(rivals)
    rivals.play(50ms)
    Bench.set_lag(0)
    rivals.play(400ms)
    powers = powers_since(paused_at)
  })

  changes(powers)
}

// Returns ann's power, a cut, and a ramp to 60 in these directions.
fn cut_and_ramp(wheels: Int, arm: Int) -> List<(Int, Int, Int)> {
  [(60, 60, 60)]
    + List.filled_by(13, step => (5 * step * wheels, 5 * step * wheels, 5 * step * arm))
}

test "a driver that keeps asking keeps both parts through a pause of the helper" {
  expect powers_around_pause("joystick", _ => {}) == cut_and_ramp(wheels: 1, arm: 1)
}

test "a driver that releases a part during the pause loses it, though she asks again first" {
  (part, wheels, arm) = each(("wheels", -1, 1), ("arm", 1, -1))
  expect powers_around_pause("joystick", rivals => rivals.ann.say("release {part}"))
    == cut_and_ramp(wheels, arm)
}

test "a higher priority that starts asking during the pause takes over" {
  var newcomers = List<Program>()
  powers = powers_around_pause("autonomous", _ => {
    newcomers.push(join("joystick cy"))
    newcomers[0].request("wheels -60 -60")
  })

  expect powers == cut_and_ramp(wheels: -1, arm: 1)
}
