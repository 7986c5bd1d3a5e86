// What the scenes share. A scene is a test that runs the real main on a simulated machine, where
// every process is number 2. Its file needs the line `with scenarios, Bench = Recorder.new()`.
import server/scenarios { HostProcess, start_command, wait }
import ./bench { Bench }
import ./main
import ./programs { Program, join, reset }

// The machine has two helpers: `--helper bench`, and the built-in one, which is a copy of main.
pub fn with_machine(scene: fn()) {
  scenarios.run(
    main.main,
    autostart: false,
    other_programs: name => if name == "bench" { bench.run() } else { main.main() },
    scene,
  )
}

pub fn start_daemon(options: Str = "") -> HostProcess {
  server = start_command("serve {options}")
  wait(100ms)
  server
}

// The daemon has just started, and Bench has its frames.
pub fn with_stopped_robot(scene: fn(HostProcess)) {
  with_machine(() => scene(start_daemon("--helper bench")))
}

// The same, after a reset.
pub fn with_running_robot(scene: fn(HostProcess)) {
  with_stopped_robot(server => {
    expect reset() == "ok"
    scene(server)
  })
}

// A running robot with the built-in helper, whose arm and wheels move. Bench has no frames.
pub fn with_simulator(scene: fn(HostProcess)) {
  with_machine(() => {
    server = start_daemon()
    expect reset() == "ok"
    scene(server)
  })
}

// Returns a program that has these powers, just after a tick. Its requests last another 900 ms.
pub fn under_way(
  who: Str = "joystick ann",
  powers: (Int, Int, Int) = (50, 50, 50),
  socket: Path = "robot.sock",
) -> Program {
  program = join(who, socket)
  for _ in 0..10 {
    program.push(powers)
    wait(50ms)
  }

  expect next_frames(1) == [powers]
  program
}

// Returns the powers in the frames from that time on: the left wheel's, the right's and the arm's.
pub fn powers_since(time: Int) -> List<(Int, Int, Int)> {
  Bench.since(time).map(frame => frame.powers())
}

// Waits, and returns the powers in the frames that came meanwhile.
pub fn powers_during(time: Duration) -> List<(Int, Int, Int)> {
  from = Bench.latest().at + 1
  wait(time)
  powers_since(from)
}

// Waits for this many more frames, and returns their powers.
pub fn next_frames(count: Int) -> List<(Int, Int, Int)> {
  from = Bench.latest().at + 1
  while Bench.since(from).size < count { wait(1ms) }
  powers_since(from)
}

// Returns the powers without their repeats.
pub fn changes<T: Equal>(take powers: List<T>) -> List<T> {
  powers.dedup()
  powers
}

// Returns the log since the first reset, without its times.
pub fn story(server: HostProcess) -> List<Text> {
  server.stderr().lines()[4..].filter_map(line => copy line.cut(' ').1)
}

// Returns the causes of the stops in the log.
pub fn stops(server: HostProcess) -> List<Text> {
  server.stderr().lines().filter_map(line => copy line.cut_text(" stopped: ").1)
}
