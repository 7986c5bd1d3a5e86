// What the scenes share. A scene is a test that runs the real main on a simulated machine, where
// every process is number 2. Its file needs the line `with scenarios, Bench = Recorder.new()`.
import server/scenarios { HostProcess, start_command, wait }
import ./bench
import ./main
import ./programs { reset }

// The machine has two helpers: `--helper bench`, and the built-in one, which is a copy of main.
pub fn with_machine(scene: fn()) {
  scenarios.run(
    main.main,
    autostart: false,
    other_programs: name => if name == "bench" { bench.run() } else { main.main() },
    scene,
  )
}

pub fn start_daemon(options: Str = "") -> HostProcess {
  server = start_command("serve {options}")
  wait(100ms)
  server
}

// The daemon has just started, and Bench has its frames.
pub fn with_stopped_robot(scene: fn(HostProcess)) {
  with_machine(() => scene(start_daemon("--helper bench")))
}

// The same, after a reset.
pub fn with_running_robot(scene: fn(HostProcess)) {
  with_stopped_robot(server => {
    expect reset() == "ok"
    scene(server)
  })
}

// A running robot with the built-in helper, whose arm and wheels move. Bench has no frames.
pub fn with_simulator(scene: fn(HostProcess)) {
  with_machine(() => {
    server = start_daemon()
    expect reset() == "ok"
    scene(server)
  })
}

// Returns the log since the first reset, without its times.
pub fn story(server: HostProcess) -> List<Text> {
  server.stderr().lines()[4..].filter_map(line => copy line.cut(' ').1)
}

// Returns the causes of the stops in the log.
pub fn stops(server: HostProcess) -> List<Text> {
  server.stderr().lines().filter_map(line => copy line.cut_text(" stopped: ").1)
}
