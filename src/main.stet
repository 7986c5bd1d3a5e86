// robot COMMAND
import cli
import io
import ./daemon
import ./simulator

// Decides who drives a practice robot.
data Options {
  socket: cli.File?,  // the daemon's socket, if it isn't robot.sock
  command: Command,
}

type Command =
  | serve(Serve)  // run the daemon, which starts with the robot stopped
  | motors        // be the built-in motor helper, which simulates a robot

data Serve {
  helper: cli.Setting?,  // the motor helper to run, in place of the built-in simulator
}

Options is cli.Cli { socket as "--socket PATH", command as "COMMAND" }
Serve is cli.Cli { helper as "--helper PROGRAM" }

fn run(options: Options) {
  socket: Path = if options.socket is some(file) { file.path() } else { "robot.sock" }
  match options.command {
    :serve(serve) => daemon.serve(socket, serve.helper)
    :motors => simulator.run()
  }
}

fn main() -> u8 {
  options = cli.read<Options>("robot") catch e { return cli.report(e) }
  run(options) catch e { return io.report(1, "robot: {e}") }

  0
}
