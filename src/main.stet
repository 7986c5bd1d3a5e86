// robot COMMAND
import cli
import io
import ./simulator

// Decides who drives a practice robot.
data Options { command: Command }

type Command =
  | motors  // be the built-in motor helper, which simulates a robot

Options is cli.Cli { command as "COMMAND" }

fn run(options: Options) {
  match options.command {
    :motors => simulator.run()
  }
}

fn main() -> u8 {
  options = cli.read<Options>("robot") catch e { return cli.report(e) }
  run(options) catch e { return io.report(1, "robot: {e}") }

  0
}
