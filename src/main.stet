// robot COMMAND
import cli
import io
import ./controller { Controller }
import ./daemon
import ./helper { Helper }
import ./motors { Power, Wheels }
import ./protocol { Name, is_stop }
import ./remote
import ./requests { Source }
import ./robot { Robot }
import ./simulator
import ./socket_file { SocketFile }
import ./turns { Scope }
import ./uptime

// The acceleration limit is for one tick, so those that can power a motor are at least 20 ms apart
// by the clock. A stop and a reset tick sooner, with the robot at rest.
claim before Robot.tick(state, now, _) { now >= state.ticked_at + 20 or state.is_at_rest() }
claim before Robot.tick(_, now, _) { last uptime.now returned now }

// The helper is only sent what the latest tick worked out.
claim before Helper.send(_, frame) {
  last Robot.tick(state, _, _) returned _ and frame == state.frame()
}

// A helper that's four frames behind, or has yet to answer, is told to cut the power.
claim before Helper.send(running, frame) {
  if running.unanswered >= 4 or running.reading is none { frame.is_off() }
}

// A tick that powers a motor has seen the socket at its path since the clock was read. Its frame
// lasts at most 100 ms from that reading, so no power outlasts the socket by more.
claim before Helper.send(_, frame) inside Controller.tick {
  frame.is_off() or (SocketFile.check returned true and uptime.now never called)
}

// A tick goes by the arm's height in the helper's latest answer.
claim before Robot.tick(_, _, arm_height) {
  if arm_height is some(height) {
    last Helper.listen(running) returned _ and running.reading?.height == height
  }
}

// A request or a reset reaches the rules as it was sent, so none gains time on the way.
claim before Robot.ask_wheels(_, request, now) {
  last protocol.parse returned :wheels(request.lease) and last uptime.now returned now
}

claim before Robot.ask_arm(_, request, now) {
  last protocol.parse returned :arm(request.lease) and last uptime.now returned now
}

claim before Robot.reset(_, sent_at, now) {
  last protocol.parse returned :reset(sent_at) and last uptime.now returned now
}

// So does a booking or a cancel.
claim before Robot.book(_, turn, now) {
  last protocol.parse returned :book(name, source, length)
    and turn.name == name
    and turn.source == source
    and turn.ms_left == length
    and last uptime.now returned now
}

claim before Robot.cancel(_, name, now) {
  last protocol.parse returned :cancel(named) and name == named and last uptime.now returned now
}

// Whether a request had expired when it was released goes by the same clock.
claim before Robot.release(_, _, _, now, _) { last uptime.now returned now }

// Decides who drives a practice robot.
data Options {
  socket: Text?,  // the daemon's socket, if it isn't robot.sock
  command: Command,
}

type Command =
  | serve(Serve)             // run the daemon, which starts with the robot stopped
  | drive(Drive)             // ask for the wheels, the arm or both
  | stop(words: List<Word>)  // stop the robot until someone resets it
  | reset                    // end a stop, if every input is at neutral
  | book(name: Name, Book)   // add a turn to the end of the line
  | cancel(name: Name)       // remove all of a name's turns
  | status                   // show who has control, and why
  | motors                   // be the built-in motor helper, which simulates a robot

// Someone in a hurry may say more after stop, which is ignored.
type Word = Text where not it.starts_with("-"), "can't start with a dash"

data Serve {
  helper: Text?,  // the motor helper to run, in place of the built-in simulator
}

data Drive {
  source: Source = :test,   // what kind of program to be
  name: Name = "drive",     // what the log should call it
  wheels: (Power, Power)?,  // the power for each side, from -100 to 100
  arm: Power?,              // the power for the arm, where positive is up
  duration: Span = 1s,      // how long to keep asking
} where wheels is not none or arm is not none, "give --wheels, --arm or both"

type Span = Duration where it > 0s, "must be more than 0s"

data Book {
  source: Scope = :any,  // which of that name's programs to let in
  duration: TurnSpan,    // how long the turn lasts, from 1s to 10m
}

type TurnSpan = Duration where 1s <= it <= 10m, "must be from 1s to 10m"

Options is cli.Cli { socket as "--socket PATH", command as "COMMAND" }
Serve is cli.Cli { helper as "--helper PROGRAM" }
Book is cli.Cli { source as "--as SOURCE", duration as "--for DURATION" }

Drive is cli.Cli {
  source as "--as SOURCE"
  name as "--name NAME"
  wheels as "--wheels LEFT RIGHT"
  arm as "--arm POWER"
  duration as "--for DURATION"
}

// Only cli.read can make a path or a program that the limits allow, but it can't be given a line
// that has been rewritten. So it just picks out the socket and the helper, once the line has parsed
// as Options. Keep this type plain. With a `where` or a generic field, `stet review` loses track of
// --socket, and reports that any argument may name a file or a host.
data Places {
  socket: cli.File?,
  helper: cli.Setting?,
  words: List<Text>,  // any other command, as it was typed
  command: CommandWithOptions?,
}

// The limits read the line for themselves, by Places, and deny a socket that comes after an option
// that it lacks. So every option has to be declared there, and not passed over as a cli.AnyText.
type CommandWithOptions = drive(Drive) | book(name: Name, Book)

Places is cli.Cli { words as "WORDS", command as "COMMAND" }

fn Drive.course(self) -> remote.Course {
  wheels = @wheels.map(((left, right)) => Wheels { left, right })
  remote.Course { source: @source, name: @name, wheels, arm: @arm, duration: @duration }
}

// The line is tried as it was typed first, since STOP may be someone's name.
fn parse_options(typed: [Str]) -> Options {
  cli.parse<Options>("robot", typed) catch e {
    cli.parse<Options>("robot", with_plain_stop(typed, e.reason))
  }
}

// A stop may be in any capitals, and may follow `--`. Returns it as cli would take it.
fn with_plain_stop(typed: [Str], refusal: cli.StopReason) -> List<Str> {
  var words = typed.map(word => if is_stop(word) { "stop" } else { word })
  if refusal is :missing_command
      and words.find("--") is some(at)
      and words.get(at + 1) == "stop"
      and words[at + 1..].all(word => Word.of(word) is not none) {
    words.swap(at, at + 1)
  }

  words
}

fn run(command: Command, places: Places) {
  socket: Path = if places.socket is some(file) { file.path() } else { "robot.sock" }
  match command {
    :serve(_) => daemon.serve(socket, places.helper)
    :drive(drive) => remote.drive(socket, drive.course())
    :stop(_) => remote.stop(socket)
    :reset => remote.reset(socket)
    :book(name, book) => remote.book(socket, name, book.source, book.duration.ms())
    :cancel(name) => remote.cancel(socket, name)
    :status => remote.show_status(socket)
    :motors => simulator.run()
  }
}

fn main() -> u8 {
  options = parse_options(Env.args().map(word => word[..])) catch e { return cli.report(e) }
  places = cli.read<Places>("robot") catch e { return cli.report(e) }
  run(options.command, places) catch e {
    // The daemon has logged this one, and saying it again could wait for a log that nobody reads.
    if e is daemon.SocketGone(_) { return 1 }
    return io.report(1, "robot: {e}")
  }

  0
}
