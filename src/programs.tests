// What a scene says to the daemon's socket.
import json
import net
import streams
import tasks
import server/scenarios { wait }
import ./status { Status }
import ./uptime

// A student's program, at the other end of the socket.
pub data Program { connection: net.Conn, lines: streams.LineReader }

pub fn connect(socket: Path = "robot.sock") -> Program {
  Program { connection: net.connect_at(socket), lines: streams.LineReader.new(4096) }
}

pub fn join(who: Str, socket: Path = "robot.sock") -> Program {
  var program = connect(socket)
  expect program.ask("hello {who}") == "ok"
  program
}

pub fn Program.say(self, line: Str) { @connection.add("{line}\n") }

pub fn Program.reply(edit self, patience: Duration = 1s) -> Text {
  expect tasks.limit_waits(patience, () => @connection.next_line(edit @lines))
  @lines.line().utf8_lossy()
}

pub fn Program.ask(edit self, line: Str, patience: Duration = 1s) -> Text {
  @say(line)
  @reply(patience)
}

// Asks for this during the next second.
pub fn Program.request(self, what: Str) { @say("{what} {uptime.now() + 1000}") }

pub fn Program.is_connected(self) -> Bool { Net.peek(@connection) is :quiet }

// Asks for each part that's to move, by the powers of the left wheel, the right and the arm.
pub fn Program.push(self, powers: (Int, Int, Int)) {
  (left, right, arm) = powers
  if (left, right) != (0, 0) { @request("wheels {left} {right}") }
  if arm != 0 { @request("arm {arm}") }
}

pub fn ask_once(line: Str, patience: Duration = 1s) -> Text {
  var program = connect()
  program.ask(line, patience)
}

pub fn reset(socket: Path = "robot.sock") -> Text {
  wait(2ms)
  var program = connect(socket)
  program.ask("reset {uptime.now()}")
}

pub fn look(patience: Duration = 1s) -> Status {
  json.decode<Status>(ask_once("status", patience).trim_prefix("ok "))
}
