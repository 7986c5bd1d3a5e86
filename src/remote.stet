// The commands that talk to a running daemon.
import error
import net
import streams
import system
import tasks
import ./journal
import ./motors { Lease, Power, Time, Wheels }
import ./protocol { Message, Name }
import ./requests { Source }
import ./robot
import ./status { Status }
import ./turns { Length, Scope }
import ./uptime

const patience = 2s

// `drive` renews its requests several times in each lifetime, so that one late renewal goes unfelt.
const renew_every = 50ms
const lifetime_ms = 250

type Link { connection: net.Conn, lines: streams.LineReader }

fn Link.open(socket: Path) -> Link {
  connection = tasks.limit_waits(patience, () => net.connect_at(socket)) catch e {
    fail error.other("can't reach the daemon: {e}")
  }

  Link { connection, lines: streams.LineReader.new(system.no_limit) }
}

// Sends them in one write.
fn Link.send(self, messages: [Message]) {
  lines = messages.map(message => message.line()).join("")
  tasks.limit_waits(patience, () => @connection.add(lines)) catch e {
    fail error.other("the daemon isn't listening: {e}")
  }
}

// Returns what follows the "ok" of the next reply, and fails with any refusal.
fn Link.ask(edit self, message: Message) -> Text {
  @send([message])
  has_reply = tasks.limit_waits(patience, () => @connection.next_line(edit @lines)) catch e {
    fail error.other("the daemon didn't answer: {e}")
  }

  if not has_reply { fail error.other("the daemon hung up") }
  reply = @lines.line().utf8_lossy()
  (verdict, rest) = reply.cut(' ')
  if verdict != "ok" {
    fail error.other("refused: {system.unquoted_line(rest else verdict)}")
  }

  rest else ""
}

fn Link.status(edit self) -> Status { Status.from_json(@ask(:status)) }

pub fn stop(socket: Path) {
  var link = Link.open(socket)
  _ = link.ask(:stop)
}

pub fn reset(socket: Path) {
  // A reset has to be from a later millisecond than the stop, even in `robot stop; robot reset`.
  _ = tasks.sleep(1ms)
  sent_at = uptime.now()

  var link = Link.open(socket)
  _ = link.ask(:reset(sent_at))
}

pub fn book(socket: Path, name: Name, source: Scope, length: Length) {
  var link = Link.open(socket)
  _ = link.ask(:book(name, source, length))
}

pub fn cancel(socket: Path, name: Name) {
  var link = Link.open(socket)
  _ = link.ask(:cancel(name))
}

pub fn show_status(socket: Path) {
  var link = Link.open(socket)
  for line in link.status().lines() { Console.line(system.unquoted_line(line)) }
}

// What to ask for. A part that's none is left to other programs.
pub data Course { source: Source, name: Name, wheels: Wheels?, arm: Power?, duration: Duration }

fn Course.requests(self, until: Time) -> List<Message> {
  var messages = List<Message>()
  if @wheels is some(power) { messages.push(:wheels(Lease { power, until })) }
  if @arm is some(power) { messages.push(:arm(Lease { power, until })) }
  messages
}

// Keeps asking until the time is up. Fails once it may not drive, so that it won't block a reset.
pub fn drive(socket: Path, course: Course) {
  var link = Link.open(socket)
  _ = link.ask(:hello(course.source, course.name))

  ends = uptime.now() + course.duration.ms()
  var until = 0
  while uptime.now() < ends {
    until = uptime.now() + lifetime_ms
    link.send(course.requests(until))
    if obstacle(link.status(), course) is some(why) {
      fail error.other("{system.unquoted_line(why)}")
    }

    if tasks.sleep(min(renew_every, Duration.from_ms(ends - uptime.now()))) is not :woke { return }
  }

  if uptime.now() < until { link.let_go(course) }
}

// Easing ends at a request's deadline, and can take longer than `lifetime_ms`. The longer requests
// go in one write with their releases, so a freeze can't leave them driving.
fn Link.let_go(self, course: Course) {
  last_requests = course.requests(uptime.now() + robot.max_request_ms)

  // A daemon that has hung up has cut the power already.
  @send(last_requests + [:release(:wheels), :release(:arm)]) catch _ {}
}

// Returns why the program may not drive, or none if it may.
fn obstacle(status: Status, course: Course) -> Text? {
  if status.stopped is some(why) { return "the robot is stopped: {why}" }
  if status.turns.first() is some(turn) and not turn.lets_in(course.name, course.source) {
    return "it's {journal.describe_turn(turn.name, turn.source)}"
  }

  if not status.held.is_empty() {
    parts = status.held.map(part => part.name).join(" and the ")
    return "held for the {parts}, as this program wasn't at neutral when a turn ended"
  }

  none
}
