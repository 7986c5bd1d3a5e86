// The lines that programs send to the daemon's socket. README.md describes them.
import ./helper_protocol { parse_power }
import ./motors { Lease, PartName, Power, Time, Wheels }
import ./requests { Source }
import ./turns { Length, Scope }

pub const max_line_bytes = 256

const name_bytes = ascii_set_where(c => c is 'a'..='z' | 'A'..='Z' | '0'..='9' | '-' | '_' | '.')

pub type Name = Text
  where 1 <= it.size <= 32 and it.skip(0, name_bytes) == it.size,
    "must be 1 to 32 letters, digits, dots, dashes or underscores"

pub type Message =
  | hello(Source, Name)
  | wheels(Lease<Wheels>)
  | arm(Lease<Power>)
  | release(PartName)
  | stop
  | reset(sent_at: Time)
  | book(Name, Scope, Length)
  | cancel(Name)
  | status

pub table Mistake | text: Str {
  unknown         | "expected hello, wheels, arm, release, stop, reset, book, cancel or status"
  hello           | "expected hello joystick|autonomous|test NAME, with a name of 1 to 32 letters, digits, dots, dashes or underscores"
  wheels          | "expected wheels LEFT RIGHT UNTIL, in whole numbers, with powers from -100 to 100"
  arm             | "expected arm POWER UNTIL, in whole numbers, with a power from -100 to 100"
  release         | "expected release wheels, or release arm"
  reset           | "expected reset NOW, in whole milliseconds since the machine started"
  book            | "expected book NAME joystick|autonomous|test|any MS, with a name as in hello, and from 1000 to 600000 ms"
  cancel          | "expected cancel NAME, with a name as in hello"
  too_long        | "the line is too long"
  too_busy        | "other programs are sending too much to tell whether they're at neutral"
  no_hello        | "say hello first"
  second_hello    | "this connection has already said hello"
}

pub fn is_stop(word: [u8]) -> Bool { word.equals_no_case_ascii("stop") }

pub fn parse(line: [u8]) -> Message {
  words = line.words().list()

  // A stop is never refused for its capitals, or for what follows it.
  if words.first() is some(first) and is_stop(first) { return :stop }
  if line.size > max_line_bytes { fail Mistake.too_long }

  verb = words.first() else fail Mistake.unknown
  rest = words[1..]
  match verb {
    "hello" => parse_hello(rest) else fail Mistake.hello
    "wheels" => :wheels(parse_wheels(rest) else fail Mistake.wheels)
    "arm" => :arm(parse_arm(rest) else fail Mistake.arm)
    "release" if rest is ["wheels"] => :release(:wheels)
    "release" if rest is ["arm"] => :release(:arm)
    "release" => fail Mistake.release
    "reset" => :reset(parse_reset(rest) else fail Mistake.reset)
    "book" => parse_book(rest) else fail Mistake.book
    "cancel" if rest is [name] => :cancel(parse_name(name) else fail Mistake.cancel)
    "cancel" => fail Mistake.cancel
    "status" => :status
    else => fail Mistake.unknown
  }
}

fn parse_hello(words: [[u8]]) -> Message? {
  [source, name] = words else return none
  :hello(try Source.from_name(try source.utf8()), try parse_name(name))
}

fn parse_name(word: [u8]) -> Name? { Name.of(try word.utf8()) }

fn parse_wheels(words: [[u8]]) -> Lease<Wheels>? {
  [left, right, until] = words else return none
  power = Wheels { left: try parse_power(left), right: try parse_power(right) }
  Lease { power, until: try until.to_int() }
}

fn parse_arm(words: [[u8]]) -> Lease<Power>? {
  [power, until] = words else return none
  Lease { power: try parse_power(power), until: try until.to_int() }
}

fn parse_reset(words: [[u8]]) -> Time? {
  [sent_at] = words else return none
  sent_at.to_int()
}

fn parse_book(words: [[u8]]) -> Message? {
  [name, source, ms] = words else return none
  scope = try Scope.from_name(try source.utf8())
  :book(try parse_name(name), scope, try Length.of(try ms.to_int()))
}

pub fn Message.line(self) -> Text {
  match self {
    :hello(source, name) => "hello {source.name} {name}\n"
    :wheels(lease) => "wheels {lease.power.left} {lease.power.right} {lease.until}\n"
    :arm(lease) => "arm {lease.power} {lease.until}\n"
    :release(part) => "release {part.name}\n"
    :stop => "stop\n"
    :reset(sent_at) => "reset {sent_at}\n"
    :book(name, source, length) => "book {name} {source.name} {length}\n"
    :cancel(name) => "cancel {name}\n"
    :status => "status\n"
  }
}
