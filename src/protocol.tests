test "every message reads back" (message: Message) { expect parse(message.line()) == message }

test "a request has its powers in order, and then its deadline" {
  expect parse("wheels  -100 +7\t5000\r")
    == :wheels(Lease { power: Wheels { left: -100, right: 7 }, until: 5000 })
  expect parse("arm 100 5000") == :arm(Lease { power: 100, until: 5000 })
}

test "a stop is taken in any capitals, whatever follows it" (rest: List<u8>) {
  expect parse(concat([each("stop ", " STOP ", "Stop\t"), rest])) == :stop
}

test "a mistake is refused, and never rounded or capped" {
  expect parse(each("", "go", "stopwatch")) fails Mistake.unknown
  expect parse(each("hello test", "hello boss ann", "hello test a;b")) fails Mistake.hello
  expect parse("hello test {"a".repeat(33)}") fails Mistake.hello
  expect parse(each("wheels 1 2", "wheels 101 0 9", "wheels 0.5 0 9")) fails Mistake.wheels
  expect parse(each("arm -101 9", "arm 1 2 3", "arm 1 99999999999999999999")) fails Mistake.arm
  expect parse(each("release", "release legs")) fails Mistake.release
  expect parse(each("reset", "reset now")) fails Mistake.reset
  expect parse(
    each("book a;b any 1000", "book ann any 1s", "book ann any 1000 2")
  ) fails Mistake.book
  expect parse(each("cancel", "cancel a;b", "cancel ann bo")) fails Mistake.cancel
}

test "any bytes are a message or a mistake" (verb: Mistake, rest: List<u8>) {
  _ = parse(concat([verb.name, " ", rest])) catch Mistake(_) {}
}

test "a line may have 256 bytes and a name 32, but a stop may be any length" {
  expect parse("status".pad_end(256)) == :status
  expect parse("status".pad_end(257)) fails Mistake.too_long
  expect parse("stop".pad_end(257)) == :stop
  expect parse("hello test {"a".repeat(32)}") is :hello(:test, _)
}
