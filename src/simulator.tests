// Obeys each frame at its time, and returns the reading after the last.
fn reading_after(frames: [(Time, Str)]) -> Text {
  var simulator = Simulator {}
  for (now, line) in frames {
    simulator.obey(helper_protocol.parse_frame(line) else panic("not a frame"), now)
  }

  helper_protocol.reading_line(simulator.reading())
}

const rest = "0 0 0 0 0"

test "the robot turns left on the spot, and then drives that way" {
  expect reading_after([(0, "-50 50 9000 0 0"), (785, "50 50 9000 0 0"), (2785, rest)])
    == "0 x=0.00 y=1.00 heading=90\n"
}

test "each motor stops at its deadline, though no other frame comes" {
  expect reading_after([(0, "100 100 100 100 200"), (60_000, rest)])
    == "10 x=0.10 y=0.00 heading=0\n"
}

test "a frame that arrives after its deadline moves nothing" {
  expect reading_after([(500, "100 100 100 100 100"), (600, rest)]) == "0 x=0.00 y=0.00 heading=0\n"
}

test "the arm stops at each end of its travel" {
  expect reading_after([(0, "0 0 0 100 9000"), (9000, rest)]).starts_with("100 ")
  expect reading_after([(0, "0 0 0 -100 9000"), (9000, rest)]).starts_with("0 ")
}
