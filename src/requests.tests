// Each request is its sender's id, its source and its deadline.
fn arrived(requests: [(Int, Source, Time)]) -> Requests<Int> {
  var all = Requests<Int>.new()
  for (id, source, until) in requests {
    sender = Sender { id, source, name: "ann", process: 1 }
    all.put(Request { sender, lease: Lease { power: 50, until } })
  }

  all
}

fn Requests.winner<P: Copy>(self, now: Time, holder_id: Int? = none) -> (Int, Merit)? {
  chosen = try @choose(holder_id, Turns.new(), now)
  (chosen.sender.id, @merit_of(chosen.sender, holder_id, Turns.new(), now))
}

test "control passes down the priorities as requests run out" {
  all = arrived([(1, :autonomous, 200), (2, :joystick, 100), (3, :test, 300)])
  expect all.winner(59) == (2, :priority)
  expect all.winner(60, holder_id: 2) == (1, :priority)
  expect all.winner(160, holder_id: 1) == (3, :alone)
  expect all.winner(260, holder_id: 3) is none
}

test "a higher priority takes control from the holder" {
  expect arrived([(1, :test, 500), (2, :autonomous, 500)]).winner(0, holder_id: 1) == (2, :priority)
}

test "among equals the holder keeps control, or else the latest to arrive gets it" {
  all = arrived([(1, :test, 900), (2, :test, 500), (3, :test, 800), (2, :test, 500)])
  expect all.winner(0) == (2, :freshest)
  expect all.winner(0, holder_id: 1) == (1, :incumbent)
  expect all.winner(500, holder_id: 2) == (3, :freshest)
}

test "a request replaces its sender's last one, even if that would have lasted longer" {
  expect arrived([(1, :joystick, 900), (1, :joystick, 100)]).winner(100) is none
}

test "a withdrawn request isn't chosen" {
  var all = arrived([(1, :joystick, 900), (2, :test, 900)])
  all.withdraw(1)
  expect all.winner(0, holder_id: 1) == (2, :alone)
}
