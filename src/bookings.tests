// Has students take turns, with the real main on a simulated machine.
import tasks
import server/scenarios { CommandResult, run_command, start_command, wait }
import ./bench { Bench, Recorder }
import ./programs { Program, ask_once, join, look, reset }
import ./scenes { changes, start_daemon, story, with_running_robot, with_stopped_robot }
import ./turns { Turn }
import ./uptime

with scenarios, Bench = Recorder.new()

fn book(turn: Str) { expect ask_once("book {turn}") == "ok" }

// A program that keeps renewing its requests while the club plays.
data Player { program: Program, requests: List<Text> }

fn player(who: Str, take requests: List<Text>) -> Player { Player { program: join(who), requests } }

// Returns the left wheel's power in each frame that came meanwhile.
fn play(club: [Player], time: Duration) -> List<Int> {
  last = Bench.latest()
  ends = uptime.now() + time.ms()
  while uptime.now() < ends {
    for member in club {
      for request in member.requests { member.program.say("{request} {uptime.now() + 250}") }
    }

    wait(50ms)
  }

  Bench.since(last.at + 1).map(frame => frame.left)
}

test "turns wait through a stop, outlast their connection, and go at a cancel or a restart" {
  with_stopped_robot(server => {
    for turn in ["ann any 5000", "bo test 1000", "ann joystick 600000"] { book(turn) }
    wait(2s)
    expect ask_once("status").contains(
      `"turns":[{"name":"ann","source":"any","ms_left":5000},`
        + `{"name":"bo","source":"test","ms_left":1000},`
        + `{"name":"ann","source":"joystick","ms_left":600000}]`
    )
    expect run_command("status").stdout.lines()[4..] == [
      "now: ann's turn, 5000 ms left",
      "then: bo's turn (test only), 1000 ms left",
      "then: ann's turn (joystick only), 600000 ms left",
    ]

    expect run_command("cancel ann") == CommandResult {}
    for name in ["ann", "Bo"] {
      expect run_command("cancel {name}")
        == CommandResult { exit_code: 1, stderr: "robot: refused: {name} has no turns\n" }
    }

    expect look().turns == [Turn { name: "bo", source: :test, ms_left: 1000 }]
    expect look().stopped == "the daemon started"

    server.signal(:term)
    expect server.wait_for_exit(1s) == 0
    _ = start_daemon("--helper bench")
    expect ask_once("status").contains(`"turns":[]`)
  })
}

test "a wrong booking or cancel is refused" {
  with_stopped_robot(_ => {
    for turn in ["ann any 999", "ann any 600001", "ann boss 1000", "ann 1000"] {
      expect ask_once("book {turn}").starts_with("error expected book NAME")
    }

    expect ask_once("cancel").starts_with("error expected cancel NAME")
    for options in [
      "ann --for 11m",
      "ann",
      "ann --for 999ms",
      "ann --for 1s --as boss",
      "a;b --for 1s",
    ] {
      expect run_command("book {options}").exit_code == 2
    }

    expect run_command("cancel").exit_code == 2 and look().turns.is_empty()
  })
}

test "the line holds sixteen turns" {
  (options, turn) = each(
    ("--for 1m", Turn { name: "ann", source: :any, ms_left: 60_000 }),
    ("--for 1s --as any", Turn { name: "ann", source: :any, ms_left: 1000 }),
    ("--for 10m --as test", Turn { name: "ann", source: :test, ms_left: 600_000 }),
  )

  with_stopped_robot(_ => {
    for _ in 0..16 { expect run_command("book ann {options}") == CommandResult {} }
    expect run_command("book ann {options}")
      == CommandResult { exit_code: 1, stderr: "robot: refused: the line is full, with 16 turns\n" }
    expect look().turns == List.filled(16, turn)
  })
}

test "the log tells of each booking and cancel, and each turn's start and end" {
  with_running_robot(server => {
    for turn in ["ann any 1000", "ann any 1000", "bo test 5000", "cy any 1000"] { book(turn) }
    expect ask_once("cancel cy") == "ok" and ask_once("cancel cy") == "error cy has no turns"
    wait(3s)
    expect ask_once("cancel bo") == "ok"
    expect story(server)[..11] == [
      "process 2 booked ann's turn for 1000 ms",
      "ann's turn started, with 1000 ms left",
      "process 2 booked ann's turn for 1000 ms",
      "process 2 booked bo's turn (test only) for 5000 ms",
      "process 2 booked cy's turn for 1000 ms",
      "process 2 canceled cy's turns",
      "ann's turn ended, with 0 ms left",
      "ann's turn started, with 1000 ms left",
      "ann's turn ended, with 0 ms left",
      "bo's turn (test only) started, with 5000 ms left",
      "process 2 canceled bo's turns",
    ]
    expect story(server)[11..] is [last] and last.starts_with("bo's turn (test only) ended")
  })
}

test "a freeze that stops the robot doesn't use up a turn" {
  with_running_robot(server => {
    book("ann any 5000")
    wait(1s)
    server.signal(:stop)
    wait(6s)
    server.signal(:cont)
    expect look().stopped == "the daemon was frozen or asleep"
    expect look().turns is [Turn { name: "ann", ms_left: 3980..=4020, .. }]
  })
}

test "a program that's shut out can stop the robot and block its reset, and the turn waits" {
  with_running_robot(_ => {
    var club = [player("autonomous ann", ["wheels 60 60"]), player("joystick bo", ["wheels 30 30"])]
    book("ann any 5000")
    expect play(club, 1s).last() == 60
    expect club[1].program.ask("stop") == "ok"
    wait(10ms)
    expect play(club, 3s).all(power => power == 0)
    left = look().turns[0].ms_left
    expect 3980 <= left <= 4000

    club[0].program.say("release wheels")
    expect reset() == "error joystick bo (process 2) isn't at neutral"
    club[1].program.request("wheels 0 0")
    expect reset() == "ok"
    wait(Duration.from_ms(left - 30))
    expect look().turns.size == 1
    wait(50ms)
    expect look().turns.is_empty()
  })
}

test "drive exits when it's shut out, and drives in its own turn" {
  with_running_robot(server => {
    bo = start_command("drive --name bo --wheels 50 50 --for 5s")
    wait(500ms)
    expect run_command("book ann --for 3s") == CommandResult {}
    expect bo.wait_for_exit(60ms) == 1 and bo.stderr() == "robot: it's ann's turn\n"

    ann = start_command("drive --name ann --wheels 50 50 --for 1s")
    wait(500ms)
    expect Bench.latest().powers() == (50, 50, 0) and ann.wait_for_exit(600ms) == 0
    expect server.stderr().contains("test bo (process 2) was shut out by ann's turn")
  })
}

// Returns the powers from one to the other, five points apart.
fn slope(from: Int, to: Int) -> List<Int> {
  List.filled_by((to - from).abs() / 5 + 1, step => from + 5 * step * (to - from).sign())
}

fn Player.is_held_for(edit self, parts: Str) -> Bool {
  @program.ask("status").contains(`"held":` + parts)
}

test "a turn gets past a joystick at rest, which takes over again afterward" {
  with_running_robot(server => {
    var club = [player("joystick bo", ["wheels 0 0"]), player("autonomous ann", ["wheels 60 60"])]
    expect changes(play(club, 100ms)) == [0]
    expect run_command("book ann --for 2s") == CommandResult {}
    _ = play(club, 1950ms)
    expect changes(Bench.since(0).map(frame => frame.left)) == slope(0, 60)
    expect changes(play(club, 1s)) == slope(60, 0)
    expect club[0].is_held_for("[]") and club[1].is_held_for("[]")
    expect not server.stderr().contains("held")
  })
}

test "a turn takes a part from an equal that had it first, and the status says why each had it" {
  with_running_robot(_ => {
    club = [player("joystick ann", ["arm 10"]), player("joystick bo", ["arm -10"])]
    _ = play(club[..1], 100ms)
    _ = play(club, 100ms)
    expect run_command("status").stdout.lines()[2]
      == "arm 10: joystick ann (process 2), ahead of its equals, as it already had control"

    booked_at = uptime.now()
    expect run_command("book bo --for 1m") == CommandResult {}
    _ = play(club, 200ms)
    expect changes(Bench.since(booked_at - 20).map(frame => frame.arm)) == slope(10, -10)
    expect run_command("status").stdout.lines()[2]
      == "arm -10: joystick bo (process 2), the best of those that may drive"
  })
}

test "a program that comes back is held for the part that it asks to move, until it lets go" {
  with_running_robot(server => {
    var club = [player("autonomous bo", ["wheels 80 80", "arm 0"])]
    expect play(club, 500ms).last() == 80
    book("ann any 1000")
    expect changes(play(club, 1500ms)) == [0]
    expect story(server)[2..] == [
      "process 2 booked ann's turn for 1000 ms",
      "ann's turn started, with 1000 ms left",
      "wheels: nobody, as it's ann's turn; autonomous bo (process 2) was shut out by ann's turn",
      "arm: nobody, as it's ann's turn; autonomous bo (process 2) was shut out by ann's turn",
      "ann's turn ended, with 0 ms left",
      "autonomous bo (process 2) is held for the wheels, until it's at neutral",
      "wheels: nobody, as autonomous bo (process 2) is held",
      "arm: autonomous bo (process 2), the only live request",
    ]
    expect club[0].is_held_for(`["wheels"]`) and look().turns.is_empty() and look().held.is_empty()
    expect look().wheels_driver == "nobody, as autonomous bo (process 2) is held"

    expect club[0].program.ask("wheels 0 0 {uptime.now() + 5000}").starts_with("error a deadline")
    expect changes(play(club, 100ms)) == [0] and club[0].is_held_for(`["wheels"]`)

    club[0].program.say("release wheels")
    expect changes([0] + play(club, 500ms)) == slope(0, 80) and club[0].is_held_for("[]")
  })
}

test "one student's programs take turns, and neither takes over unasked" {
  with_running_robot(server => {
    var club = [
      player("autonomous ann", ["wheels 40 40"]),
      player("joystick ann", ["wheels -50 -50"]),
    ]
    book("ann autonomous 1000")
    book("ann joystick 2000")
    expect changes([0] + play(club, 1200ms)) == slope(0, 40) + [0]
    expect club[1].is_held_for(`["wheels"]`)

    club[1].program.request("wheels 0 0")
    expect changes([0] + play(club, 2500ms)) == slope(0, -50) and look().turns.is_empty()
    expect changes(play(club[..1], 2s)) == [-50, 0]
    expect story(server).last()
      == "wheels: nobody, as autonomous ann (process 2) is held; "
        + "joystick ann (process 2) ran out of time"
  })
}

test "drive exits when it's held, and a new connection with its name isn't" {
  with_running_robot(server => {
    bo = start_command("drive --name bo --wheels 50 50 --arm 5 --for 5s")
    wait(500ms)
    expect ask_once("book ann any 1000\ncancel ann") == "ok"
    expect bo.wait_for_exit(60ms) == 1
    expect bo.stderr().starts_with("robot: held for the wheels and the arm")
    wait(20ms)
    expect story(server).count(line => line.ends_with("; test bo (process 2) was held")) == 2
    expect run_command("drive --name bo --wheels 50 50") == CommandResult {}
  })
}

test "however late students who book at once are run, no turn is lost and a stop holds" {
  with_running_robot(_ => {
    (replies, _) = simulate(only: [], () => {
      tasks.all(
        () => tasks.map_index(18, number => ask_once("book team{number} any 600000", patience: 1h)),
        () => { expect ask_once("stop", patience: 1h) == "ok" },
      )
    })

    status = look(patience: 1h)
    expect status.stopped is not none and status.turns.size == 16
    for number, reply in replies {
      is_booked = status.turns.any(turn => turn.name == "team{number}")
      expect reply == if is_booked { "ok" } else { "error the line is full, with 16 turns" }
    }
  })
}

type Name = ann | bo

type Mishap =
  | book(Name, turns.Scope)
  | cancel(Name)
  | play
  | fall_silent
  | freeze
  | refused_zero
  | other_zero

// This knows nothing of how holds work.
test "whatever turns follow, a program that was shut out and is never at neutral moves nothing" (
  mishaps: [Mishap; 8],
) {
  with_running_robot(server => {
    club = [player("autonomous bo", ["wheels 80 80", "arm -50"])]
    namesake = join("test bo")
    expect play(club, 400ms).last() == 80
    book("ann any 1000")
    shut_out_at = uptime.now()

    for mishap in mishaps {
      match mishap {
        :book(who, source) => book("{who.name} {source.name} 1000")
        :cancel(who) => _ = ask_once("cancel {who.name}")
        :play => _ = play(club, 600ms)
        :fall_silent => wait(600ms)
        :freeze => {
          server.signal(:stop)
          _ = play(club, 600ms)
          server.signal(:cont)
        }
        :refused_zero => club[0].program.say("wheels 0 0 {uptime.now() + 9000}\narm 0")
        :other_zero => namesake.request("release arm\nwheels 0 0")
      }
    }

    for who in Name.all { _ = ask_once("cancel {who.name}") }
    expect play(club, 200ms).size >= 9 and look().turns.is_empty()
    expect Bench.since(shut_out_at + 5).all(frame => frame.powers() == (0, 0, 0))
  })
}
