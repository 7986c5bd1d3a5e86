// Resets the robot: when that works, in what order, and how old a reset may be.
import net
import tasks
import server/scenarios { start_command, wait }
import ./bench { Bench, Recorder }
import ./programs { Program, ask_once, connect, join, look, reset }
import ./scenes { powers_during, start_daemon, with_machine, with_running_robot, with_simulator }
import ./uptime

with scenarios, Bench = Recorder.new()

const too_old = "error that reset is too old, as it was sent over 1000 ms ago"

// Keeps the socket from ever being quiet for a round.
fn Program.chatter(self, time: Duration) {
  ends = uptime.now() + time.ms()
  while uptime.now() < ends {
    @connection.add("release arm\n".repeat(1000))
    _ = tasks.sleep(1ms)
  }
}

test "a stop holds until the inputs are at neutral and someone resets it" {
  with_simulator(_ => {
    ann = join("joystick ann")
    ann.request("wheels 60 60")
    wait(100ms)
    expect ask_once("stop") == "ok" and look().left == 0
    expect reset().ends_with("isn't at neutral")
    ann.request("wheels 0 0")
    wait(100ms)
    expect look().stopped is not none
    expect reset() == "ok" and look().stopped is none
  })
}

test "a reset of a running robot does nothing, whatever its time" {
  with_running_robot(server => {
    _ = start_command("drive --wheels 60 60 --arm 50 --for 1m")
    wait(6s)
    log = server.stderr()
    expect ask_once("reset {each(0, uptime.now() - 5000, Int.max_value())}") == "ok"
    expect powers_during(100ms) == List.filled(5, (60, 60, 50)) and server.stderr() == log
  })
}

test "a reset that waited in the socket doesn't undo a later stop" {
  frozen_for = each(100ms, 5s)
  stopper_is_first = each(true, false)
  with_machine(() => {
    server = start_daemon()
    var one = join("test one"), two = join("test two")
    if not stopper_is_first { swap(edit one, edit two) }

    server.signal(:stop)
    two.say("reset {uptime.now()}")
    wait(frozen_for)
    one.say("stop")
    server.signal(:cont)

    expect one.reply() == "ok"
    expect two.reply() == "error the robot was stopped after that reset was sent"
    expect look().stopped is not none
  })
}

test "a reset is judged against a request that the daemon reads with it" {
  with_machine(() => {
    server = start_daemon()
    var resetter = join("test bo")
    ann = join("joystick ann")

    server.signal(:stop)
    ann.request("arm 50")
    resetter.say("reset {uptime.now()}")
    wait(50ms)
    server.signal(:cont)

    expect resetter.reply().ends_with("isn't at neutral")
    ann.say("release arm")
  })
}

test "a reset is judged against an earlier request, whatever else its sender has said" {
  before = each("hello joystick preset\n", "hello joystick ann\n{"arm 0 0\n".repeat(600)}")
  with_machine(() => {
    server = start_daemon()
    var resetter = join("test bo")
    ann = connect()
    wait(20ms)

    server.signal(:stop)
    ann.request("{before}arm 50")
    wait(50ms)
    resetter.say("reset {uptime.now()}")
    server.signal(:cont)

    expect resetter.reply().ends_with("isn't at neutral")
    ann.say("release arm")
  })
}

test "resets that come together all work, and what follows each keeps its place" {
  with_machine(() => {
    server = start_daemon()
    var all = List.filled_by(20, _ => join("test bo"))
    server.signal(:stop)
    for program in all {
      program.say("reset {uptime.now()}\narm 9 {uptime.now() + 900}\ngo")
    }

    server.signal(:cont)

    for edit program in all {
      expect program.reply() == "ok" and program.reply().starts_with("error expected hello")
    }

    wait(60ms)
    expect look().arm == 9
  })
}

test "resets are judged in the order they were sent, each with what came before it" {
  ann_connected_first = each(true, false)
  with_machine(() => {
    server = start_daemon()
    var ann = join("test one"), bo = join("test two")
    if not ann_connected_first { swap(edit ann, edit bo) }

    server.signal(:stop)
    ann.say("arm 50 0\nreset {uptime.now()}\narm 0 0")
    wait(10ms)
    bo.say("reset {uptime.now()}")
    server.signal(:cont)
    expect ann.reply().ends_with("isn't at neutral") and bo.reply() == "ok"
  })
}

test "a reset is refused if its connection makes way while it waits" {
  with_machine(() => {
    server = start_daemon()
    var resetter = connect()  // With no hello, it's the first to go.
    wait(20ms)
    server.signal(:stop)
    resetter.say("reset {uptime.now()}")
    wait(10ms)
    crowd = List.filled_by(300, _ => connect())
    for program in crowd { program.say("hello test cy") }
    server.signal(:cont)
    expect resetter.reply().starts_with("error other programs are sending too much")
    expect look().stopped is not none
  })
}

test "a reset counts though its sender has left, and so does a stop behind it" {
  (rest, is_running) = each(("", true), ("\n", true), ("\nstop", false))
  with_machine(() => {
    server = start_daemon()
    program = connect()
    program.connection.add("reset {uptime.now()}{rest}")
    Net.close(program.connection)
    wait(30ms)
    expect server.stderr().contains("reset by") and (look().stopped is none) == is_running
  })
}

test "an old reset is refused and changes nothing, and a fresh one on its connection works" {
  age = each(1001, 5000)
  with_machine(() => {
    server = start_daemon()
    var resetter = connect()
    wait(6s)
    log = server.stderr()
    expect resetter.ask("reset {uptime.now() - age}") == too_old
    expect look().stopped == "the daemon started" and server.stderr() == log

    // This one's time is before the refusal, so that didn't count as another stop.
    expect resetter.ask("reset {uptime.now() - 990}") == "ok" and look().stopped is none
  })
}

test "a reset goes on aging while it waits for a frozen daemon or a busy program" {
  (age, answer) = each((700, "ok"), (950, too_old))
  is_frozen = each(false, true)
  with_machine(() => {
    server = start_daemon()
    var resetter = join("test bo")
    ann = join("joystick ann")
    wait(2s)
    if is_frozen { server.signal(:stop) }
    resetter.say("reset {uptime.now() - age}")
    if is_frozen { wait(200ms) } else { ann.chatter(200ms) }
    server.signal(:cont)
    expect resetter.reply() == answer and (look().stopped is none) == (answer == "ok")
  })
}

test "a reset works among programs that never pause, but not after waiting a second" {
  (held_up_for, answer) = each((500ms, "ok"), (980ms, too_old))

  with_machine(() => {
    server = start_daemon()
    var resetter = join("test bo")
    ann = join("joystick ann")
    resetter.say("reset {uptime.now()}")
    ann.chatter(50ms)
    expect Net.peek(resetter.connection) is :quiet
    server.signal(:stop)
    wait(held_up_for)
    server.signal(:cont)
    ann.chatter(150ms)
    expect Net.peek(resetter.connection) is :has_input
    expect resetter.reply() == answer and (look().stopped is none) == (answer == "ok")
  })
}
