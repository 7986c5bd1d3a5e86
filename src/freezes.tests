// Freezes the daemon, and checks that it then goes by all that programs did meanwhile.
import net
import server/scenarios { CommandResult, main_host, run_command, wait }
import ./bench { Bench, Recorder }
import ./club { Club, Push, Student }
import ./programs { Program, connect, join, look, reset }
import ./scenes { start_daemon, under_way, with_running_robot, with_simulator, with_stopped_robot }
import ./status { Status }
import ./uptime

with scenarios, Bench = Recorder.new()

// Returns how far the simulated robot has gone, in meters.
fn distance() -> F64 {
  note = look().helper_note else panic("the helper is answering")
  note.cut(' ').0.trim_prefix("x=").to_float() else panic("the note begins with x")
}

test "while the daemon is frozen the motors stop, and what waited in the socket moves nothing" {
  with_simulator(server => {
    ann = join("joystick ann")
    ann.request("wheels 100 100")
    wait(500ms)
    before = distance()

    server.signal(:stop)
    ann.say("wheels 100 100 {uptime.now() + 500}")
    wait(800ms)
    server.signal(:cont)
    wait(200ms)

    // The last frame lasts 100 ms, and the reading in `before` may be two ticks old.
    expect distance() - before < 0.15
    expect look() is Status { left: 0, stopped: none, .. }
    ann.say("release wheels")
  })
}

test "a stop that waited in the socket comes before the next frame" {
  phase = Duration.from_ms(each(0..20))
  is_newcomer = each(false, true)
  with_running_robot(server => {
    ann = under_way()
    wait(phase)
    server.signal(:stop)
    wait(10ms)
    newcomer = connect()
    if is_newcomer { newcomer.say("stop") } else { ann.say("stop") }
    wait(300ms)
    thawed_at = uptime.now()
    server.signal(:cont)
    wait(100ms)
    expect Bench.since(thawed_at).all(frame => frame.powers() == (0, 0, 0))
  })
}

test "a booking that timed out on a frozen daemon takes effect when it wakes" {
  with_running_robot(server => {
    server.signal(:stop)
    began = uptime.now()
    expect run_command("book ann --for 1m") is CommandResult { exit_code: 1, stderr, .. }
      and stderr.starts_with("robot: the daemon didn't answer")
    expect 2000 <= uptime.now() - began <= 2050

    server.signal(:cont)
    lines = run_command("status").stdout.lines().map(line => copy line)
    expect lines.has("stopped: the daemon was frozen or asleep")
    expect lines.has("now: ann's turn, 60000 ms left")
  })
}

test "a daemon that was frozen for long, or is started again, is stopped" {
  with_simulator(server => {
    server.signal(:stop)
    wait(2s)
    server.signal(:cont)
    expect look().stopped == "the daemon was frozen or asleep"

    expect reset() == "ok"
    expect run_command("serve").exit_code == 1 and look().stopped is none
    server.signal(each(:kill, :term))
    wait(100ms)
    _ = start_daemon()
    expect look().stopped == "the daemon started"
  })
}

test "a machine that wakes from a long pause is stopped, and its helper hasn't failed" {
  with_running_robot(_ => {
    _ann = under_way()
    paused_at = uptime.now()
    main_host().pause(1h)
    wait(1h + 100ms)
    expect look()
      is Status { stopped: some("the daemon was frozen or asleep"), arm_height: some(_), .. }
    expect Bench.since(paused_at)
      .all(frame => max(frame.wheels_until, frame.arm_until) <= paused_at + 100)
  })
}

type Act = ask(Student, Push) | release(Student) | reconnect(Student)

// What changes no input, but may hide one that follows it.
type Noise =
  | backlog(Student)
  | stale_reset(Student)
  | future_reset(Student)
  | mistake(Student)
  | crowd

// The students' programs, in order of priority, and what each last asked of the wheels.
data Session { club: Club, wishes: List<Int?> = [none, none, none], onlookers: List<Program> = [] }

fn Session.new() -> Session { Session { club: Club.new([:joystick, :autonomous, :test]) } }

fn Session.act(edit self, act: Act) {
  match act {
    :ask(who, push) => {
      @club.request(who, "wheels {push.power} 0")
      @wishes[Int(who)] = push.power
    }
    :release(who) => {
      @club.say(who, "release wheels")
      @wishes[Int(who)] = none
    }
    :reconnect(who) => {
      @club.reconnect(who)
      @wishes[Int(who)] = none
    }
  }
}

fn Session.make(edit self, noise: Noise) {
  match noise {
    :backlog(who) => @club.say(who, "{"release arm\n".repeat(1000)}release arm")
    :stale_reset(who) => @club.say(who, "reset 0")
    :future_reset(who) => @club.say(who, "reset {Clock.now().ms()}")
    :mistake(who) => @club.say(who, "preset")
    :crowd => for _ in 0..80 { @onlookers.push(connect()) }
  }
}

type Stop = by_student(Student) | by_newcomer | without_newline

test "the first frame after a freeze goes by all that was sent meanwhile" (
  acts: [Act; 4],
  stop: Stop?,
) {
  phase = each(0ms, 10ms)  // The freeze comes in the listener's turn, or in the wait before it.
  with_running_robot(server => {
    var session = Session.new()
    session.act(:ask(:cy, :ahead))
    wait(100ms + phase)

    server.signal(:stop)
    wait(200ms)  // The last frame has run out, so power starts again from nothing.
    for act in acts { session.act(act) }
    newcomer = connect()
    match stop {
      some(:by_student(who)) => session.club.say(who, "stop")
      some(:by_newcomer) => newcomer.say("stop")
      some(:without_newline) => newcomer.connection.add("stop")
      none => {}
    }

    Net.close(newcomer.connection)
    thawed_at = uptime.now()
    server.signal(:cont)
    wait(30ms)

    wanted = session.wishes.filter_map(wish => wish).first() else 0
    expect Bench.since(thawed_at)[0].left == if stop is none { 5 * wanted.sign() } else { 0 }
  })
}

test "a reset works exactly when all that was sent before it leaves every input at neutral" (
  acts: [(Noise?, Act); 3],
  comes_in_pieces: Bool,
) {
  with_stopped_robot(server => {
    var resetter = connect(), session = Session.new()
    resetter.connection.add(if comes_in_pieces { "res" } else { "" })
    wait(50ms)

    server.signal(:stop)
    for (noise, act) in acts {
      if noise is some(some_noise) { session.make(some_noise) }
      session.act(act)
    }

    wait(50ms)
    resetter.say("{if comes_in_pieces { "et" } else { "reset" }} {uptime.now()}")
    server.signal(:cont)

    reply = resetter.reply()
    is_neutral = session.wishes.all(wish => (wish else 0) == 0)
    expect if is_neutral { reply == "ok" } else { reply.ends_with("isn't at neutral") }
    expect (programs.look().stopped is none) == is_neutral
  })
}
