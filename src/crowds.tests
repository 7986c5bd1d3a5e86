// Has many programs connect, or act at once.
import net
import sim
import tasks
import server/scenarios { CommandResult, run_command, start_command, wait }
import ./bench { Bench, Recorder }
import ./programs { Program, ask_once, connect, join, look }
import ./scenes { start_daemon, stops, with_machine, with_running_robot, with_simulator }
import ./status { Status }
import ./uptime

with scenarios, Bench = Recorder.new()

test "there's room for 256 connections, and then the quietest makes way" {
  with_machine(() => {
    _ = start_daemon()
    var programs = List<Program>()
    for _ in 0..256 { programs.push(join("test bo")) }
    programs[0].say("release arm")
    wait(20ms)
    expect programs.all(program => program.is_connected())

    expect ask_once("stop") == "ok"
    expect not programs[1].is_connected()
    expect programs.count(program => program.is_connected()) == 255
  })
}

test "a program that leaks connections can't shut out a stop, or the driver" {
  with_simulator(_ => {
    driver = start_command("drive --arm 5 --for 1m")
    wait(100ms)
    leaked = List.filled_by(300, _ => connect())
    wait(500ms)
    expect driver.exit_code() is none
    expect run_command("stop") == CommandResult {}
    expect leaked.count(program => Net.peek(program.connection) is :quiet) < 256
  })
}

test "a stop doesn't wait long behind a crowd of newcomers, whatever they do" {
  size = each(31, 32, 33, 300, 1000)
  (says_hello, leaves) = (each(false, true), each(false, true))
  with_simulator(server => {
    server.signal(:stop)
    crowd = List.filled_by(size, _ => connect())
    for program in crowd {
      if says_hello { program.say("hello test bo") }
      if leaves { Net.close(program.connection) }
    }

    server.signal(:cont)
    began = uptime.now()
    expect ask_once("stop") == "ok"
    expect uptime.now() - began <= 30  // A newcomer may wait a tick, even when it's alone.
  })
}

const courses: List<Text> = [
  "test --wheels 9 9 --arm 9",
  "autonomous --wheels 8 8 --arm -8",
  "joystick --wheels 7 7",
]

test "programs that act at once get the parts by priority, and a stop beats them all" {
  with_simulator(_ => {
    // A simulation holds up the daemon at each check of its socket, and the helper at each frame.
    // Longer delays rightly cut the power.
    sim.set_max_delay(5ms)
    simulate(only: [], () => {
      _ = tasks.all(
        () => {
          wait(400ms)
          expect look() is Status { left: 7, right: 7, arm: -8, .. }
          expect ask_once("stop") == "ok"
          expect look() is Status { left: 0, right: 0, arm: 0, .. }
        },
        () => tasks.map(courses, course => {
          _ = tasks.sleep(Duration.from_ms(Sim.below(64)))
          run_command("drive --for 2s --as {course}")
        }),
      )
    })
  })
}

// A frame may reach the helper late, so this goes by the deadlines in it.
fn expect_gentle_frames(stopped_by: Int) {
  frames = Bench.since(0)
  for at in 1..frames.size {
    (last, frame) = (frames[at - 1], frames[at])
    for (was, power, until) in [
      (last.left, frame.left, frame.wheels_until),
      (last.arm, frame.arm, frame.arm_until),
    ] {
      if power == 0 { continue }
      expect until <= min(frame.at, stopped_by) + 100

      // Power starts again from nothing if the last frame ran out.
      expect (power - was).abs() <= 5 or power.abs() <= 5
    }
  }
}

test "however late programs that act at once are run, nothing lurches and a stop beats them all" {
  with_running_robot(server => {
    (stopped_by, drives) = simulate(only: [], () => {
      tasks.all(
        () => {
          wait(400ms)
          expect ask_once("stop", patience: 1h) == "ok"
          answered_at = uptime.now()
          expect look(patience: 1h) is Status { stopped: some(_), left: 0, right: 0, arm: 0, .. }
          answered_at
        },
        () => tasks.map(courses, course => run_command("drive --for 1h --as {course}")),
      )
    })

    // The daemon's last pause may outlast the simulation.
    expect look(patience: 1h).stopped is not none
    wait(1s)
    expect stops(server).any(cause => cause.ends_with("said stop"))

    // A command gives up on a daemon that's held up for two seconds.
    was_frozen = stops(server).has("the daemon was frozen or asleep")
    for drive in drives {
      expect drive.exit_code == 1
      expect drive.stderr.starts_with("robot: the robot is stopped")
        or (was_frozen and drive.stderr.starts_with("robot: the daemon didn't answer"))
    }

    expect Bench.latest().powers() == (0, 0, 0)
    expect_gentle_frames(stopped_by)
    expect Bench.since(0)
      .all(frame => 0 <= frame.left <= 9 and frame.right == frame.left and -8 <= frame.arm <= 9)
  })
}
