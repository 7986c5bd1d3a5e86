// The daemon's everyday work: requests, the frames that they lead to, and stops.
import net
import server/scenarios { wait }
import ./bench { Bench, Recorder }
import ./programs { connect, join, look, reset }
import ./scenes {
  changes, powers_during, powers_since, start_daemon, stops, under_way, with_machine,
  with_running_robot, with_simulator,
}
import ./status { Status }
import ./uptime

with scenarios, Bench = Recorder.new()

test "the daemon starts stopped, and runs until a signal" {
  with_machine(() => {
    server = start_daemon()
    wait(12s)
    server.signal(each(:term, :int, :hup))
    expect server.wait_for_exit(100ms) == 0
    expect stops(server) == ["the daemon started", "the daemon is shutting down"]
  })
}

test "frames come 20 ms apart, however often programs wake the daemon" {
  pause = each(1ms, 7ms, 600ms)
  with_running_robot(_ => {
    ann = join("joystick ann")
    wait(10ms)  // The reset's own frame has been recorded by then.
    began = uptime.now()
    while uptime.now() < began + 600 {
      ann.request("wheels 100 -100")
      wait(pause)
    }

    frames = Bench.since(began)
    expect frames.size >= 29
    for at in 1..frames.size { expect frames[at].at - frames[at - 1].at == 20 }
  })
}

test "a frame lasts 100 ms, or until its request's deadline if that's sooner" {
  with_running_robot(_ => {
    ann = join("joystick ann")
    began = uptime.now()
    ann.say("wheels 9 -8 {began + 200}\narm 7 {began + 400}")
    wait(600ms)

    frames = Bench.since(began)
    expect frames.any(frame => frame.powers() == (9, -8, 7))
    for frame in frames {
      if frame.left != 0 {
        expect frame.wheels_until == min(frame.at + 100, began + 200)
      }

      if frame.arm != 0 { expect frame.arm_until == min(frame.at + 100, began + 400) }
    }

    ann.say("release wheels")
  })
}

test "requests that end 40 ms ahead get no error, and no power" {
  with_running_robot(_ => {
    var bo = join("joystick bo")
    for _ in 0..20 {
      bo.say("wheels 100 100 {uptime.now() + 40}")
      wait(50ms)
    }

    expect changes(powers_since(0)) == [(0, 0, 0)]
    expect look().wheels_driver == "nobody, as there's no live request"
    expect bo.ask("status").starts_with("ok ")
  })
}

test "a sender that goes quiet loses the wheels, though it's still connected" {
  with_simulator(server => {
    ann = join("joystick ann")
    ann.request("wheels 60 -40")
    wait(500ms)
    expect look() is Status { left: 60, right: -40, .. }
    wait(500ms)
    expect look() is Status { left: 0, right: 0, stopped: none, .. }
    expect server.stderr().contains("ran out of time")
    ann.say("release wheels")
  })
}

test "a sender that disconnects or releases loses control at once" {
  with_simulator(_ => {
    ann = join("joystick ann")
    ann.request("wheels 60 60")
    ann.request("arm 60")
    wait(100ms)
    ann.say("release arm")
    wait(40ms)
    expect look()
      is Status { left: 35, arm: 15, arm_driver: "nobody, as it's easing to a halt", .. }
    Net.close(ann.connection)  // A tick followed that answer, so the wheels are at 40.
    wait(40ms)
    expect look()
      is Status { left: 30, arm: 0, wheels_driver: "nobody, as it's easing to a halt", .. }
  })
}

test "a release lets go of just that part, and for just that program" {
  (part, after) = each(("wheels", (10, 10, 50)), ("arm", (50, 50, 10)))
  with_running_robot(_ => {
    ann = under_way()
    bo = join("test bo")
    bo.request("wheels 10 10")
    bo.request("arm 10")
    wait(20ms)
    ann.say("release {part}")
    expect powers_during(300ms).last() == after
    bo.say("release {part}")
  })
}

test "a mistake is answered, and the connection carries on" {
  with_simulator(_ => {
    var program = connect()
    expect program.ask("arm 5 0") == "error say hello first"
    expect program.ask("hello test bo") == "ok"
    expect program.ask("hello joystick bo") == "error this connection has already said hello"
    expect program.ask("arm 5 {Clock.now().ms()}")
      == "error a deadline can be at most 1000 ms ahead"
    expect program.ask("x".repeat(10_000)) == "error the line is too long"
    expect program.ask("stop") == "ok"
  })
}

test "a time that's too far ahead is refused" {
  with_machine(() => {
    _ = start_daemon()
    var ann = join("joystick ann")
    too_far = "error a deadline can be at most 1000 ms ahead"
    expect ann.ask("wheels 1 1 {uptime.now() + 1010}") == too_far
    expect ann.ask("arm 1 {uptime.now() + 1010}") == too_far
    expect ann.ask("reset {uptime.now() + 10}") == "error that time hasn't come yet"
    expect reset() == "ok"
  })
}

test "a stop or a signal reaches the helper at once, wherever it falls between ticks" {
  delay = Duration.from_ms(each(0..20))
  is_signal = each(false, true)
  with_running_robot(server => {
    ann = under_way()
    wait(delay)
    if is_signal { server.signal(:term) } else { ann.say("stop") }
    said_at = uptime.now()
    wait(100ms)

    frames = Bench.since(said_at - 20)
    cut = frames.find_where(frame => frame.powers() == (0, 0, 0)) else panic("the power wasn't cut")
    expect frames[cut..].all(frame => frame.powers() == (0, 0, 0))

    // The listener's turn takes 1 ms. In a scene, a line may take 1 ms to wake the daemon, and a
    // helper needs 4 ms to answer and read again.
    woken_by = if is_signal { said_at } else { said_at + 1 }
    expect frames[cut].at <= max(woken_by + 1, frames[cut - 1].at + 4)
  })
}

test "a stop counts however long its reason is, and nothing in the reason is obeyed" {
  size = each(10, 245, 300, 10_000)
  with_running_robot(_ => {
    var ann = under_way()
    expect ann.ask("stop {"x".repeat(size)} status") == "ok"
    expect powers_during(100ms).last() == (0, 0, 0)
    expect ann.ask("hello test bo") == "error this connection has already said hello"
  })
}

test "a stop counts without its newline" {
  with_simulator(_ => {
    program = connect()
    program.connection.add("stop")
    Net.close(program.connection)
    wait(20ms)
    expect look().stopped is not none
  })
}
