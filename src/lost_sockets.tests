// Meddles with the socket's path. Whatever is done, the daemon has to carry on if a stop can still
// reach it there, and otherwise has to cut the power and leave.
import file_details
import io
import net
import system
import tasks
import server/scenarios { CommandResult, HostProcess, run_command, start_command, wait }
import ./bench { Bench, Recorder }
import ./programs { Program, connect, reset }
import ./scenes {
  powers_during, start_daemon, stops, under_way, with_machine, with_running_robot, with_simulator,
}
import ./uptime

with scenarios, Bench = Recorder.new()

const socket: Path = "run/robot.sock"
const spare: Path = "run/spare"

type Loss =
  | deleted
  | renamed
  | folder_deleted
  | folder_renamed
  | replaced_by_file
  | replaced_by_folder
  | replaced_by_looping_link
  | replaced_by_dead_socket
  | replaced_by_live_socket

// Linux keeps a deleted socket's inode while it's open, but a scene's disk would use it again.
fn pin_inode(path: Path) { file_details.make_hard_link(path, "pin") }

// Returns the listener that took the path, if one did.
fn Loss.inflict(self) -> net.Conn? {
  pin_inode(socket)
  match self {
    :deleted => io.remove(socket)
    :renamed => io.rename(socket, spare)
    :folder_deleted => io.remove_tree("run")
    :folder_renamed => io.rename("run", "ran")
    :replaced_by_file => {
      io.save(spare, "homework")
      io.rename(spare, socket)
    }
    :replaced_by_folder => {
      io.remove(socket)
      io.make_folders(socket)
    }
    :replaced_by_looping_link => {
      io.remove(socket)
      file_details.make_symlink("robot.sock", socket)
    }
    :replaced_by_dead_socket | :replaced_by_live_socket => {
      io.remove(socket)
      listener = net.listen_at(socket)
      if self is :replaced_by_live_socket { return listener }
    }
  }

  none
}

// What leaves the path leading to the same socket.
type Change = mode | times | second_name | replaced_by_link_to_it | new_neighbor

fn Change.make(self) {
  match self {
    :mode => file_details.chmod(socket, 0o770)
    :times => {
      time = system.FileTime { seconds: 1, subsecond_nanos: 0 }
      file_details.set_times(socket, time, time)
    }
    :second_name => file_details.make_hard_link(socket, spare)
    :replaced_by_link_to_it => {
      file_details.make_hard_link(socket, spare)
      file_details.make_symlink("spare", "run/link")
      io.rename("run/link", socket)
    }
    :new_neighbor => io.save(spare, "homework")
  }
}

// The daemon has just started, with its socket in a folder.
fn with_socket_in_folder(scene: fn(HostProcess)) {
  with_machine(() => {
    io.make_folders("run")
    scene(start_daemon("--helper bench --socket {socket.display()}"))
  })
}

// The same, once it's reset and a joystick has every motor at 20.
fn with_moving_robot(scene: fn(HostProcess, Program)) {
  with_socket_in_folder(server => {
    expect reset(socket) == "ok"
    scene(server, under_way(powers: (20, 20, 20), socket: socket))
  })
}

fn files() -> List<Int?> {
  [socket, spare].map(path => file_details.metadata(path, follow: false)?.inode)
}

fn expect_gave_up(server: HostProcess) {
  expect server.exit_code() == 1
  expect server.stderr().count("stopped: the daemon's socket is gone from run/robot.sock\n") == 1
}

// No frame, even one from before, grants power for over 100 ms after that time.
fn expect_power_cut(lost_at: Int) {
  frames = Bench.since(lost_at - 20)
  expect frames.all(frame => max(frame.wheels_until, frame.arm_until) <= lost_at + 100)
  cut = frames.find_where(frame => frame.powers() == (0, 0, 0)) else panic("the power wasn't cut")
  expect frames[cut..].all(frame => frame.powers() == (0, 0, 0))
}

test "the robot doesn't drive on once its socket is deleted" {
  with_running_robot(server => {
    driver = start_command("drive --as autonomous --name ann --wheels 60 60 --for 3s")
    wait(500ms)
    expect Bench.latest().powers() == (60, 60, 0)

    io.remove("robot.sock")
    expect powers_during(100ms).last() == (0, 0, 0)
    expect server.exit_code() == 1 and driver.exit_code() == 1
    expect stops(server) == ["the daemon started", "the daemon's socket is gone from robot.sock"]
    expect not io.exists("robot.sock")
  })
}

test "a daemon whose socket is taken by a second one leaves it to that one" {
  with_simulator(first => {
    driver = start_command("drive --wheels 60 60 --for 3s")
    wait(500ms)
    pin_inode("robot.sock")
    io.remove("robot.sock")
    second = start_daemon()
    expect first.exit_code() == 1 and driver.exit_code() == 1

    expect run_command("status").stdout.starts_with("stopped: the daemon started\n")
    expect run_command("reset") == CommandResult {} and second.exit_code() is none
  })
}

// What the driver says each millisecond, once the socket has gone.
type Traffic = silence | flood | resets

fn Traffic.lines(self) -> Text {
  now = uptime.now()
  match self {
    :silence => ""
    :flood => "wheels 20 20 {now + 1000}\n".repeat(100)
    :resets => "release wheels\nrelease arm\nreset {now}\nwheels 20 20 {now + 1000}\n"
  }
}

test "however its socket goes, a moving robot has no power 100 ms later" {
  (loss, traffic, phase) = (each(Loss.all), each(Traffic.all), each(0ms, 7ms, 14ms))
  with_moving_robot((server, ann) => {
    wait(phase)
    _usurper = loss.inflict()
    lost_at = uptime.now()
    left = files()
    while uptime.now() < lost_at + 100 {
      _ = Net.write_some(ann.connection, traffic.lines())
      _ = tasks.sleep(1ms)
    }

    expect_power_cut(lost_at)
    expect_gave_up(server)
    expect files() == left
  })
}

test "a daemon that freezes around the loss of its socket leaves no power on for longer" {
  (phase, frozen_after) = (each(0ms, 7ms, 14ms), each(0ms, 10ms, 20ms, 40ms, 80ms))
  with_moving_robot((server, _) => {
    wait(phase)
    io.remove(socket)
    lost_at = uptime.now()
    wait(frozen_after)
    server.signal(:stop)
    wait(each(300ms, 2s))
    server.signal(:cont)
    wait(100ms)
    expect_power_cut(lost_at)
    expect_gave_up(server)
  })
}

test "however its socket goes, a stopped daemon that nobody talks to leaves too" {
  loss = each(Loss.all)
  with_socket_in_folder(server => {
    _usurper = loss.inflict()
    left = files()
    wait(100ms)
    expect_gave_up(server)
    expect files() == left
  })
}

test "while the path leads to its socket, the robot drives on and can be stopped" {
  change = each(Change.all)
  with_moving_robot((server, _) => {
    changed_at = uptime.now()
    change.make()
    wait(300ms)
    frames = Bench.since(changed_at)
    expect frames.size >= 15 and frames.all(frame => frame.powers() == (20, 20, 20))

    var stopper = connect(socket)
    expect stopper.ask("stop") == "ok"
    wait(10ms)
    expect Bench.latest().powers() == (0, 0, 0) and server.exit_code() is none
  })
}
