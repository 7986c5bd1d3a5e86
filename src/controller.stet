// Joins the robot's rules to the motor helper and the log.
import cli
import system
import ./helper { Dismissed, Helper, HelperFailed }
import ./journal { Journal }
import ./motors { PartName, Power, Time, Wheels }
import ./part { Leaving }
import ./requests { Request }
import ./robot { Robot }
import ./socket_file { SocketFile }
import ./status { Status }
import ./turns { Turn }
import ./uptime

// How long a tick that's due may wait for messages that have been read to be handled.
const max_tick_delay_ms = 5

pub type Controller {
  pub readonly state: Robot,
  pub readonly socket: SocketFile,
  helper_program: cli.Setting?,
  helper: Helper?,               // none once it has failed
  dismissed: Dismissed? = none,  // the one that failed, until it's gone
  journal: Journal = Journal.new(),
}
  // The robot never runs without a helper.
  claim if @helper is none { @state.latch is not none }
  // Nor does it run once its socket has gone.
  claim if @socket.is_gone() { @state.latch is not none }
  // Two helpers never have the motors at once.
  claim @helper is none or @dismissed is none
  // A part's requests change only when someone asks for that part or lets go of it.
  claim every method except [ask_wheels, release] {
    @state.wheels.requests.latest == old @state.wheels.requests.latest
  }
  claim every method except [ask_arm, release] {
    @state.arm.requests.latest == old @state.arm.requests.latest
  }
  // Only a reset ends a stop.
  claim every method except [reset] {
    if old @state.latch is not none { @state.latch is not none }
  }

// Whether the helper has been sent the robot's present frame, or else has failed.
spec fn Controller.has_told_helper(self) -> Bool {
  @helper is none or last Helper.send(_, frame) returned _ and frame == @state.frame()
}

// Whether a frame with no power has been sent, or else the helper wouldn't take it.
spec fn has_sent_off() -> Bool {
  (any Helper.send(_, frame) returned _ { frame.is_off() })
    or any Helper.send(_, frame) failed { frame.is_off() }
}

pub fn Controller.start(take socket: SocketFile, helper_program: cli.Setting?) -> Controller {
  claim if succeeds { result.state.latch is not none and result.has_told_helper() }

  var controller = Controller {
    socket,
    helper_program,
    helper: Helper.start(helper_program),
    state: Robot.new(uptime.now()),
  }

  controller.tick(uptime.now())
  controller
}

// Each tick is timed from the last, so a late one isn't made up for with a burst of acceleration.
fn Controller.due_at(self) -> Time { @state.ticked_at + robot.tick_ms }

pub fn Controller.time_to_tick(self) -> Duration { Duration.from_ms(@due_at() - uptime.now()) }

pub fn Controller.tick_if_due(edit self) {
  // A tick that's due isn't put off.
  claim last uptime.now returned time and @state.ticked_at > time - 20

  now = uptime.now()
  if now >= @due_at() { @tick(now) }
}

// Use this between messages, so that a tick goes by all that was read at `read_at`. It doesn't wait
// for a whole flood, or to notice a stall, which has to defeat any reset that waited it out.
pub fn Controller.tick_if_overdue(edit self, read_at: Time) {
  now = uptime.now()
  can_wait = now < read_at + max_tick_delay_ms and not @state.has_stalled(now)
  if now >= @due_at() and not can_wait { @tick(now) }
}

fn Controller.tick(edit self, now: Time) {
  // Only a robot at rest may tick early.
  proved require now >= @state.ticked_at + 20 or @state.is_at_rest()
  claim before Robot.tick(state, time, _) { time >= state.ticked_at + 20 or state.is_at_rest() }

  claim @has_told_helper()

  // A helper that has failed is told to cut the power, and isn't killed in the same tick.
  claim if old @helper is not none and @helper is none { has_sent_off() and @dismissed is not none }

  if @dismissed is some(leaving) {
    leaving.kill_if_overdue(now)
    if leaving.is_gone() { @dismissed = none }
  }

  // A frame lasts 100 ms from `now`. Checking after that was read means that it can't outlast the
  // socket by more, even if the daemon freezes.
  if not @socket.check() { @state.stop(:socket_gone(@socket.path.display()), now) }

  @tick_with_helper(now) catch HelperFailed(failure) {
    @state.stop(:helper_failed(failure.how), now)
    @state.tick(now, none)

    // One that has quit, or isn't reading, can't be told.
    if edit @helper is some(failed) {
      failed.send(@state.frame()) catch HelperFailed(_) {}
    }

    @dismiss_helper(now)
  }

  log_news(edit @journal, edit @state)
}

fn Controller.tick_with_helper(edit self, now: Time) {
  edit running = @helper else return @state.tick(now, none)
  running.listen()
  @state.tick(now, running.fresh_reading()?.height)
  running.send(@state.frame())
  running.check_alive()  // This comes last, so that it never delays a frame.
}

fn Controller.dismiss_helper(edit self, now: Time) {
  proved require @state.latch is not none

  if take @helper.take() is some(running) { @dismissed = running.dismiss(now) }
}

pub fn Controller.ask_wheels(edit self, take request: Request<Wheels>) {
  @state.ask_wheels(request, uptime.now())
}

pub fn Controller.ask_arm(edit self, take request: Request<Power>) {
  @state.ask_arm(request, uptime.now())
}

pub fn Controller.release(edit self, name: PartName, sender_id: Int, how: Leaving) {
  claim if name is :arm {
    @state.wheels.requests.latest == old @state.wheels.requests.latest
  }

  claim if name is :wheels { @state.arm.requests.latest == old @state.arm.requests.latest }

  @state.release(name, sender_id, uptime.now(), how)
}

pub fn Controller.book(edit self, process: Int, turn: Turn) {
  @state.book(turn, uptime.now())
  whose = journal.describe_turn(turn.name, turn.source)
  log("process {process} booked {whose} for {turn.ms_left} ms")
  log_news(edit @journal, edit @state)
}

pub fn Controller.cancel(edit self, process: Int, name: Str) {
  @state.cancel(name, uptime.now())
  log("process {process} canceled {name}'s turns")
  log_news(edit @journal, edit @state)
}

// The motors don't have to wait for the next tick to hear of this.
pub fn Controller.stop(edit self, process: Int) {
  claim last uptime.now returned time and @state.latch is some(stop) and stop.at == time
  claim if old @state.latch is none { @has_told_helper() }

  now = uptime.now()
  was_running = @state.latch is none
  @state.stop(:asked(process), now)
  if was_running { @tick(now) }
}

// Also replaces a helper that has failed.
pub fn Controller.reset(edit self, process: Int, sent_at: Time) {
  proved require not @socket.is_gone()

  if @state.latch is none { return }
  if @dismissed is not none { fail HelperFailed { how: "that failed hasn't exited yet" } }
  @state.reset(sent_at, uptime.now())
  log("reset by process {process}")

  if @helper is none {
    @helper = Helper.start(@helper_program) catch HelperFailed(failure) {
      @state.stop(:helper_failed(failure.how), uptime.now())
      fail failure
    }
  }

  @tick(uptime.now())
}

pub fn Controller.status(self, sender_id: Int) -> Status {
  Status.of(@state, @helper?.fresh_reading(), sender_id)
}

pub fn Controller.shut_down(edit self) {
  claim @state.latch is not none
  claim if old @helper is not none { has_sent_off() }
  claim before Helper.send(_, frame) { frame.is_off() }

  now = uptime.now()
  @state.stop(:shutdown, now)
  @tick(now)
  @dismiss_helper(now)
  if take @dismissed.take() is some(leaving) { leaving.wait_for_exit() }
}

fn log_news(edit written: Journal, edit state: Robot) {
  for line in written.news(edit state) { log(line) }
}

fn log(line: Str) { Log.line("{Clock.now()} {system.unquoted_line(line)}") }
