// Joins the robot's rules to the motor helper and the log.
import cli
import system
import ./helper { Helper, HelperFailed }
import ./journal { Journal }
import ./motors { Time }
import ./robot { Robot }
import ./uptime

pub type Controller {
  state: Robot,
  helper: Helper?,  // none once it has failed
  journal: Journal = Journal.new(),
}

pub fn Controller.start(helper_program: cli.Setting?) -> Controller {
  var controller = Controller {
    helper: Helper.start(helper_program),
    state: Robot.new(uptime.now()),
  }

  controller.tick(uptime.now())
  controller
}

// Each tick is timed from the last, so a late one isn't made up for with a burst of acceleration.
pub fn Controller.time_to_tick(self) -> Duration {
  Duration.from_ms(@state.ticked_at + robot.tick_ms - uptime.now())
}

pub fn Controller.tick_if_due(edit self) {
  if @time_to_tick() <= 0s { @tick(uptime.now()) }
}

fn Controller.tick(edit self, now: Time) {
  @tick_with_helper(now) catch HelperFailed(failure) {
    @helper = none
    @state.stop(:helper_failed(failure.how), now)
    @state.tick(now, none)
  }

  // This comes last, since writing to the log could block.
  for line in @journal.news(@state) { log(line) }
}

fn Controller.tick_with_helper(edit self, now: Time) {
  edit running = @helper else return @state.tick(now, none)
  running.listen()
  @state.tick(now, running.fresh_reading()?.height)
  running.send(@state.frame)
}

pub fn Controller.shut_down(edit self) {
  now = uptime.now()
  @state.stop(:shutdown, now)
  @tick(now)
  if take @helper.take() is some(running) { running.finish() }
}

fn log(line: Str) { Log.line("{Clock.now()} {system.unquoted_line(line)}") }
