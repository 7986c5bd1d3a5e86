// The daemon's event loop.
import cli
import error
import sockets
import system
import tasks
import ./controller { Controller }
import ./helper { HelperFailed }

// Runs until a signal asks it to stop.
pub fn serve(helper_program: cli.Setting?) {
  _ = sockets.until_signal([:int, :term, :hup], helper.grace * 3, () => {
    var control = Controller.start(helper_program) catch HelperFailed(failure) {
      fail error.other("the motor helper {system.unquoted_line(failure.how)}")
    }

    while tasks.sleep(control.time_to_tick()) is :woke { control.tick_if_due() }
    control.shut_down()
  })
}
