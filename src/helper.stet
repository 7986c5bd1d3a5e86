// The motor helper's process. Only starting it and `wait_for_exit` wait for it, so one that hangs
// can't hold up a tick. `check_alive` waits too, but for Linux, and for no more than 5 ms.
import cli
import exec
import net
import streams
import tasks
import ./helper_protocol { Reading }
import ./motors { Frame, Time }
import ./process_stat { ProcessStat }

// With this many frames unanswered, the last one that the helper saw is running out.
const behind_frames = 4

// Once it has started, a helper has failed if it's silent for this many frames, a second's worth.
const max_silent_frames = 50

// It has also failed if it's ten seconds' worth behind, as it may be while it starts. That many fit
// in its pipe.
const max_unanswered = 500

// How long a helper has to exit, before it's killed.
pub const grace = 1s

// `how` completes a sentence that begins "the motor helper".
pub data HelperFailed { how: Text }

// Dropping a Helper kills its process, and a motor may then keep its power. So `dismiss` it.
pub type Helper {
  child: exec.Child,
  stat: ProcessStat,
  input: net.ConnId,
  output: net.ConnId,
  lines: streams.LineReader,
  silent_frames: Size = 0,  // how many have been sent since its last answer
  pub readonly unanswered: Size = 0,
  pub readonly reading: Reading? = none,
}

// Starts the operator's program, or else the built-in simulator.
pub fn Helper.start(program: cli.Setting?) -> Helper {
  options = exec.Start {
    input: :pipe,
    output: :pipe,
    error: :inherit,
    input_permit: exec.any_input(),     // It's only sent numbers.
    overrides: exec.any_environment(),  // It may need a display, or a Python environment.
    // A helper may be a script, so it hasn't ended until all that it started has. The tree's own
    // time runs from the script's end, so it leaves room to notice that and then give the grace.
    group: :tree(grace * 2),
    // If the daemon is killed, they all get a moment to see their input end and turn the motors
    // off. A signal has to be named for that, so it's one that ends nothing.
    parent_death_signal: :cont,
    ends_group: :after(grace),
  }

  started = match program {
    some(chosen) => exec.start("{chosen.setting()}", options)
    none => exec.start("/proc/self/exe motors", options)
  }

  child = match take started {
    :started(running) => running
    :not_runnable => fail HelperFailed { how: "isn't a program" }
    :failed(cause) => fail HelperFailed { how: "didn't start: {cause}" }
  }

  input = Exec.stream(child, :input) else panic("the input is a pipe")
  output = Exec.stream(child, :output) else panic("the output is a pipe")
  stat = ProcessStat.open(Exec.pid(child)) catch e {
    fail HelperFailed { how: "can't be watched: {e}" }
  }

  Helper {
    child,
    stat,
    input,
    output,
    lines: streams.LineReader.new(helper_protocol.max_line_bytes),
  }
}

// Fails if the helper's own process has ended. What a script started may still hold its pipes and
// answer, and exec only tells when the whole tree has ended.
pub fn Helper.check_alive(self) {
  // If /proc can't tell, the next tick tries again. Once the tree has ended, the pipes show that.
  if @stat.shows_exit() { fail HelperFailed { how: "quit" } }
}

// Returns none unless the helper is keeping up.
pub fn Helper.fresh_reading(self) -> Reading? {
  claim result == if @unanswered < 4 { @reading } else { none }

  if @unanswered < behind_frames { @reading } else { none }
}

// Takes in the answers that have arrived.
pub fn Helper.listen(edit self) {
  // Each answer makes up for one frame.
  claim if succeeds {
    @unanswered == old @unanswered - helper_protocol.parse_reading.calls.size
  }

  var arrived = List<u8>()
  if Net.read_some(@output, edit arrived, 4096) is not :ok(_) { fail HelperFailed { how: "quit" } }

  while @next_line(edit arrived) {
    @reading = helper_protocol.parse_reading(@lines.line())
      else fail HelperFailed { how: "answered with something other than the arm's height" }
    if @unanswered == 0 { fail HelperFailed { how: "answered a frame twice" } }
    @unanswered -= 1
    @silent_frames = 0
  }

  has_gone_silent = @reading is not none and @silent_frames >= max_silent_frames
  if has_gone_silent or @unanswered >= max_unanswered {
    fail HelperFailed { how: "isn't answering" }
  }
}

fn Helper.next_line(edit self, edit arrived: List<u8>) -> Bool {
  @lines.next_from_buffer(edit arrived, false) catch _ {
    fail HelperFailed { how: "answered with too long a line" }
  }
}

pub fn Helper.send(edit self, frame: Frame) {
  claim if succeeds { @unanswered == old @unanswered + 1 }
  claim @reading == old @reading

  line = helper_protocol.frame_line(frame)
  match Net.write_some(@input, line) {
    :sent(count) if count == line.size => {
      @unanswered += 1
      @silent_frames += 1
    }
    :sent(_) => fail HelperFailed { how: "isn't reading its frames" }
    :closed | :secured => fail HelperFailed { how: "quit" }
  }
}

// Ends the helper's input, which asks it to cut the power and exit.
pub fn Helper.dismiss(take self, now: Time) -> Dismissed {
  Net.close(@input)
  Dismissed { child: take @child, kill_at: now + grace.ms() }
}

// A helper that has been asked to exit. Dropping this kills it.
pub type Dismissed { child: exec.Child, kill_at: Time }

// Whether it has exited, along with all that it started.
pub fn Dismissed.is_gone(self) -> Bool { Exec.has_ended(@child) }

// Times are rounded down, so only a later one shows that it has had its whole grace.
pub fn Dismissed.kill_if_overdue(self, now: Time) {
  if now > @kill_at { _ = Exec.signal(@child, :kill, true) }
}

pub fn Dismissed.wait_for_exit(take self) {
  _ = tasks.uncanceled(grace, () => exec.wait_for_end(@child))
}
