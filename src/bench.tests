// A motor helper for scenes. It records what the daemon tells the motors, and answers as it's told.
import io
import ./uptime

// A frame, and when it came. It's read without helper_protocol, whose mistakes it mustn't share.
pub data Heard { at: Int, left: Int, right: Int, wheels_until: Int, arm: Int, arm_until: Int }

pub fn Heard.powers(self) -> (Int, Int, Int) { (@left, @right, @arm) }

pub type Recorder { frames: List<Heard> = [], height: Int = 0, lag: Int = 0, unanswered: Int = 0 }

pub shared port Bench = Recorder { hear, since, latest, set_height, set_lag }

pub fn Recorder.new() -> Recorder { Recorder {} }

// Returns what to write in answer to the frame.
fn Recorder.hear(edit self, frame: Heard) -> Text {
  @frames.push(frame)
  answers = max(@unanswered + 1 - @lag, 0)
  @unanswered += 1 - answers
  "{@height}\n".repeat(answers)
}

fn Recorder.set_height(edit self, height: Int) { @height = height }

// From now on it leaves this many frames unanswered.
fn Recorder.set_lag(edit self, frames: Int) { @lag = frames }

fn Recorder.since(self, time: Int) -> List<Heard> { @frames.filter(frame => frame.at >= time) }
fn Recorder.latest(self) -> Heard { @frames.last() else panic("no frame has come") }

pub fn run() -> u8 {
  io.stdin().each_line(256, line => {
    [left, right, wheels_until, arm, arm_until] =
      line.words().filter_map(word => word.to_int()) else panic("a frame is five numbers")
    frame = Heard { at: uptime.now(), left, right, wheels_until, arm, arm_until }
    io.write_stdout(Bench.hear(frame))
  }) catch _ {
    return 1
  }

  0
}
