// Tells from /proc/PID/stat whether a process has ended, even if what it started is still running.
import io
import tasks

// The longest that a look at the file may wait.
const max_check_time = 5ms

pub type ProcessStat {
  file: io.File?,  // none if the process was gone at once
}

pub fn ProcessStat.open(process: Int) -> ProcessStat {
  file: io.File? = io.open("/proc/{process}/stat") catch io.Error { reason: :missing, .. } { none }
  ProcessStat { file }
}

// Returns false if it can't tell: the read took too long, or the process is gone from /proc.
pub fn ProcessStat.shows_exit(self) -> Bool {
  file = @file else return false
  var stat = [u8(0); 512]
  size = tasks.limit_waits(max_check_time, () => file.read_at(0, edit stat)) catch _ {
    return false
  }

  is_of_exited_process(stat[..size])
}

// After the name come the first thread's state, and 17 fields later the number of threads.
fn is_of_exited_process(stat: [u8]) -> Bool {
  (_, some(rest)) = stat.cut_last(')') else return false
  rest.words().first() is some("Z") and rest.words().get(17) is some("1")
}

test "a process has exited once all of its threads have, whatever its name" {
  (name, state, threads) = (each("run", "a) Z (b"), each("R", "S", "T", "Z"), each(1, 2))
  stat = "7 ({name}) {state} 6 7 5 0 -1 4227084 90 0 0 0 0 0 0 0 20 0 {threads} 0 3185 0 0"
  expect is_of_exited_process(stat) == (state == "Z" and threads == 1)
}
