import unix
import ./motors { Time }

// Reads CLOCK_BOOTTIME, which setting the date doesn't move, and which keeps counting while a
// laptop sleeps, so that requests expire then too.
pub fn now() -> Time {
  // No test can tell this clock from one that stands still while the machine sleeps.
  claim last Process.read_clock(:since_boot) returned nanos and result == nanos / 1_000_000

  Process.read_clock(:since_boot) / 1_000_000
}
