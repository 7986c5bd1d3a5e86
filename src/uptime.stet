import unix
import ./motors { Time }

// Reads CLOCK_BOOTTIME, which setting the date doesn't move, and which keeps counting while a
// laptop sleeps, so that requests expire then too.
pub fn now() -> Time { Process.read_clock(:since_boot) / 1_000_000 }
