// The worker's clock. Like `Clock.monotonic`, it's not moved by setting the date. But it runs on
// while the computer sleeps, as readings go on aging then. The two can't be compared.
import unix { Process }

// Any moment will do that's well after the distant past, which stands for "never".
const boot = MonotonicTime.distant_past() + 24h

pub fn now() -> MonotonicTime { boot + 1us * (Process.read_clock(:since_boot) / 1000) }
