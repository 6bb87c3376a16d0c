// How a client waits for a daemon that isn't there, or can't save.
import backoff
import io
import tasks
import ./client { Disconnected }

pub type Outage { pub readonly patience: Duration, began: MonotonicTime? = none, failures: Int = 0 }

pub fn Outage.new(patience: Duration) -> Outage { Outage { patience } }

// The daemon has done something useful, so the next failure begins another outage.
pub fn Outage.end(edit self) { self = Outage(@patience) }

// Waits until it's time to try again, or fails with `cause` if patience has run out. The first
// retry is immediate and silent, since a daemon that was restarted earlier is already back.
pub fn Outage.wait(edit self, cause: Disconnected) {
  began = @began else Clock.monotonic()
  @began = began
  @failures += 1
  if tasks.is_canceled() { fail cause }
  if @failures == 1 { return }

  left = @patience - (Clock.monotonic() - began)
  if left <= 0s { fail cause }
  if @failures == 2 { io.print_error("logsink: {cause.why}; trying again") }
  delay = backoff.delay_after(@failures - 1, 50ms, 1s)
  if tasks.sleep(min(delay, left)) is not :woke { fail cause }
}
