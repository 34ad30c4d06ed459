// Times calls, for the benchmark and the timing checks.
import mender { Outcome, TooLong }

pub data Timed { outcome: Outcome, time: Duration }

pub fn timed(call: fn() -> Outcome fails TooLong) -> Timed {
  start = Clock.monotonic()
  outcome = call()
  time = Clock.monotonic() - start
  Timed { outcome, time }
}

// Prints how long the call took, and returns whether that's under the limit.
pub fn Timed.report(self, name: Str, limit: Duration) -> Bool {
  Console.print("{name}: {@time}")
  @time < limit
}
