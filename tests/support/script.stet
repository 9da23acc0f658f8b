// How the scripts in test/ check an answer, and the time that it took.

pub type Problem = wrong_answer | too_slow

pub const default_time_limit = 10s

pub fn check(is_right: Bool) {
  if not is_right { fail Problem.wrong_answer }
}

pub type Timer { began: MonotonicTime, time_limit: Duration }

pub fn Timer.start(time_limit: Duration = default_time_limit) -> Timer {
  Timer { began: Clock.monotonic(), time_limit }
}

pub fn Timer.elapsed(self) -> Duration { Clock.monotonic() - @began }

// A long loop calls this on each pass, so that a slow one fails without running to its end.
pub fn Timer.check(self) {
  if @elapsed() > @time_limit { fail Problem.too_slow }
}

// Prints what was done and how long it took, and fails if that was too long.
pub fn Timer.finish(self, job: Str) {
  Console.print("{job}, in {@elapsed()}")
  @check()
}
