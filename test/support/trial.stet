// Times the shapes that the scripts try, and stops a script when one goes wrong.

// One shape's run. Its title is printed first, so the last one printed is the one that failed.
pub type Trial { start: MonotonicTime, time_limit: Duration? }

pub fn Trial.new(title: Str, time_limit: Duration? = none) -> Trial {
  Console.print(title)
  Trial { start: Clock.monotonic(), time_limit }
}

fn Trial.elapsed(self) -> Duration { Clock.monotonic() - @start }

// Call this along the way, so that a slow shape fails at its limit and not many minutes later.
pub fn Trial.check_time(self) {
  if @time_limit is some(limit) { insist(@elapsed() < limit, "that it took too long") }
}

pub fn Trial.end(self) {
  Console.print("  took {@elapsed()}")
  @check_time()
}

pub fn insist(is_right: Bool, fault: Str) {
  if is_right { return }
  Console.print("  found {fault}")  // A panic in an optimized build doesn't print its values.
  panic("a shape went wrong")
}
