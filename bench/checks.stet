// How every benchmark checks its answers and times. A check that fails ends it with exit code 1.

pub data Broken { what: Text }

Broken is Shown {
  fn text(self) -> Text { "this check failed: {@what}" }
}

pub fn check(is_right: Bool, what: Str) fails Broken {
  if not is_right { fail Broken { what } }
}

// Logs the time since something began, and fails if that's over its limit.
pub fn check_time(what: Str, began: MonotonicTime, limit: Duration = 1s) fails Broken {
  time = Clock.monotonic() - began
  Log.line("{time.ms()} ms: {what}")
  check(time < limit, "the time for {what}")
}
