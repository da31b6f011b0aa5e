// How the scripts in this folder time things.

pub fn time_of(run: fn()) -> Duration {
  start = Clock.monotonic()
  run()
  Clock.monotonic() - start
}

// Panics unless a job is quick enough. A busy machine can slow any one run, so it takes three slow
// ones to fail.
pub fn check_speed(what: Str, is_quick: fn() -> Bool) {
  for _ in 0..3 {
    if is_quick() { return }
  }

  Log.line("too slow: {what}")
  panic("too slow")
}
