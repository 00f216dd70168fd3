// What the programs in test/, timed/ and bench/ use to check an answer and to time a job.

pub fn insist(holds: Bool, what: Str) {
  if not holds { panic("expected that {what}") }
}

pub fn timed<E>(work: fn() fails E) -> Duration fails E {
  started = Clock.monotonic()
  work()
  Clock.monotonic() - started
}
