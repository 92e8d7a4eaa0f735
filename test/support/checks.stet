// Ways to check a call. This isn't a .tests file, so that programs can import it too.

// A program's `expect`.
pub fn insist(is_true: Bool, what: Str) {
  if not is_true { panic("expected {what}") }
}

// The text of the call's failure, or none if it succeeds.
pub fn refusal<T: Owned, E: Shown>(call: fn() -> T fails E) -> Text? {
  _ = call() catch e { return "{e}" }
  none
}

// Returns the call's result and the time that it took, which it logs too.
pub fn timed<T: Owned, E>(what: Str, call: fn() -> T fails E) -> (T, Duration) fails E {
  start = Clock.monotonic()
  value = call()
  taken = Clock.monotonic() - start
  Log.line("{what}: {taken}")
  (value, taken)
}

// Returns the call's result, and insists that it took less time than `patience`.
pub fn promptly<T: Owned, E>(what: Str, patience: Duration, call: fn() -> T fails E) -> T fails E {
  (value, taken) = timed(what, call)
  insist(taken < patience, "a quicker call")
  value
}
