// Reads what a failure says, for tests and for programs.

// The text of the call's failure, or none if it succeeds.
pub fn refusal<T: Owned, E: Shown>(call: fn() -> T fails E) -> Text? {
  _ = call() catch e { return "{e}" }
  none
}
