// Helpers for the scripts that time sets.

pub data Failure { reason: Text }

pub fn check(is_right: Bool, what: Str) {
  if not is_right { fail Failure { reason: "wrong: {what}" } }
}

pub fn timed<E>(what: Str, limit: Duration, work: fn() fails E) {
  start = Clock.monotonic()
  work()
  took = Clock.monotonic() - start
  Console.print("{what}: {took}")
  if took > limit { fail Failure { reason: "too slow: {what}" } }
}
