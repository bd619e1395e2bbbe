// How the scripts time a job, and how they report one that's wrong or too slow.

pub data Mismatch { what: Text }
pub data TooSlow { what: Text, took: Duration, limit: Duration }

// Returns the job's answer, and how long it took.
pub fn timed<T: Owned, E>(job: fn() -> T fails E) -> (T, Duration) {
  start = Clock.monotonic()
  answer = job()
  (answer, Clock.monotonic() - start)
}

// Returns the job's answer, if it comes in time.
pub fn within_limit<T: Owned, E>(what: Str, limit: Duration, job: fn() -> T fails E) -> T {
  (answer, took) = timed(job)
  if took >= limit { fail TooSlow { what, took, limit } }
  answer
}

// Compares two jobs that should take about as long as each other, which leaves the machine's own
// speed out of it. Each job times itself, so that it can leave out its setup.
//
// A busy machine can slow down any one run, so a job is only too slow if it is on every try.
pub fn expect_as_quick<E>(
  what: Str,
  job: fn() -> Duration fails E,
  baseline_job: fn() -> Duration fails E,
) {
  for tries in 1..=3 {
    (took, limit) = (job(), baseline_job() * 5)
    if took <= limit { return }
    if tries == 3 { fail TooSlow { what, took, limit } }
  }
}
