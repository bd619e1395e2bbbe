// Times the built package on pairs of jobs that should take about as long as each other. Comparing
// the two leaves the machine's own speed out of it.

import random
import redraw { Plan, Weights }

data TooSlow { what: Text, took: Duration, baseline: Duration }

// A busy machine can slow down any one run, so a job is only too slow if it is on every try.
fn expect_as_quick<E>(
  what: Str,
  job: fn() -> Duration fails E,
  baseline_job: fn() -> Duration fails E,
) {
  for tries in 1..=3 {
    (took, baseline) = (job(), baseline_job())
    if took <= baseline * 5 { return }
    if tries == 3 { fail TooSlow { what, took, baseline } }
  }
}

// The options are points on a line, and they all close in favor of one at each end.
fn time_merging(points: [Int]) -> Duration {
  before = Weights<Int>.new(points.map(point => (point, 1)))
  after = Weights<Int>.new([(-1, 1), (points.size, 3)])
  start = Clock.monotonic()
  plan = Plan.nearby(before, after, (from, to) => (from - to).abs())
  took = Clock.monotonic() - start
  if plan.routes().any(route => (route.to == -1) != (route.from < points.size / 4)) {
    panic("the nearest quarter goes to the lighter end")
  }

  took
}

fn check_sorted_options(edit rng: random.Rng) {
  sorted = List.filled_by(100_000, i => i)
  var shuffled = copy sorted
  rng.shuffle(edit shuffled)
  expect_as_quick("sorted options", () => time_merging(sorted), () => time_merging(shuffled))
}

fn main() {
  var rng = random.new(1)
  check_sorted_options(edit rng)
}
