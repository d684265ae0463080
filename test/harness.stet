// What the two scripts here share. A check that limits time or memory goes in costs.stet, and one
// that only needs the right answer for a large input goes in large.stet.

import normalize { Evaluation, Term }
import unix { Process }
import ../demo/arithmetic { Arithmetic }

pub const million = 1_000_000

// More fuel than any check's term needs, unless it never ends.
pub const plenty = 1000 * million

pub fn require_that(holds: Bool, label: Str) {
  if not holds { panic("failed: {label}") }
}

// The time is CPU time, since scripts run side by side. The peak is that of the whole script so
// far, so checks of memory come first, starting with the lowest limit.
pub data Usage { time: Duration, peak_bytes: Int }

pub fn usage() -> Usage {
  :ok(user, system, peak_bytes) = Process.resource_usage() else panic("usage can't be measured")
  Usage { time: Duration.from_ms((user + system) / 1000), peak_bytes }
}

// `work` returns whether its answers were right. This prints how long it took, and returns that.
pub fn check<E>(label: Str, work: fn() -> Bool fails E) -> ignorable Duration fails E {
  start = usage().time
  require_that(work(), label)
  time = usage().time - start
  Console.print("{label}: {time}")
  time
}

pub fn answer(take evaluation: Evaluation<Arithmetic>) -> Term<Arithmetic> {
  var job = evaluation
  :done(term) = job.run(plenty) else panic("undecided")
  term
}
