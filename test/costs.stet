// Checks that what a job costs goes by its fuel, or by the limit that was given. Times are CPU
// times, since other scripts run beside this one.

import normalize { Definitions, Term, apply, function, name, pair }
import unix { Process }
import ../demo/arithmetic { Arithmetic, parse }

const million = 1_000_000

fn require_that(holds: Bool, label: Str) {
  if not holds { panic("failed: {label}") }
}

data Usage { time: Duration, peak_bytes: Int }

fn usage() -> Usage {
  :ok(user, system, peak_bytes) = Process.resource_usage() else panic("usage can't be measured")
  Usage { time: Duration.from_ms((user + system) / 1000), peak_bytes }
}

// `work` returns whether its answers were right.
fn time_of<E>(label: Str, work: fn() -> Bool fails E) -> Duration fails E {
  start = usage().time
  require_that(work(), label)
  time = usage().time - start
  Console.print("{label}: {time}")
  time
}

fn check_large_pieces() {
  var table = name<Arithmetic>("n")
  for _ in 0..8000 { table = pair(name("n"), table) }
  again = apply(parse("gather (add n -1)"), pair(table, parse("acc")))
  var definitions = Definitions<Arithmetic>.new()
  definitions.define(
    "gather",
    function("n", function("acc", apply(apply(parse("if n"), again), parse("acc")))),
  )

  doubled = "let x = (x, x); ".repeat(200) + "x"
  for (label, text) in [("8,000 tables", "gather 8000 0"), ("200 doublings", doubled[..])] {
    var job = definitions.compare(parse(text), parse("0"))
    require_that(job.run(million) == :done(:different), label)
    time = time_of("refusing {label}", () => {
      _ = job.difference_within(million) catch _ { return true }
      false
    })

    require_that(time < 1s and usage().peak_bytes < 200 * million, "refusing is cheap")
  }
}

fn main() {
  check_large_pieces()  // This comes first, since it looks at the peak of memory.
}
