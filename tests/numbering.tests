// Finding a number for a parameter among many numbered global names.

import normalize { Definitions }
import sim
import ./constants { Constant, parsed }
import ./helpers { defined, plenty }

test "renaming a parameter doesn't go through the numbered definitions" {
  var definitions = defined([`const = \a. \x. a`, "x0 = 0"])
  for n in 1..=5000 { definitions.define("x{n}", parsed("add 1 x{n - 1}")) }

  var job = definitions.normal_form(parsed(`\x. const x`))
  expect sim.bytes_allocated(() => { _ = job.run(plenty) }) < 10_000
  expect job.steps() == 29
  expect job.run(0) is :done(:function("x", :function(inner, :name("x"))))
    and inner.strip_prefix("x")?.to_int() is some(5000..)
}
