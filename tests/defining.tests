// What defining costs, and what it leaves alone.

import sim
import ./constants { parsed }
import ./helpers { defined, plenty }

test "defining doesn't copy the definitions that a finished job has" {
  var definitions = defined()
  for n in 0..2000 { definitions.define("d{n}", parsed("add 1 {n}")) }

  var job = definitions.compare(parsed("add 1 1"), parsed("2"))
  expect job.run(plenty) == :done(:same)
  body = parsed("add 1 d0")
  expect sim.bytes_allocated(() => definitions.define("last", body)) < 20_000
  expect job.run(0) == :done(:same)
}
