// Choosing which of very many definitions may unfold.

import normalize { Definitions, Unfolding }
import sim
import ./constants { Constant, parsed }
import ./helpers { defined, plenty }

test "a job doesn't copy the names that are kept folded, or those that may unfold" {
  var definitions = defined(), lemmas = Set<Text>()
  for n in 0..5000 {
    definitions.define("lemma{n}", parsed("{n}"))
    lemmas.add("lemma{n}")
  }

  unfold: Unfolding = if each(false, true) { :only(lemmas) } else { :except(lemmas) }
  (left, right) = (parsed("add 1 1"), parsed("2"))
  for _ in 0..2 {
    bytes = sim.bytes_allocated(() => {
      var job = definitions.compare(left, right, unfold)
      expect job.run(plenty) == :done(:same) and job.steps() == 30
    })

    expect bytes < 20_000
  }
}
