// Choosing which of very many definitions may unfold.

import normalize { Unfolding }
import sim
import ./any_job { AnyJob }
import ./constants { parsed }
import ./helpers { defined, plenty }
import ./samples { Sampler }

test "a job doesn't copy the names that are kept folded, or those that may unfold" {
  var definitions = defined(), lemmas = Set<Text>()
  for n in 0..5000 {
    definitions.define("lemma{n}", parsed("{n}"))
    lemmas.add("lemma{n}")
  }

  unfold: Unfolding = if each(false, true) { :only(lemmas) } else { :except(lemmas) }
  (left, right) = (parsed("add 1 1"), parsed("2"))
  for _ in 0..2 {
    bytes = sim.bytes_allocated(() => {
      var job = definitions.compare(left, right, unfold)
      expect job.run(plenty) == :done(:same) and job.steps() == 30
    })

    expect bytes < 20_000
  }
}

// Each job has a twin, which is given only those of the names that its terms could meet.
test "names that a job never meets cost it nothing, and later ones don't change it" (seed: u32) {
  var sampler = Sampler.new(seed, has_waiting: each(false, true))
  (definitions, is_only) = (sampler.world().definitions, sampler.below(2) == 0)
  var names = Set.of(List.filled_by(500, n => "lemma{n}")), few = Set<Text>()
  var jobs = List<AnyJob>(), twins = List<AnyJob>()
  for n in 0..10 {
    job_seed = u32(sampler.below(1 << 32))
    bytes = sim.bytes_allocated(() => {
      jobs.push(
        AnyJob.new(definitions, job_seed, if is_only { :only(names) } else { :except(names) })
      )
    })

    twin_bytes = sim.bytes_allocated(() => {
      twins.push(AnyJob.new(definitions, job_seed, if is_only { :only(few) } else { :except(few) }))
    })

    expect bytes < twin_bytes + 1000

    name = ["d", "e", "x", "later{n}"][sampler.below(4)]
    expect sim.bytes_allocated(() => { names.add(name) }) < 5000
    few.add(name)
  }

  for at in 0..jobs.size { expect jobs[at].run(500) == twins[at].run(500) }
}
