// Finding a number for a parameter among many numbered global names.

import normalize { Definitions, name }
import sim
import ./constants { Constant, parsed }
import ./helpers { defined, plenty }
import ./samples { Sampler }

test "renaming a parameter doesn't go through the numbered definitions" {
  var definitions = defined([`const = \a. \x. a`, "x0 = 0"])
  for n in 1..=5000 { definitions.define("x{n}", parsed("add 1 x{n - 1}")) }

  var job = definitions.normal_form(parsed(`\x. const x`))
  expect sim.bytes_allocated(() => { _ = job.run(plenty) }) < 10_000
  expect job.steps() == 29
  expect job.run(0) is :done(:function("x", :function(inner, :name("x"))))
    and inner.strip_prefix("x")?.to_int() is some(5000..)
}

// Ways to number names. With `chosen`, each is the one that the last job found to be free.
type Numbering = rising | falling | doubling | enormous | chosen

fn Numbering.suffix(self, n: Int, count: Int) -> Text {
  match self {
    :rising | :chosen => "{n + 1}"
    :falling => "{count - n}"
    :doubling => "{(1 << (n % 63)) + n / 63}"
    :enormous => "{if n % 2 == 0 { n / 2 + 1 } else { Int.max_value() - n / 2 }}"
  }
}

// Has each kind of job rename a parameter. Returns the name that one around a difference got.
fn renamed(definitions: Definitions<Constant>, stem: Str) -> Text {
  term = parsed("\\{stem}. \\{stem}. {stem}")
  expect definitions.normal_form(term).run(plenty) is :done(_)
  expect definitions.outermost_form(term).run(plenty) is :done(_)
  expect definitions.outermost_form(parsed("ring.2.2")).run(plenty) is :done(_)

  var job = definitions.compare(term, parsed(`\a. \b. 5`))
  _ = job.run(plenty)
  found = job.difference() else panic("the terms differ")
  expect found.parameters[0] != found.parameters[1]
  found.parameters[1]
}

test "however global names are numbered, renaming costs about as much as with none" (seed: u32) {
  var sampler = Sampler.new(seed), definitions = defined(["ring = (0, (1, ring.2))"])
  numbering = Numbering.all[sampler.below(Numbering.all.size)]
  (stem, count) = (["x", "x1", "self"][sampler.below(3)], 200)
  usual = sim.bytes_allocated(() => { _ = renamed(definitions, stem) })

  // They're either definitions that nothing uses, or unknowns that a definition uses.
  are_defined = sampler.below(2) == 0
  var taken = Set<Text>()
  for n in 0..count {
    numbered = if numbering is :chosen {
      renamed(definitions, stem)
    } else {
      stem + numbering.suffix(n, count)
    }

    is_new = taken.add(numbered)
    expect is_new or numbering is not :chosen
    if is_new and are_defined {
      definitions.define(numbered, parsed("0"))
    } else {
      definitions.define("user{n}", name(numbered))
    }
  }

  expect sim.bytes_allocated(() => { _ = renamed(definitions, stem) }) < usual + 2000
}
