// Choosing which definitions may unfold, and what that costs when there are very many.

import normalize { Names, Unfolding }
import sim
import ./any_job { AnyJob }
import ./constants { parsed }
import ./helpers { defined, normal, plenty, shown }
import ./samples { Sampler }

fn named(texts: [Text]) -> Names {
  var names = Names.new()
  for text in texts { names.add(text) }
  names
}

test "only the chosen definitions are unfolded" {
  definitions = defined(["one = 1", `double = \n. add n n`, "two = double one"])
  expect normal("(two, other)", definitions) == "(2, other)"
  expect normal("two", definitions, :only(Set())) == "two"
  expect normal("two", definitions, :only(Set.of(["two", "one"]))) == "double 1"
  expect normal("two", definitions, :except(Set.of(["one"]))) == "add one one"
}

test "a job doesn't copy the names that are kept folded, or those that may unfold" {
  var definitions = defined(), lemmas = Names.new()
  for n in 0..5000 {
    definitions.define("lemma{n}", parsed("{n}"))
    lemmas.add("lemma{n}")
  }

  is_only = each(false, true)
  (left, right) = (parsed("add 1 1"), parsed("2"))
  for _ in 0..2 {
    bytes = sim.bytes_allocated(() => {
      var job = if is_only {
        definitions.compare(left, right, only: lemmas)
      } else {
        definitions.compare(left, right, except: lemmas)
      }

      expect job.run(plenty) == :done(:same) and job.steps() == 30
    })

    expect bytes < 20_000
  }
}

test "a job keeps the names that it started with" {
  definitions = defined(["late = 1"])
  var folded = Names.new()
  var before = definitions.compare(parsed("late"), parsed("1"), except: folded)
  folded.add("late")
  var after = definitions.compare(parsed("late"), parsed("1"), except: folded)
  expect before.run(plenty) == :done(:same) and after.run(plenty) == :done(:different)
}

test "a copy of the names is added to independently" {
  original = named(["a", "a"])
  var other = copy original
  other.add("b")
  expect original.has("a") and not original.has("b")
  expect other.has("a") and other.has("b")

  (definitions, term) = (defined(["a = 1", "b = 2"]), parsed("(a, b)"))
  expect shown(definitions.normal_form(term, except: original)) == "(a, 2)"
  expect shown(definitions.normal_form(term, except: other)) == "(a, b)"
}

test "a call that waits for a loop is undecided against itself, unless either is kept folded" {
  var definitions = defined(["loop = loop"])
  definitions.define("fact", parsed(`\n. if n (mul n (fact (add n -1))) 1`), waits_for: [0])
  (call, folded) = (parsed("fact loop"), named([each("fact", "loop")]))
  expect definitions.compare(call, call).run(plenty) == :undecided
  expect definitions.compare(call, call, except: folded).run(plenty) == :done(:same)
}

test "a definition unfolds only if all that the job was given allows it" {
  definitions = defined(["a = 1", "b = 2", "c = 3", "d = 4"])
  (term, unfold) = (parsed("f a b c d"), Unfolding.except(Set.of(["a"])))
  expect shown(definitions.normal_form(term, unfold, named(["a", "b", "c"]), named(["b"])))
    == "f a b 3 d"
  expect shown(definitions.normal_form(term, only: Names.new())) == "f a b c d"
}

// Each job has a twin, which is given a Set of only those names that its terms could meet.
test "names that a job never meets cost it nothing, and later ones don't change it" (seed: u32) {
  var sampler = Sampler.new(seed, has_waiting: each(false, true))
  (definitions, is_only) = (sampler.world().definitions, sampler.below(2) == 0)
  var names = named(List.filled_by(500, n => "lemma{n}")), few = Set<Text>()
  var jobs = List<AnyJob>(), twins = List<AnyJob>()
  for n in 0..10 {
    job_seed = u32(sampler.below(1 << 32))
    bytes = sim.bytes_allocated(() => {
      jobs.push(
        if is_only {
          AnyJob.new(definitions, job_seed, only: names)
        } else {
          AnyJob.new(definitions, job_seed, except: names)
        }
      )
    })

    twin_bytes = sim.bytes_allocated(() => {
      twins.push(AnyJob.new(definitions, job_seed, if is_only { :only(few) } else { :except(few) }))
    })

    expect bytes < twin_bytes + 1000

    name = ["d", "e", "x", "later{n}"][sampler.below(4)]
    expect sim.bytes_allocated(() => names.add(name)) < 5000
    few.add(name)
  }

  for at in 0..jobs.size { expect jobs[at].run(500) == twins[at].run(500) }
}
