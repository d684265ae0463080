// Defining more while jobs and copies exist, which has to cost little and leave those alone.

import normalize { AlreadyDefined, Definitions, Term, name, pair }
import sim
import ./any_job { AnyJob }
import ./constants { Constant, parsed }
import ./helpers { defined, parts, plenty, shown }
import ./samples { Sampler }

test "a paused job doesn't see later definitions" {
  var definitions = defined(["a = (1, b)"])
  var job = definitions.normal_form(parsed("a"))
  expect job.run(3) == :undecided
  definitions.define("b", parsed("2"))
  expect job.run(plenty) == :done(parsed("(1, b)"))
  expect shown(definitions.normal_form(parsed("a"))) == "(1, 2)"
}

test "a later definition changes neither a paused job's parameters nor its steps" {
  var definitions = defined()
  term = parsed(`(later, \y. y)`)
  var job = definitions.normal_form(term), undisturbed = defined().normal_form(term)
  expect job.run(1) == :undecided
  definitions.define("later", parsed("y"))
  expect job.run(plenty) == :done(term)
  expect undisturbed.run(plenty) == :done(term) and job.steps() == undisturbed.steps()
  expect shown(definitions.normal_form(term)) == `(y, \y1. y1)`
}

test "a copy of the definitions is added to independently" {
  var original = defined(["a = 1"])
  var other = copy original
  original.define("b", parsed("2"))
  other.define("b", parsed("3"))
  expect shown(original.normal_form(parsed("(a, b)"))) == "(1, 2)"
  expect shown(other.normal_form(parsed("(a, b)"))) == "(1, 3)"
}

test "defining doesn't copy the definitions that a finished job has" {
  var definitions = defined()
  for n in 0..2000 { definitions.define("d{n}", parsed("add 1 {n}")) }

  var job = definitions.compare(parsed("add 1 1"), parsed("2"))
  expect job.run(plenty) == :done(:same)
  body = parsed("add 1 d0")
  expect sim.bytes_allocated(() => definitions.define("last", body)) < 20_000
  expect job.run(0) == :done(:same)
}

// Each body comes with the positions that it waits for.
data Version {
  definitions: Definitions<Constant>,
  bodies: Map<Text, (Term<Constant>, List<Size>)> = Map(),
}

// Copies of some definitions, which grow apart. Each job has a twin, which was started from
// definitions that nothing else shares.
data History { sampler: Sampler, versions: List<Version>, jobs: List<(AnyJob, AnyJob)> = [] }

// Copies a version, starts a job or runs one, and returns the position of some version.
fn History.carry_on(edit self) -> Int {
  version = @versions[@sampler.below(@versions.size)]
  match @sampler.below(4) {
    0 => @versions.push(version)
    1 if not @jobs.is_empty() => {
      edit twins = @jobs[@sampler.below(@jobs.size)]
      fuel = @sampler.below(200)
      _ = (twins.0.run(fuel), twins.1.run(fuel))
    }
    else => {
      var unshared = defined()
      for title, (body, waits_for) in version.bodies {
        unshared.define(title, body, waits_for: waits_for)
      }

      seed = u32(@sampler.below(1 << 32))
      @jobs.push((AnyJob.new(version.definitions, seed), AnyJob.new(unshared, seed)))
    }
  }

  @sampler.below(@versions.size)
}

// Many definitions, and one with many names, and some very long names. A copy of any would show.
fn bulky() -> Definitions<Constant> {
  var definitions = defined(), wide = parsed("0")
  for n in 0..1000 {
    title = "bulk{n}" + "_".repeat(if n % 100 == 0 { 100_000 } else { 0 })
    definitions.define(title, name(title))
    wide = pair(name("unknown{n}"), wide)
  }

  definitions.define("wide", wide)
  definitions
}

test "what defining allocates goes by its body, whatever jobs and copies exist" (seed: u32) {
  var history = History { sampler: Sampler.new(seed), versions: [Version { definitions: bulky() }] }
  for n in 0..30 {
    at = history.carry_on()
    body = history.sampler.term()
    bytes = sim.bytes_allocated(() => history.versions[at].definitions.define("new{n}", body))
    expect bytes < 20_000 + 500 * parts(body)
  }
}

test "a job's answer and steps don't depend on what's defined later, or in a copy" (seed: u32) {
  titles = ["d", "e", "x", "y", "x1", "y1", "other"]
  var history = History {
    sampler: Sampler.new(seed, has_waiting: each(false, true)),
    versions: [Version { definitions: defined() }],
  }

  for _ in 0..30 {
    at = history.carry_on()
    edit version = history.versions[at]
    title = titles[history.sampler.below(titles.size)]
    body = parsed(history.sampler.text(history.sampler.below(3)))
    waits_for = history.sampler.positions()
    if version.bodies.has(title) {
      expect version.definitions.define(title, body, waits_for: waits_for) fails AlreadyDefined {
        ..,
      }
    } else {
      version.definitions.define(title, body, waits_for: waits_for)
      version.bodies[title] = (body, waits_for)
    }
  }

  for edit twins in history.jobs { expect twins.0.run(500) == twins.1.run(500) }
}
