// What defining costs, and what it leaves alone.

import normalize { AlreadyDefined, Definitions, Term, TooManyParts }
import normalize { apply, first, function, name, pair, second }
import sim
import ./any_job { AnyJob }
import ./constants { Constant, parsed }
import ./helpers { defined, doubled, parts, plenty, shown }
import ./samples { Sampler }

test "defining doesn't copy the definitions that a finished job has" {
  var definitions = defined()
  for n in 0..2000 { definitions.define("d{n}", parsed("add 1 {n}")) }

  var job = definitions.compare(parsed("add 1 1"), parsed("2"))
  expect job.run(plenty) == :done(:same)
  body = parsed("add 1 d0")
  expect sim.bytes_allocated(() => definitions.define("last", body)) < 20_000
  expect job.run(0) == :done(:same)
}

// Each body comes with the positions that it waits for.
data Version {
  definitions: Definitions<Constant>,
  bodies: Map<Text, (Term<Constant>, List<Size>)> = Map(),
}

// Copies of some definitions, which grow apart. Each job has a twin, which was started from
// definitions that nothing else shares.
data History { sampler: Sampler, versions: List<Version>, jobs: List<(AnyJob, AnyJob)> = [] }

// Copies a version, starts a job or runs one, and returns the position of some version.
fn History.carry_on(edit self) -> Int {
  version = @versions[@sampler.below(@versions.size)]
  match @sampler.below(4) {
    0 => @versions.push(version)
    1 if not @jobs.is_empty() => {
      edit twins = @jobs[@sampler.below(@jobs.size)]
      fuel = @sampler.below(200)
      _ = (twins.0.run(fuel), twins.1.run(fuel))
    }
    else => {
      var unshared = defined()
      for title, (body, waits_for) in version.bodies {
        unshared.define(title, body, waits_for: waits_for)
      }

      seed = u32(@sampler.below(1 << 32))
      @jobs.push((AnyJob.new(version.definitions, seed), AnyJob.new(unshared, seed)))
    }
  }

  @sampler.below(@versions.size)
}

// Many definitions, and one with many names, and some very long names. A copy of any would show.
fn bulky() -> Definitions<Constant> {
  var definitions = defined(), wide = parsed("0")
  for n in 0..1000 {
    title = "bulk{n}" + "_".repeat(if n % 100 == 0 { 100_000 } else { 0 })
    definitions.define(title, name(title))
    wide = pair(name("unknown{n}"), wide)
  }

  definitions.define("wide", wide)
  definitions
}

test "what defining allocates goes by its body, whatever jobs and copies exist" (seed: u32) {
  var history = History { sampler: Sampler.new(seed), versions: [Version { definitions: bulky() }] }
  for n in 0..30 {
    at = history.carry_on()
    body = history.sampler.term()
    bytes = sim.bytes_allocated(() => history.versions[at].definitions.define("new{n}", body))
    expect bytes < 20_000 + 500 * parts(body)
  }
}

test "a job's answer and steps don't depend on what's defined later, or in a copy" (seed: u32) {
  titles = ["d", "e", "x", "y", "x1", "y1", "other"]
  var history = History {
    sampler: Sampler.new(seed, has_waiting: each(false, true)),
    versions: [Version { definitions: defined() }],
  }

  for _ in 0..30 {
    at = history.carry_on()
    edit version = history.versions[at]
    title = titles[history.sampler.below(titles.size)]
    body = parsed(history.sampler.text(history.sampler.below(3)))
    waits_for = history.sampler.positions()
    if version.bodies.has(title) {
      expect version.definitions.define(title, body, waits_for: waits_for) fails AlreadyDefined {
        ..,
      }
    } else {
      version.definitions.define(title, body, waits_for: waits_for)
      version.bodies[title] = (body, waits_for)
    }
  }

  for edit twins in history.jobs { expect twins.0.run(500) == twins.1.run(500) }
}

fn result_of(text: Str) -> Term<Constant> {
  :done(term) = defined().normal_form(parsed(text)).run(plenty) else panic("undecided")
  term
}

test "a result that's doubled 24 times is refused" {
  var definitions = defined(), refusal = ""
  definitions.define("big", result_of(doubled(24))) catch e { refusal = "{e}" }
  expect refusal == "big has more than 10000000 parts"
}

test "a body that's refused leaves no trace" {
  var definitions = defined()
  (body, term) = (parsed("(y, (y, y))"), parsed(`(d, \y. y)`))
  expect definitions.define("d", body, 4) fails TooManyParts { name: "d", limit: 4 }
  expect "{TooManyParts { name: "d", limit: 4 }}" == "d has more than 4 parts"
  expect shown(definitions.normal_form(term)) == `(d, \y. y)`
  definitions.define("d", body, 5)
  expect shown(definitions.normal_form(term)) == `((y, (y, y)), \y1. y1)`
}

test "each kind of part counts as one" {
  var definitions = defined()
  (text, count) = each((`(\p. p.1) (1, q.2)`, 8), ("1", 1))
  expect definitions.define("d", parsed(text), count - 1) fails TooManyParts { .. }
  expect definitions.define("d", parsed(text), each(count, Int.max_value())) succeeds
}

test "a name that's taken fails at once, whatever the body" {
  var definitions = defined(["big = 1"])
  limit = each(0, 10_000_000, Int.max_value())
  expect definitions.define("big", result_of(doubled(200)), limit) fails AlreadyDefined {
    name: "big",
  }

  expect shown(definitions.normal_form(parsed("big"))) == "1"
}

// A term that shares its parts through every kind of term. A copy of its one name would show.
fn Sampler.shared_term(edit self, levels: Int) -> Term<Constant> {
  var term = name<Constant>("x".repeat(100_000))
  for _ in 0..levels {
    other = match @below(4) {
      0 => function("y", term)
      1 => first(term)
      2 => second(term)
      else => term
    }

    term = if @below(2) == 0 { pair(term, other) } else { apply(other, term) }
  }

  term
}

test "what refusing allocates goes by the limit, however large the body is" (
  seed: u32,
  limit: u16,
) {
  var sampler = Sampler.new(seed), definitions = defined()
  body = sampler.shared_term(16 + sampler.below(5000))
  bytes = sim.bytes_allocated(() => {
    expect definitions.define("big", body, limit) fails TooManyParts { .. }
  })

  expect bytes < 1000 + 50 * Int(limit)
}
