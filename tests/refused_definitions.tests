// What `define` refuses, and what a refusal costs.

import normalize { AlreadyDefined, Term, TooManyParts, apply, first, function, name, pair, second }
import sim
import ./constants { Constant, parsed }
import ./helpers { defined, doubled, plenty, shown }
import ./samples { Sampler }

test "a name can't be defined twice" {
  var definitions = defined(["a = 1"])
  expect definitions.define("a", parsed("2")) fails AlreadyDefined { name: "a" }
  expect "{AlreadyDefined { name: "a" }}" == "a is already defined"
  expect shown(definitions.normal_form(parsed("a"))) == "1"
}

fn result_of(text: Str) -> Term<Constant> {
  :done(term) = defined().normal_form(parsed(text)).run(plenty) else panic("undecided")
  term
}

test "a result that's doubled 24 times is refused" {
  var definitions = defined(), refusal = ""
  definitions.define("big", result_of(doubled(24))) catch e { refusal = "{e}" }
  expect refusal == "big has more than 10000000 parts"
}

test "a body that's refused leaves no trace" {
  var definitions = defined()
  (body, term) = (parsed("(y, (y, y))"), parsed(`(d, \y. y)`))
  expect definitions.define("d", body, 4) fails TooManyParts { name: "d", limit: 4 }
  expect "{TooManyParts { name: "d", limit: 4 }}" == "d has more than 4 parts"
  expect shown(definitions.normal_form(term)) == `(d, \y. y)`
  definitions.define("d", body, 5)
  expect shown(definitions.normal_form(term)) == `((y, (y, y)), \y1. y1)`
}

test "each kind of part counts as one" {
  var definitions = defined()
  (text, count) = each((`(\p. p.1) (1, q.2)`, 8), ("1", 1))
  expect definitions.define("d", parsed(text), count - 1) fails TooManyParts { .. }
  expect definitions.define("d", parsed(text), each(count, Int.max_value())) succeeds
}

test "a name that's taken fails at once, whatever the body" {
  var definitions = defined(["big = 1"])
  limit = each(0, 10_000_000, Int.max_value())
  expect definitions.define("big", result_of(doubled(200)), limit) fails AlreadyDefined {
    name: "big",
  }

  expect shown(definitions.normal_form(parsed("big"))) == "1"
}

// A term that shares its parts through every kind of term. A copy of its one name would show.
fn Sampler.shared_term(edit self, levels: Int) -> Term<Constant> {
  var term = name<Constant>("x".repeat(100_000))
  for _ in 0..levels {
    other = match @below(4) {
      0 => function("y", term)
      1 => first(term)
      2 => second(term)
      else => term
    }

    term = if @below(2) == 0 { pair(term, other) } else { apply(other, term) }
  }

  term
}

test "what refusing allocates goes by the limit, however large the body is" (
  seed: u32,
  limit: u16,
) {
  var sampler = Sampler.new(seed), definitions = defined()
  body = sampler.shared_term(16 + sampler.below(5000))
  bytes = sim.bytes_allocated(() => {
    expect definitions.define("big", body, limit) fails TooManyParts { .. }
  })

  expect bytes < 1000 + 50 * Int(limit)
}
