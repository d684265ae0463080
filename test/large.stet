// Checks the answers for terms that are deep, wide or long-running. Recursion on the call stack
// would crash here, and anything quadratic would take hours. Limits on time and memory are in
// costs.stet.

import normalize {
  Definitions, Difference, Evaluation, Term, apply, constant, function, name, pair,
}
import ../demo/arithmetic { Arithmetic, parse }
import ./harness { answer, check, million, plenty }

// `fact (fact (… inner))`
fn nested_facts(inner: Str, depth: Size) -> Term<Arithmetic> {
  var term = parse(inner)
  for _ in 0..depth { term = apply(name("fact"), term) }
  term
}

// Each job's fuel is in proportion to its size.
fn check_waiting(size: Size) {
  var definitions = Definitions<Arithmetic>.new()
  definitions.define("id", parse(`\x. x`))
  definitions.define("fact", parse(`\n. if n (mul n (fact (add n -1))) 1`), waits_for: [0])
  definitions.define("len", parse(`\xs. if xs.1 (add 1 (len xs.2)) 0`), waits_for: [0])

  check("{size} nested calls that stay", () => {
    var job = definitions.compare(nested_facts("n", size), nested_facts("id n", size))
    job.run(30 * size) == :done(:same)
  })

  check("{size} calls that unfold", () => {
    var list = parse("(0, 0)")
    for _ in 0..size { list = pair(constant(:number(1)), list) }
    var job = definitions.normal_form(apply(name("len"), list))
    job.run(60 * size) == :done(constant(:number(size)))
  })

  check("a call that waits for {size} arguments", () => {
    definitions.define(
      "wide",
      parse("f"),
      waits_for: List.filled_by(size, at => Size(size - 1 - at)),
    )
    var call = name<Arithmetic>("wide")
    for _ in 0..size { call = apply(call, constant(:number(1))) }
    var job = definitions.normal_form(call)
    job.run(30 * size) is :done(term) and "{term}" == "f" + " 1".repeat(size)
  })
}

fn difference(left: Term<Arithmetic>, right: Term<Arithmetic>) -> Difference<Arithmetic> {
  var job = Definitions<Arithmetic>.new().compare(left, right)
  _ = job.run(plenty)
  job.difference() else panic("no difference")
}

fn check_differences() {
  check("a difference inside a million functions with one name", () => {
    var left = parse("x"), right = parse("far")
    for _ in 0..million {
      left = function("x", left)
      right = function("y", right)
    }

    found = difference(function("outer", left), function("far", right))
    (found.left, found.right) == (name("x999999"), name("outer"))
      and Set.of(found.parameters).size == million + 1
  })

  check("pieces with a million arguments", () => {
    var left = parse("f"), right = parse("g")
    for _ in 0..million {
      left = apply(left, name("a"))
      right = apply(right, name("b"))
    }

    found = difference(left, right)
    "{found.left}" == "f" + " a".repeat(million) and "{found.right}" == "g" + " b".repeat(million)
  })

  check("a piece that's a million deep", () => {
    term = nested_facts("n", million)
    "{difference(term, parse("0")).left}" == "{term}"
  })
}

fn check_deep_results() {
  var definitions = Definitions<Arithmetic>.new()
  definitions.define("ten", parse(`\f. \x. f (f (f (f (f (f (f (f (f (f x)))))))))`))
  definitions.define("cube", parse(`\n. \f. n (n (n f))`))
  definitions.define("million", parse(`\f. cube ten (cube ten f)`))

  numeral = answer(definitions.normal_form(parse("million s z")))
  check("writing a result that's a million deep", () => {
    "{numeral}" == "s (".repeat(million - 1) + "s z" + ")".repeat(million - 1)
  })

  check("comparing it with its source", () => {
    var job = definitions.compare(numeral, parse("million s z"))
    job.run(plenty) == :done(:same)
  })

  check(
    "reading it back unevaluated",
    () => "{answer(definitions.outermost_form(numeral))}" == "{numeral}",
  )

  check("a million additions that wait for each other", () => {
    answer(definitions.normal_form(parse("million (add 1) 0"))) == constant(:number(million))
  })
}

fn check_nested_functions() {
  var definitions = Definitions<Arithmetic>.new()
  check("a million parameters with one name, and uses of a far one", () => {
    var term = name<Arithmetic>("x")
    for _ in 0..million { term = function("x", apply(name("far"), term)) }
    text = "{answer(definitions.normal_form(function("far", term)))}"
    text.count("far") == million + 1 and text.contains(`(\x999999. far x999999)`)
  })

  check("a definition that loops, compared with itself inside a million functions", () => {
    definitions.define("loop", parse("loop"))
    var term = name<Arithmetic>("loop")
    for _ in 0..million { term = function("x", term) }
    var job = definitions.compare(term, term)
    job.run(plenty) == :done(:same)
  })
}

fn check_long_runs() {
  var definitions = Definitions<Arithmetic>.new()
  definitions.define("sum", parse(`\n. \t. if n (if t (sum (add n -1) (add t n)) 0) t`))

  check("a loop of a million turns", () => {
    answer(definitions.normal_form(parse("sum 1000000 1"))) == constant(:number(500_000_500_001))
  })

  check("a job after each of 200,000 definitions", () => {
    var many = Definitions<Arithmetic>.new()
    many.define("d0", parse("0"))
    for n in 1..=200_000 {
      many.define("d{n}", parse("add 1 d{n - 1}"))
      _ = answer(many.normal_form(parse("d1")))
    }

    answer(many.normal_form(parse("d200000"))) == constant(:number(200_000))
  })

  check("fuel limits a term with 2^100 leaves", () => {
    huge = answer(definitions.normal_form(parse("let x = (x, x); ".repeat(100) + "x")))
    var job = definitions.normal_form(huge)
    job.run(million) == :undecided
  })
}

fn main() {
  for size in [100_000, million] { check_waiting(size) }
  check_differences()
  check_deep_results()
  check_nested_functions()
  check_long_runs()
}
