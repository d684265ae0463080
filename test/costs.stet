// Checks limits on time and memory. Large inputs that only need the right answer are in large.stet.

import normalize {
  Comparison, Definitions, Evaluation, Names, Term, Verdict, apply, function, name, pair,
}
import ../demo/arithmetic { Arithmetic, parse }
import ./harness { answer, check, million, plenty, require_that, usage }

fn check_large_pieces() {
  var table = name<Arithmetic>("n")
  for _ in 0..8000 { table = pair(name("n"), table) }
  again = apply(parse("gather (add n -1)"), pair(table, parse("acc")))
  var definitions = Definitions<Arithmetic>.new()
  definitions.define(
    "gather",
    function("n", function("acc", apply(apply(parse("if n"), again), parse("acc")))),
  )

  doubled = "let x = (x, x); ".repeat(200) + "x"
  for (label, text) in [("8,000 tables", "gather 8000 0"), ("200 doublings", doubled[..])] {
    var job = definitions.compare(parse(text), parse("0"))
    require_that(job.run(million) == :done(:different), label)
    time = check("refusing {label}", () => {
      _ = job.difference_within(million) catch _ { return true }
      false
    })

    require_that(time < 1s and usage().peak_bytes < 200 * million, "refusing is cheap")
  }
}

fn defining_doubled(times: Size) -> Text {
  var definitions = Definitions<Arithmetic>.new()
  result = answer(definitions.normal_form(parse("let x = (x, x); ".repeat(times) + "x")))
  definitions.define("big", result) catch e { return "{e}" }
  "accepted"
}

fn check_defining() {
  check("100,000 definitions, each with a finished job in scope", () => {
    var definitions = Definitions<Arithmetic>.new()
    definitions.define("d0", parse("0"))
    for n in 1..=100_000 {
      var job = definitions.compare(parse("add 1 1"), parse("2"))
      _ = job.run(plenty)
      definitions.define("d{n}", parse("add 1 d{n - 1}"))
      if job.run(0) != :done(:same) { return false }
    }

    answer(definitions.normal_form(parse("d100000"))) == parse("100000")
  })

  check("20,000 definitions, each with a job that's kept for later", () => {
    var definitions = Definitions<Arithmetic>.new(), jobs = List<Evaluation<Arithmetic>>()
    definitions.define("d0", parse("0"))
    for n in 1..=20_000 {
      jobs.push(definitions.normal_form(parse("(d{n - 1}, d{n})")))
      definitions.define("d{n}", parse("{n}"))
    }

    jobs.map(job => "{answer(job)}") == List.filled_by(20_000, n => "({n}, d{n + 1})")
  })

  for times in [23, 200] {
    check("refusing a result that's doubled {times} times", () => {
      defining_doubled(times) == "big has more than 10000000 parts"
    })
  }

  check("defining one that's doubled 22 times", () => defining_doubled(22) == "accepted")
  require_that(usage().peak_bytes < 700 * million, "all of that takes under 700 MB")
}

// Does some work without something and then with it, and requires that they cost about the same.
fn require_alike<E>(label: Str, work: fn(Bool) -> Bool fails E) fails E {
  usual = check("{label}, without", () => work(false))
  time = check("{label}, with", () => work(true))
  require_that(time < usual * 4 + 200ms, "{label} cost little")
}

fn says(take comparison: Comparison<Arithmetic>, verdict: Verdict) -> Bool {
  var job = comparison
  job.run(30) == :done(verdict)
}

fn check_folded_names() {
  var definitions = Definitions<Arithmetic>.new(), lemmas = Names.new()
  for n in 0..50_000 {
    definitions.define("lemma{n}", parse("{n}"))
    lemmas.add("lemma{n}")
  }

  (sum, two) = (parse("add 1 1"), parse("2"))
  require_alike("50,000 names for each of 100,000 jobs", has_names => {
    names = if has_names { lemmas } else { Names.new() }
    for _ in 0..50_000 {
      if not says(definitions.compare(sum, two, except: names), :same) { return false }
      if not says(definitions.compare(sum, two, only: names), :same) { return false }
    }

    true
  })

  require_alike("names that are added between 50,000 jobs", is_folded => {
    var growing = Definitions<Arithmetic>.new(), folded = Names.new()
    for n in 0..50_000 {
      growing.define("lemma{n}", parse("{n}"))
      if is_folded { folded.add("lemma{n}") }
      job = growing.compare(parse("lemma{n}"), parse("{n}"), except: folded)
      if not says(job, if is_folded { :different } else { :same }) { return false }
    }

    true
  })
}

fn check_numbered_definitions() {
  term = parse(`\x. const x`)
  require_alike("50,000 definitions that are numbered like a parameter", is_alike => {
    stem = if is_alike { "x" } else { "d" }
    var definitions = Definitions<Arithmetic>.new()
    definitions.define("const", parse(`\a. \x. a`))
    definitions.define("{stem}0", parse("0"))
    for n in 1..=50_000 {
      definitions.define("{stem}{n}", parse("add 1 {stem}{n - 1}"))
      outcome = definitions.normal_form(term).run(29)
      :done(:function("x", :function(inner, :name("x")))) = outcome else return false
      if inner.strip_prefix("x")?.to_int() is none { return false }
    }

    true
  })
}

type Kind = normal_form | outermost_form | comparison

fn is_undecided(
  kind: Kind,
  definitions: Definitions<Arithmetic>,
  term: Term<Arithmetic>,
  fuel: Size,
) -> Bool {
  match kind {
    :normal_form => definitions.normal_form(term).run(fuel) is :undecided
    :outermost_form => definitions.outermost_form(term).run(fuel) is :undecided
    :comparison => definitions.compare(term, parse("1")).run(fuel) is :undecided
  }
}

// Time that went by the square of the size would be 64 times as long.
fn require_linear<E>(label: Str, size: Size, work: fn(Size) -> Bool fails E) fails E {
  short = check("{label}, {size / 8}", () => work(size / 8))
  long = check("{label}, {size}", () => work(size))
  require_that(long < short * 30, "{label} takes linear time")
}

fn check_recursion_under_projections() {
  for kind in Kind.all {
    for body in [`\x. (f x).1`, `\x. (f x).2`] {
      var definitions = Definitions<Arithmetic>.new()
      definitions.define("f", parse(body))
      require_linear("{kind} with f as {body}", 100 * million, fuel => {
        is_undecided(kind, definitions, parse("f 0"), fuel)
      })
    }
  }

  var definitions = Definitions<Arithmetic>.new()
  definitions.define("ones", parse("(1, ones)"))
  definitions.define("drop", parse(`\n. if n (\s. (drop (add n -1)).2) (\s. s) ones`))
  require_linear("dropping items", 10 * million, count => {
    definitions.normal_form(parse("(drop {count}).1")).run(40 * count) == :done(parse("1"))
  })
}

fn main() {
  // These two come first, since they look at the peak of memory.
  check_large_pieces()
  check_defining()

  check_folded_names()
  check_numbered_definitions()
  check_recursion_under_projections()
}
