// Checks that what a job costs goes by its fuel, or by the limit that was given. Times are CPU
// times, since other scripts run beside this one.

import normalize { Comparison, Definitions, Names, Term, Verdict, apply, function, name, pair }
import unix { Process }
import ../demo/arithmetic { Arithmetic, parse }

const million = 1_000_000

fn require_that(holds: Bool, label: Str) {
  if not holds { panic("failed: {label}") }
}

data Usage { time: Duration, peak_bytes: Int }

fn usage() -> Usage {
  :ok(user, system, peak_bytes) = Process.resource_usage() else panic("usage can't be measured")
  Usage { time: Duration.from_ms((user + system) / 1000), peak_bytes }
}

// `work` returns whether its answers were right.
fn time_of<E>(label: Str, work: fn() -> Bool fails E) -> Duration fails E {
  start = usage().time
  require_that(work(), label)
  time = usage().time - start
  Console.print("{label}: {time}")
  time
}

fn check_large_pieces() {
  var table = name<Arithmetic>("n")
  for _ in 0..8000 { table = pair(name("n"), table) }
  again = apply(parse("gather (add n -1)"), pair(table, parse("acc")))
  var definitions = Definitions<Arithmetic>.new()
  definitions.define(
    "gather",
    function("n", function("acc", apply(apply(parse("if n"), again), parse("acc")))),
  )

  doubled = "let x = (x, x); ".repeat(200) + "x"
  for (label, text) in [("8,000 tables", "gather 8000 0"), ("200 doublings", doubled[..])] {
    var job = definitions.compare(parse(text), parse("0"))
    require_that(job.run(million) == :done(:different), label)
    time = time_of("refusing {label}", () => {
      _ = job.difference_within(million) catch _ { return true }
      false
    })

    require_that(time < 1s and usage().peak_bytes < 200 * million, "refusing is cheap")
  }
}

// Does some work without something and then with it, and requires that they cost about the same.
fn require_alike<E>(label: Str, work: fn(Bool) -> Bool fails E) fails E {
  usual = time_of("{label}, without", () => work(false))
  time = time_of("{label}, with", () => work(true))
  require_that(time < usual * 4 + 200ms, "{label} cost little")
}

fn says(take comparison: Comparison<Arithmetic>, verdict: Verdict) -> Bool {
  var job = comparison
  job.run(30) == :done(verdict)
}

fn check_folded_names() {
  var definitions = Definitions<Arithmetic>.new(), lemmas = Names.new()
  for n in 0..50_000 {
    definitions.define("lemma{n}", parse("{n}"))
    lemmas.add("lemma{n}")
  }

  (sum, two) = (parse("add 1 1"), parse("2"))
  require_alike("50,000 names for each of 100,000 jobs", has_names => {
    names = if has_names { lemmas } else { Names.new() }
    for _ in 0..50_000 {
      if not says(definitions.compare(sum, two, except: names), :same) { return false }
      if not says(definitions.compare(sum, two, only: names), :same) { return false }
    }

    true
  })

  require_alike("names that are added between 50,000 jobs", is_folded => {
    var growing = Definitions<Arithmetic>.new(), folded = Names.new()
    for n in 0..50_000 {
      growing.define("lemma{n}", parse("{n}"))
      if is_folded { folded.add("lemma{n}") }
      job = growing.compare(parse("lemma{n}"), parse("{n}"), except: folded)
      if not says(job, if is_folded { :different } else { :same }) { return false }
    }

    true
  })
}

fn check_numbered_definitions() {
  term = parse(`\x. const x`)
  require_alike("50,000 definitions that are numbered like a parameter", is_alike => {
    stem = if is_alike { "x" } else { "d" }
    var definitions = Definitions<Arithmetic>.new()
    definitions.define("const", parse(`\a. \x. a`))
    definitions.define("{stem}0", parse("0"))
    for n in 1..=50_000 {
      definitions.define("{stem}{n}", parse("add 1 {stem}{n - 1}"))
      outcome = definitions.normal_form(term).run(29)
      :done(:function("x", :function(inner, :name("x")))) = outcome else return false
      if inner.strip_prefix("x")?.to_int() is none { return false }
    }

    true
  })
}

type Kind = normal_form | outermost_form | comparison

fn is_undecided(
  kind: Kind,
  definitions: Definitions<Arithmetic>,
  term: Term<Arithmetic>,
  fuel: Size,
) -> Bool {
  match kind {
    :normal_form => definitions.normal_form(term).run(fuel) is :undecided
    :outermost_form => definitions.outermost_form(term).run(fuel) is :undecided
    :comparison => definitions.compare(term, parse("1")).run(fuel) is :undecided
  }
}

// Time that went by the square of the size would be 64 times as long.
fn require_linear<E>(label: Str, size: Size, work: fn(Size) -> Bool fails E) fails E {
  short = time_of("{label}, {size / 8}", () => work(size / 8))
  long = time_of("{label}, {size}", () => work(size))
  require_that(long < short * 30, "{label} takes linear time")
}

fn check_recursion_under_projections() {
  for kind in Kind.all {
    for body in [`\x. (f x).1`, `\x. (f x).2`] {
      var definitions = Definitions<Arithmetic>.new()
      definitions.define("f", parse(body))
      require_linear("{kind} with f as {body}", 100 * million, fuel => {
        is_undecided(kind, definitions, parse("f 0"), fuel)
      })
    }
  }

  var definitions = Definitions<Arithmetic>.new()
  definitions.define("ones", parse("(1, ones)"))
  definitions.define("drop", parse(`\n. if n (\s. (drop (add n -1)).2) (\s. s) ones`))
  require_linear("dropping items", 10 * million, count => {
    definitions.normal_form(parse("(drop {count}).1")).run(40 * count) == :done(parse("1"))
  })
}

fn main() {
  check_large_pieces()  // This comes first, since it looks at the peak of memory.
  check_folded_names()
  check_numbered_definitions()
  check_recursion_under_projections()
}
