// A tour of the package. Its constants are in arithmetic.stet, and syntax.stet reads its terms.

import normalize { Comparison, Definitions, Difference, Evaluation, Unfolding }
import ./arithmetic { Arithmetic, parse }

const fuel = 10_000

// The most parts that a message shows.
const part_limit = 100

fn show(label: Str, take evaluation: Evaluation<Arithmetic>) {
  var job = evaluation
  match job.run(fuel) {
    :done(term) => Console.print("{label}: {term}")
    :undecided => Console.print("{label}: undecided after {job.steps()} steps")
  }
}

fn message(job: Comparison<Arithmetic>) -> Text {
  pieces = job.difference_within(part_limit) catch e { return "{e}" }
  Difference { left, right, parameters } = pieces else panic("terms that differ have pieces")
  place = if parameters.is_empty() { "" } else { ", in a function of {parameters.join(", ")}" }
  "expected `{left}`, found `{right}`{place}"
}

fn show_comparison(
  definitions: Definitions<Arithmetic>,
  left: Str,
  right: Str,
  unfold: Unfolding = :all,
) {
  var job = definitions.compare(parse(left), parse(right), unfold)
  verdict = match job.run(fuel) {
    :done(:same) => "the same"
    :done(:different) => "different: {message(job)}"
    :undecided => "undecided"
  }

  Console.print("{left} and {right}: {verdict}")
}

fn main() {
  var definitions = Definitions<Arithmetic>.new()
  definitions.define("twice", parse(`\f. \x. f (f x)`))
  definitions.define("square", parse(`\n. mul n n`))
  definitions.define("loop", parse("loop"))

  // Unfolding a recursion on an unknown would never end, so these wait for the number to be known.
  definitions.define("factorial", parse(`\n. if n (mul n (factorial (add n -1))) 1`), waits_for: [
    0,
  ])
  definitions.define("Vec", parse(`\A. \n. if n (Prod A (Vec A (add n -1))) Unit`), waits_for: [1])

  term = parse("twice (\\p. (square p.1, p.2)) (3, 0)")
  show("outermost form", definitions.outermost_form(parse(`(\n. (n, square n)) (add 1 2)`)))
  show("normal form", definitions.normal_form(term))
  show("square kept folded", definitions.normal_form(term, :except(Set.of(["square"]))))
  show("no capture", definitions.normal_form(parse("twice x")))
  show("unused loop", definitions.normal_form(parse(`(\x. 1) loop`)))
  show("used loop", definitions.normal_form(parse("add 1 loop")))

  show_comparison(definitions, "twice twice", `\g. twice (twice g)`)
  show_comparison(definitions, "(1, loop)", "(2, loop)")
  show_comparison(definitions, `twice twice twice (\x. (x, x)) 0`, "0")

  show("waiting", definitions.normal_form(parse("(Vec T 2, Vec T n)")))
  show_comparison(definitions, "(factorial 3, factorial n)", "(6, factorial (n, 0).1)")
  show_comparison(definitions, "factorial 3", "6", :except(Set.of(["factorial"])))
  show_comparison(definitions, `\n. \m. Vec T n`, `\a. \b. Vec T b`)

  // Waiting doesn't promise that a job ends.
  show("factorial -1", definitions.normal_form(parse("factorial -1")))

  var job = definitions.normal_form(parse("factorial 20")), pauses = 0
  while job.run(100) is :undecided { pauses += 1 }
  show("factorial 20, after {pauses} pauses", job)
}
