import normalize { Outcome, Verdict }
import ./any_job { run_both_ways }
import ./constants { parsed, ticks }
import ./helpers { defined, doubled, forever, verdict }

test "terms are the same if they reduce alike, whatever their parameters are called" {
  (left, right) = each(
    (`\x. \y. x`, `\y. \x. y`),
    (`\x. (\f. f x) g`, `\z. g z`),
    ("(add 1 1, p.1)", "(2, (p, 0).1.1)"),
    (`\n. add n (add 1 2)`, `\m. add m 3`),
  )

  expect verdict(left, right) == :done(:same)
}

test "terms with different normal forms differ" {
  (left, right) = each(
    (`\x. \y. x`, `\x. \y. y`),
    (`\x. x`, `\y. x`),
    ("f a", "f a a"),
    ("p.1", "p.2"),
    ("(f, a)", "f a"),
    ("1", "2"),
    (`\x. f x`, "f"),
    ("(p.1, p.2)", "p"),
  )

  expect verdict(left, right) == :done(:different)
  expect verdict(right, left) == :done(:different)
}

test "nothing after the first difference is evaluated" {
  expect verdict("(tick1 1, tick2 {forever})", "(tick3 2, tick4 0)") == :done(:different)
  expect verdict("f (tick5 0)", "g (tick6 0)") == :done(:different)
  expect verdict("f (tick7 0) 0", "f (tick8 0)") == :done(:different)
  expect ticks() == [1, 3]
  expect verdict("({forever}, 1)", "(0, 2)") == :undecided
}

test "both sides share arguments and definitions" {
  definitions = defined(["d = tick1 2"])
  expect verdict("let x = tick2 d; (x, add x d)", "(d, add d 2)", definitions) == :done(:same)
  expect ticks() == [2, 1]
}

test "a shared function is called once for each function that it's compared with" {
  shared = `let f = \x. tick1 x; (f, f)`
  expect verdict(shared, `(\a. a, \b. b)`) == :done(:same)
  expect ticks() == [1, 1]
  expect verdict(shared, `let g = \a. a; (g, g)`) == :done(:same)
  expect ticks()[2..] == [1]
}

test "a folded definition is the same only as itself" {
  definitions = defined(["two = 2", "slow = \\n. {forever}"])
  expect verdict("two", "2", definitions) == :done(:same)
  expect verdict("two", "2", definitions, :only(Set())) == :done(:different)
  expect verdict("slow two", "slow 2", definitions) == :undecided
  expect verdict("slow two", "slow 2", definitions, :except(Set.of(["slow"]))) == :done(:same)
}

test "shared parts are compared once" {
  expect verdict("let x = 2; {doubled(100)}", "let x = add 1 1; {doubled(100)}") == :done(:same)
  expect verdict("({doubled(100)}, 1)", "({doubled(100)}, 2)") == :done(:different)
}

test "values that contain themselves are compared" {
  definitions = defined(["a = (1, a)", "b = (1, (1, b))", "c = (1, (2, c))"])
  expect verdict("a", "b", definitions) == :done(:same)
  expect verdict("b", "c", definitions) == :done(:different)
}

// A tick shows that a definition's evaluation has begun.
const named: List<Text> = [
  `fib = \n. if n (if (add n -1) (add (fib (add n -1)) (fib (add n -2))) 1) 0`,
  "big = tick1 (fib 25)",
  "two = tick2 (add 1 1)",
  "loop = loop",
  "other = other",
]

fn quick_verdict(left: Str, right: Str) -> Outcome<Verdict> {
  var job = defined(named).compare(parsed(left), parsed(right))
  job.run(1000)
}

test "a definition that's compared with itself isn't evaluated" {
  (left, right) = each(
    ("big", "big"),
    ("loop", "loop"),
    (`\x. big`, `\y. big`),
    (`\x. \y. loop`, `\y. \x. loop`),
    ("(big, 0)", "(big, 0)"),
    ("f big", "f big"),
  )

  expect quick_verdict(left, right) == :done(:same)
  expect ticks() == []
}

test "a comparison that skips a definition can be run a step at a time" {
  job = defined(named).compare(parsed(`\x. \y. loop`), parsed(`\y. \x. loop`))
  expect run_both_ways(:comparison(job), () => 1).0 == :done(:verdict(:same))
}

test "a difference is found after a definition that's skipped" {
  expect quick_verdict(`(\x. loop, 1)`, `(\x. loop, 2)`) == :done(:different)
}

test "a parameter with a definition's name is still a parameter" {
  expect quick_verdict(`\two. two`, `\x. two`) == :done(:different)
  expect quick_verdict(`\x. two`, `\two. two`) == :done(:different)
  expect quick_verdict(`\two. \x. two`, `\x. \two. two`) == :done(:different)
}

test "a definition that's compared with anything else is evaluated, once" {
  expect quick_verdict("loop", "other") == :undecided
  expect quick_verdict("loop", "1") == :undecided
  expect quick_verdict(`(\x. two, two)`, `(\x. two, 2)`) == :done(:same)
  expect ticks() == [2]
}
