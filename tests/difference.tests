// The two pieces at which a comparison stopped.

import normalize { Unfolding }
import ./constants { parsed, ticks }
import ./helpers { compared, defined, doubled, examples, listed, plenty, shown }

fn pieces(left: Str, right: Str, unfold: Unfolding = :all) -> List<Text> {
  var job = compared(left, right, examples(), unfold)
  expect job.run(0) == :done(:different)
  listed(job.difference())
}

test "the pieces are those of the first difference" {
  expect pieces("(1, (add 1 1, 3))", "(1, (5, 4))") == ["2", "5"]
  expect pieces("id 1", "(1, 2)") == ["1", "(1, 2)"]
  expect pieces("Vec T n", "Vec T (id m)") == ["n", "m"]
  expect pieces("Vec T 2", "Vec T 1") == ["Prod T (Vec T (add 1 -1))", "Unit"]
}

test "pieces that are being applied come with all of their arguments" {
  (left, right) = each(
    ("Vec T n", "List T"),
    ("f a", "f a b"),
    ("p.1 a", "p.2 a"),
    ("f 1 2", "f 3"),
    ("add n 1", "mul n 1"),
  )

  expect pieces(left, right) == [left, right]
  expect pieces(right, left) == [right, left]
}

test "pieces aren't widened past an argument, a projection or a pair" {
  expect pieces("g (f a) 1", "g (h a) 2") == ["f a", "h a"]
  expect pieces("p.1 a", "q.1 a") == ["p", "q"]
  expect pieces("(f a).2 b", "(g a).2 b") == ["f a", "g a"]
  expect pieces("(1, 2) a", "(1, 3) a") == ["2", "3"]
  expect pieces("(f a, g)", "(f a, h)") == ["g", "h"]
}

test "the parameters are those around the pieces, by the left term's names" {
  expect pieces(`\x. \y. f x y`, `\u. \v. f u u`) == ["y", "x", "x", "y"]
  expect pieces(`(\x. x, \y. (y, 1))`, `(\u. u, \v. \w. v)`) == ["(y, 1)", `\w. y`, "y"]
  expect pieces(`\x. 1`, `\u. 2`) == ["1", "2", "x"]
  expect pieces(`\x. (\y. \z. y, x.1)`, `\u. (\v. \w. v, u.2)`) == ["x.1", "x.2", "x"]
  expect pieces(`(\x. x, 1)`, `(\u. u, 2)`) == ["1", "2"]
  expect pieces("id", `\u. u 1`) == ["x", "x 1", "x"]
}

test "no name in a piece is captured" {
  expect pieces(`\x. x`, `\y. x`) == ["x1", "x", "x1"]
  expect pieces(`\x. \x. x`, `\u. \v. u`) == ["x1", "x", "x", "x1"]
  expect pieces(`\Unit. Unit`, `\u. Vec u 0`) == ["Unit1", "Unit", "Unit1"]
  expect pieces(`\x. (\x. x, x)`, `\u. \x. u x`) == [`(\x1. x1, x)`, `\x1. x x1`, "x"]
}

test "a parameter doesn't have the name of a definition that nothing uses" {
  definitions = defined(["n = 5"])
  unfold = each(Unfolding.all, Unfolding.except(Set.of(["n"])))
  var job = definitions.compare(parsed(`\n. Vec T n`), parsed(`\k. Vec T 5`), unfold)
  expect job.run(plenty) == :done(:different)
  expect listed(job.difference()) == ["n1", "5", "n1"]

  job = definitions.compare(parsed(`\n. Vec T n`), parsed(`\k. List T`), unfold)
  expect job.run(plenty) == :done(:different)
  expect listed(job.difference()) == ["Vec T n1", "List T", "n1"]
}

test "a definition that nothing uses renames no parameter in a normal or an outermost form" {
  (definitions, term) = (defined(["n = 5"]), parsed(`\n. Vec T n`))
  expect shown(definitions.normal_form(term)) == `\n. Vec T n`
  expect shown(definitions.outermost_form(term)) == `\n. Vec T n`
}

test "a name that's defined after a comparison starts renames no parameter" {
  var definitions = defined()
  var job = definitions.compare(parsed(`\n. Vec T n`), parsed(`\k. Vec T 5`))
  definitions.define("n", parsed("5"))
  expect job.run(plenty) == :done(:different) and listed(job.difference()) == ["n", "5", "n"]
}

test "a parameter's number doesn't give it a definition's name" {
  var job = defined(["x1 = 5"]).compare(parsed(`\x. \x. x`), parsed(`\a. \b. 5`))
  expect job.run(plenty) == :done(:different)
  expect listed(job.difference()) is [left, "5", "x", inner]
    and left == inner
    and inner.strip_prefix("x")?.to_int() is some(2..)
}

test "asking for the pieces evaluates nothing" {
  expect pieces("(tick1 1, tick2 2)", "(tick3 7, tick4 2)") == ["1", "7"]
  expect pieces("(id 1, loop)", "0") == ["(id 1, loop)", "0"]
  expect pieces("(tick5 1, 2)", `\x. tick6 x`) == ["(tick5 1, 2)", `\x. tick6 x`]
  expect ticks() == [1, 3]
}

test "a definition that's kept folded stays so in a piece" {
  expect pieces("(fact 3, 1)", "(6, 2)", :except(Set.of(["fact"]))) == ["fact 3", "6"]
  expect pieces("(fact 3, 1)", "(6, 2)") == ["1", "2"]
}

test "terms that are the same, or undecided, have no pieces" {
  var same = examples().compare(parsed("fact 3"), parsed("6"))
  expect same.run(plenty) == :done(:same) and same.difference() is none

  var endless = examples().compare(parsed("loop"), parsed("1"))
  expect endless.run(plenty) == :undecided and endless.difference() is none
}

test "a comparison can be asked, resumed and asked again" {
  var job = examples().compare(parsed("fact 3"), parsed("7"))
  var unasked = copy job
  expect job.difference() is none
  expect job.run(5) == :undecided and job.difference() is none
  for _ in 0..2 {
    expect job.run(plenty) == :done(:different)
    expect listed(job.difference()) == ["6", "7"]
  }

  expect unasked.run(plenty) == :done(:different) and unasked.steps() == job.steps()
}

test "values that contain themselves have pieces" {
  expect pieces("ones", "twos") == ["1", "2", "k"]
  expect pieces(`\self. ring.2.2`, `\x. x`)
    == [`(1, (\self1. self1 self1) (\self1. (1, self1 self1)))`, "self", "self"]
}

test "a piece shares its parts" {
  var job = examples().compare(parsed(doubled(100)), parsed("f ({doubled(100)})"))
  expect job.run(plenty) == :done(:different)
  expect job.difference() is some(found)
    and found.left is :pair(:pair(_, _), :pair(_, _))
    and found.right is :apply(:name("f"), _)
}
