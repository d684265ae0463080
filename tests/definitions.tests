import normalize { AlreadyDefined, Unfolding }
import ./constants { parsed, ticks }
import ./helpers { defined, plenty, shown }

fn normal_with(lines: [Str], text: Str, unfold: Unfolding = :all) -> Text {
  shown(defined(lines).normal_form(parsed(text), unfold))
}

test "only the chosen definitions are unfolded" {
  lines = ["one = 1", `double = \n. add n n`, "two = double one"]
  expect normal_with(lines, "(two, other)") == "(2, other)"
  expect normal_with(lines, "two", :only(Set())) == "two"
  expect normal_with(lines, "two", :only(Set.of(["two", "one"]))) == "double 1"
  expect normal_with(lines, "two", :except(Set.of(["one"]))) == "add one one"
}

test "definitions may be recursive, and come in any order" {
  lines = [`even = \n. if n (odd (add n -1)) 1`, `odd = \n. if n (even (add n -1)) 0`]
  expect normal_with(lines, "(even 10, even 7)") == "(1, 0)"
  expect normal_with(["ones = (1, ones)"], "ones.2.2.1") == "1"
}

test "a definition is evaluated once, and only if it's needed" {
  lines = ["used = (tick1 2, add used.1 used.1)", "unused = tick2 0"]
  expect normal_with(lines, "(used.2, if 1 used.1 unused)") == "(4, 2)"
  expect ticks() == [1]
}

test "each job evaluates a definition for itself" {
  definitions = defined(["two = tick1 (add 1 1)"])
  expect shown(definitions.normal_form(parsed("(two, two)"))) == "(2, 2)"
  expect ticks() == [1]
  expect shown(definitions.normal_form(parsed("(two, two)"))) == "(2, 2)"
  expect ticks() == [1, 1]
}

test "a definition that needs itself or never ends stays undecided" {
  lines = ["a = a", "b = add 1 c", "c = b", "ones = (1, ones)", `deep = \x. deep`]
  expect normal_with(lines, each("a", "b", "ones", "deep")) == "undecided"
}

test "parameters and definitions don't capture each other" {
  lines = ["d = (y, e)", "e = 1"]
  expect normal_with(lines, `(\e. (e, d)) 2`) == "(2, (y, 1))"
  expect normal_with(lines, `\y. \e. (y e, d)`, :except(Set.of(["e"])))
    == `\y1. \e1. (y1 e1, (y, e))`
}

test "a name can't be defined twice" {
  var definitions = defined(["a = 1"])
  expect definitions.define("a", parsed("2")) fails AlreadyDefined { name: "a" }
  expect "{AlreadyDefined { name: "a" }}" == "a is already defined"
  expect shown(definitions.normal_form(parsed("a"))) == "1"
}

test "a paused job doesn't see later definitions" {
  var definitions = defined(["a = (1, b)"])
  var job = definitions.normal_form(parsed("a"))
  expect job.run(3) == :undecided
  definitions.define("b", parsed("2"))
  expect job.run(plenty) == :done(parsed("(1, b)"))
  expect shown(definitions.normal_form(parsed("a"))) == "(1, 2)"
}

test "a later definition changes neither a paused job's parameters nor its steps" {
  var definitions = defined()
  term = parsed(`(later, \y. y)`)
  var job = definitions.normal_form(term), undisturbed = defined().normal_form(term)
  expect job.run(1) == :undecided
  definitions.define("later", parsed("y"))
  expect job.run(plenty) == :done(term)
  expect undisturbed.run(plenty) == :done(term) and job.steps() == undisturbed.steps()
  expect shown(definitions.normal_form(term)) == `(y, \y1. y1)`
}

test "a copy of the definitions is added to independently" {
  var original = defined(["a = 1"])
  var other = copy original
  original.define("b", parsed("2"))
  other.define("b", parsed("3"))
  expect shown(original.normal_form(parsed("(a, b)"))) == "(1, 2)"
  expect shown(other.normal_form(parsed("(a, b)"))) == "(1, 3)"
}

const factorial = `factorial = \n. if n (mul n (factorial (add n -1))) 1`

test "an ordinary recursion on an unknown is undecided, unless it's kept folded" {
  (left, right) = (parsed("factorial n"), parsed("factorial (n, 0).1"))
  expect defined([factorial]).compare(left, right).run(plenty) == :undecided
  expect defined([factorial]).compare(left, right, :only(Set())).run(plenty) == :done(:same)
}

test "an ordinary definition takes no steps to decide" {
  var job = defined([factorial]).normal_form(parsed("factorial 20"))
  expect job.run(plenty) == :done(parsed("2432902008176640000"))
  expect job.steps() == 869
}
