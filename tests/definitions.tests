import normalize { AlreadyDefined }
import ./constants { parsed, ticks }
import ./helpers { defined, normal, plenty, shown }

test "only the chosen definitions are unfolded" {
  definitions = defined(["one = 1", `double = \n. add n n`, "two = double one"])
  expect normal("(two, other)", definitions) == "(2, other)"
  expect normal("two", definitions, :only(Set())) == "two"
  expect normal("two", definitions, :only(Set.of(["two", "one"]))) == "double 1"
  expect normal("two", definitions, :except(Set.of(["one"]))) == "add one one"
}

test "definitions may be recursive, and come in any order" {
  definitions =
    defined([`even = \n. if n (odd (add n -1)) 1`, `odd = \n. if n (even (add n -1)) 0`])
  expect normal("(even 10, even 7)", definitions) == "(1, 0)"
  expect normal("ones.2.2.1", defined(["ones = (1, ones)"])) == "1"
}

test "a definition is evaluated once, and only if it's needed" {
  definitions = defined(["used = (tick1 2, add used.1 used.1)", "unused = tick2 0"])
  expect normal("(used.2, if 1 used.1 unused)", definitions) == "(4, 2)"
  expect ticks() == [1]
}

test "each job evaluates a definition for itself" {
  definitions = defined(["two = tick1 (add 1 1)"])
  expect shown(definitions.normal_form(parsed("(two, two)"))) == "(2, 2)"
  expect ticks() == [1]
  expect shown(definitions.normal_form(parsed("(two, two)"))) == "(2, 2)"
  expect ticks() == [1, 1]
}

test "a definition that needs itself or never ends stays undecided" {
  definitions = defined(["a = a", "b = add 1 c", "c = b", "ones = (1, ones)", `deep = \x. deep`])
  expect normal(each("a", "b", "ones", "deep"), definitions) == "undecided"
}

test "parameters and definitions don't capture each other" {
  definitions = defined(["d = (y, e)", "e = 1"])
  expect normal(`(\e. (e, d)) 2`, definitions) == "(2, (y, 1))"
  expect normal(`\y. \e. (y e, d)`, definitions, :except(Set.of(["e"])))
    == `\y1. \e1. (y1 e1, (y, e))`
}

test "a name can't be defined twice" {
  var definitions = defined(["a = 1"])
  expect definitions.define("a", parsed("2")) fails AlreadyDefined { name: "a" }
  expect "{AlreadyDefined { name: "a" }}" == "a is already defined"
  expect shown(definitions.normal_form(parsed("a"))) == "1"
}

test "a paused job doesn't see later definitions" {
  var definitions = defined(["a = (1, b)"])
  var job = definitions.normal_form(parsed("a"))
  expect job.run(3) == :undecided
  definitions.define("b", parsed("2"))
  expect job.run(plenty) == :done(parsed("(1, b)"))
  expect shown(definitions.normal_form(parsed("a"))) == "(1, 2)"
}

test "a later definition changes neither a paused job's parameters nor its steps" {
  var definitions = defined()
  term = parsed(`(later, \y. y)`)
  var job = definitions.normal_form(term), undisturbed = defined().normal_form(term)
  expect job.run(1) == :undecided
  definitions.define("later", parsed("y"))
  expect job.run(plenty) == :done(term)
  expect undisturbed.run(plenty) == :done(term) and job.steps() == undisturbed.steps()
  expect shown(definitions.normal_form(term)) == `(y, \y1. y1)`
}

test "a copy of the definitions is added to independently" {
  var original = defined(["a = 1"])
  var other = copy original
  original.define("b", parsed("2"))
  other.define("b", parsed("3"))
  expect shown(original.normal_form(parsed("(a, b)"))) == "(1, 2)"
  expect shown(other.normal_form(parsed("(a, b)"))) == "(1, 3)"
}

const factorial = `factorial = \n. if n (mul n (factorial (add n -1))) 1`

test "an ordinary recursion on an unknown is undecided, unless it's kept folded" {
  (left, right) = (parsed("factorial n"), parsed("factorial (n, 0).1"))
  expect defined([factorial]).compare(left, right).run(plenty) == :undecided
  expect defined([factorial]).compare(left, right, :only(Set())).run(plenty) == :done(:same)
}

test "an ordinary definition takes no steps to decide" {
  var job = defined([factorial]).normal_form(parsed("factorial 20"))
  expect job.run(plenty) == :done(parsed("2432902008176640000"))
  expect job.steps() == 869
}
