// How a job evaluates ordinary definitions.

import ./constants { parsed, ticks }
import ./helpers { defined, normal, plenty, shown }

test "definitions may be recursive, and come in any order" {
  definitions =
    defined([`even = \n. if n (odd (add n -1)) 1`, `odd = \n. if n (even (add n -1)) 0`])
  expect normal("(even 10, even 7)", definitions) == "(1, 0)"
  expect normal("ones.2.2.1", defined(["ones = (1, ones)"])) == "1"
}

test "a definition is evaluated once, and only if it's needed" {
  definitions = defined(["used = (tick1 2, add used.1 used.1)", "unused = tick2 0"])
  expect normal("(used.2, if 1 used.1 unused)", definitions) == "(4, 2)"
  expect ticks() == [1]
}

test "each job evaluates a definition for itself" {
  definitions = defined(["two = tick1 (add 1 1)"])
  expect shown(definitions.normal_form(parsed("(two, two)"))) == "(2, 2)"
  expect ticks() == [1]
  expect shown(definitions.normal_form(parsed("(two, two)"))) == "(2, 2)"
  expect ticks() == [1, 1]
}

test "a definition that needs itself or never ends stays undecided" {
  definitions = defined(["a = a", "b = add 1 c", "c = b", "ones = (1, ones)", `deep = \x. deep`])
  expect normal(each("a", "b", "ones", "deep"), definitions) == "undecided"
}

test "parameters and definitions don't capture each other" {
  definitions = defined(["d = (y, e)", "e = 1"])
  expect normal(`(\e. (e, d)) 2`, definitions) == "(2, (y, 1))"
  expect normal(`\y. \e. (y e, d)`, definitions, :except(Set.of(["e"])))
    == `\y1. \e1. (y1 e1, (y, e))`
}

const factorial = `factorial = \n. if n (mul n (factorial (add n -1))) 1`

test "an ordinary recursion on an unknown is undecided, unless it's kept folded" {
  (left, right) = (parsed("factorial n"), parsed("factorial (n, 0).1"))
  expect defined([factorial]).compare(left, right).run(plenty) == :undecided
  expect defined([factorial]).compare(left, right, :only(Set())).run(plenty) == :done(:same)
}

test "an ordinary definition takes no steps to decide" {
  var job = defined([factorial]).normal_form(parsed("factorial 20"))
  expect job.run(plenty) == :done(parsed("2432902008176640000"))
  expect job.steps() == 869
}
