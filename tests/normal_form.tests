import ./constants { parsed }
import ./helpers { defined, doubled, forever, normal, plenty }

test "terms are reduced inside functions, pairs and stuck applications" {
  expect normal(`\a. (\x. x) a`) == `\a. a`
  expect normal(`((\x. x) 1, (2, 3).2)`) == "(1, 3)"
  expect normal(`f ((\x. x.1) p) (g (1, 2).1).2`) == "f p.1 (g 1).2"
  expect normal(`let two = \f. \x. f (f x); two two s z`) == "s (s (s (s z)))"
}

test "an ill-typed term is left as it is" {
  text = each("(1, 2) 3", `(\x. x).1`, "4.2", "4 5")
  expect normal(text) == text
}

test "an unused argument may go on forever" {
  expect normal("(\\x. 1) {forever}") == "1"
  expect normal("\\y. ({forever}, y).2") == `\y. y`
  expect normal("(1, {forever})") == "undecided"
}

test "a parameter is renamed if it would capture a name" {
  expect normal(`(\x. \y. x) y`) == `\y1. y`
  expect normal(`(\x. \y. x y) (y y1)`) == `\y2. y y1 y2`
  expect normal(`\y. (\x. \y. x y) y`) == `\y. \y1. y y1`
  expect normal(`\x. \x. \x1. x`) == `\x. \x1. \x11. x1`
  expect normal(`(\x. x, \x. x)`) == `(\x. x, \x. x)`
  expect normal(`\a. let f = \b. a b; (f, \b. \a. (f, b a))`)
    == `\a. (\b. a b, \b. \a1. (\b. a b, b a1))`
}

test "a shared function keeps the names that it got where it was first written" {
  expect normal(`(\f. (f, \x. f)) (\x. x)`) == `(\x. x, \x. \x. x)`
  expect normal(`(\f. (\x. f, f)) (\x. x)`) == `(\x. \x1. x1, \x1. x1)`
}

test "a result shares its parts" {
  var job = defined().normal_form(parsed("let x = 0; {doubled(100)}"))
  expect job.run(plenty) is :done(:pair(:pair(_, _), :pair(_, _)))
}

test "a job that runs out of fuel carries on where it stopped" {
  var whole = defined().normal_form(parsed(`let two = \f. \x. f (f x); two two`))
  var paused = copy whole
  answer = whole.run(plenty)
  expect answer is :done(_)

  expect paused.run(0) == :undecided
  expect paused.run(whole.steps() - 1) == :undecided
  expect paused.run(1) == answer
  expect paused.run(5) == answer and paused.steps() == whole.steps()
}
