fn parsed(text: Str) -> Term<Int> { parse(text, word => word.to_int()) }

test "what the package writes is read back" {
  text = each(`\f. \x. f (f x)`, `(\x. x) (a, \y. y) -3`, "(f 1).1 p.1.2", `(\x. x).2`, `f (\x. x)`)
  expect "{parsed(text)}" == text
}

test "let is a function that's applied at once" {
  expect parsed("let x = f 1; (x, x)") == parsed(`(\x. (x, x)) (f 1)`)
}

test "bad text is refused" {
  expect parsed(each("", "(a", "a)", `\1. x`, `\. x`, "let x = 1", "p.3")) fails scan.ParseError {
    ..,
  }

  expect parsed("(".repeat(2000)) fails TooDeep {}
}
