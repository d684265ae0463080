import normalize { Term, apply, constant, first, function, name, pair, second }

test "a term is written with only the parentheses that it needs" {
  twice: Term<Int> = function("f", function("x", apply(name("f"), apply(name("f"), name("x")))))
  expect "{twice}" == `\f. \x. f (f x)`
  expect "{apply(apply(twice, twice), constant(3))}" == `(\f. \x. f (f x)) (\f. \x. f (f x)) 3`

  projections: Term<Int> = pair(first(apply(name("f"), constant(1))), second(first(name("p"))))
  expect "{projections}" == "((f 1).1, p.1.2)"
}

test "a deep term is written and dropped" {
  var deep = constant(0)
  for _ in 0..200_000 { deep = first(deep) }
  expect "{deep}" == "0" + ".1".repeat(200_000)
}
