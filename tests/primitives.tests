import ./constants { ticks }
import ./helpers { forever, normal }

test normal {
  "add 1 (add 2 3)"                => "6"
  `let inc = add 1; inc (inc 0)`   => "2"
  `\x. add x (add 1 2)`            => `\x. add x 3`
  "add (add 1 1)"                  => "add 2"
  "add x 1 2"                      => "add x 1 2"
  `if 1 (\x. x) y 5`               => "5"
  "if c (add 1 1) (add 2 2)"       => "if c 2 4"
  "fold 0 (add 5) (succ (succ 0))" => "10"
  "fold z s (succ (succ n))"       => "s (s (fold z s n))"
  "fold z s (succ 0 0)"            => "fold z s (succ 0 0)"
  "countdown 3"                    => "(3, (2, (1, 0)))"
}

test "an operation leaves the arguments that it doesn't need" {
  expect normal("if 0 (tick1 {forever}) (tick2 7)") == "7"
  expect normal("fold (tick3 1) (\\_. 8) (succ (tick4 0))") == "8"
  expect ticks() == [2]
}

test "strict arguments are evaluated from left to right" {
  expect normal("add (tick1 1) (tick2 2)") == "3"
  expect ticks() == [1, 2]
}

test "a shared argument is evaluated once" {
  text = each(
    "let x = tick1 1; add x x",
    "let x = tick1 1; (x, f x x)",
    "let p = (tick1 1, 0); add p.1 p.1",
    "let f = add (tick1 1); (f 1, f 2)",
    "let x = tick1 1; let y = x; let z = if 1 y 0; add z (add y x)",
    `let x = tick1 1; let f = \y. add x y; f (f 0)`,
    `let f = \x. tick1 x; (f, \y. f)`,
    "fold 0 (tick1 (add 1)) (succ (succ 0))",
  )

  expect normal(text) != "undecided"
  expect ticks() == [1]
}

test "an operation can reply with a long list" {
  expect normal("(countdown 200000).2.1") == "199999"
}
