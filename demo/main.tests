import system { FakeLog, FakeStdout }

test "the tour prints what it should" {
  var stdout = FakeStdout.new()
  code = with Console = edit stdout, Log = FakeLog.new() { main() }
  expect code == 0
  expect stdout.out.utf8_lossy().lines() == [
    "outermost form: (add 1 2, square (add 1 2))",
    "normal form: (81, 0)",
    "square kept folded: (square (square 3), 0)",
    `no capture: \x1. x (x x1)`,
    "unused loop: 1",
    "used loop: undecided after 10000 steps",
    `twice twice and \g. twice (twice g): the same`,
    "(1, loop) and (2, loop): different: expected `1`, found `2`",
    `twice twice twice (\x. (x, x)) 0 and 0: different: the pieces that differ have more than 100 parts`,
    "waiting: (Prod T (Prod T Unit), Vec T n)",
    "(factorial 3, factorial n) and (6, factorial (n, 0).1): the same",
    "factorial 3 and 6: different: expected `factorial 3`, found `6`",
    "\\n. \\m. Vec T n and \\a. \\b. Vec T b: different: expected `n`, found `m`, in a function of n, m",
    "factorial -1: undecided after 10000 steps",
    "factorial 20, after 9 pauses: 2432902008176640000",
  ]
}

test "arithmetic that overflows stays as it is" {
  text = each("add 9223372036854775807 1", "mul 9223372036854775807 2")
  var job = Definitions<Arithmetic>.new().normal_form(parse(text))
  expect job.run(fuel) == :done(parse(text))
}
