// Definitions that wait for their arguments.

import normalize { AlreadyDefined, TooManyParts, Unfolding }
import ./any_job { run_both_ways }
import ./constants { parsed, ticks }
import ./helpers { defined, examples, fact_of_n, normal, plenty, shown, verdict }

test "a call unfolds if the arguments that it waits for are known, and otherwise stays" {
  expect normal("(fact 3, fact (id n))", examples()) == "(6, fact n)"
  expect normal(`\k. fact (add k (add 1 1))`, examples()) == `\k. fact (add k 2)`
  expect normal("range 1 3", examples()) == "(1, (2, 0))"
  expect normal("range 1 n", examples()) == "range 1 n"
  expect normal("range n 3", examples()) == "range n 3"
  expect normal("len (1, (1, rest))", examples()) == "add 1 (add 1 (len rest))"
}

test "a call with too few arguments stays, and one with more passes them all on" {
  expect normal("fact", examples()) == "fact"
  expect normal("Vec (id T)", examples()) == "Vec T"
  expect normal("(Vec T 0 (id a) b, Vec T n (id 1) 2)", examples()) == "(Unit a b, Vec T n 1 2)"
}

test "each call is decided by itself, however the name got there" {
  expect normal(`(\v. (v 2, v n)) (Vec T)`, examples()) == "(Prod T (Prod T Unit), Vec T n)"
  callee = each("alias", "(fact, 0).1", "if 1 fact 0")
  expect normal("({callee} 3, {callee} n)", examples()) == "(6, fact n)"
  expect normal("(fold 3 fact (succ 0), fold n fact (succ 0))", examples()) == "(6, fact n)"
}

test "calls that share their first arguments each apply the body to them again" {
  (body, term) = (parsed(`tick1 (\a. tick2 (\b. a))`), parsed(`(\v. (v 1, v 2)) (w (tick3 7))`))
  var waiting = defined(), ordinary = defined()
  waiting.define("w", body, waits_for: [1])
  ordinary.define("w", body)

  expect shown(waiting.normal_form(term)) == "(7, 7)"
  expect ticks() == [1, 2, 3, 2]
  expect shown(ordinary.normal_form(term)) == "(7, 7)"
  expect ticks()[4..] == [1, 2, 3]
}

test "the name of a call that stays isn't captured" {
  expect normal(`\fact. alias fact`, examples()) == `\fact1. fact fact1`
}

test "a call that stays is the same only as one with its name and arguments" {
  expect verdict("(fact 3, fact n)", "(6, fact (id n))", examples()) == :done(:same)
  expect verdict(`\a. Vec T a`, `\b. Vec (id T) b`, examples()) == :done(:same)
  expect verdict("fact 0", "fact 1", examples()) == :done(:same)
  expect verdict("alias", "fact", examples()) == :done(:same)
  expect verdict("fact n", each("fact m", "len n", fact_of_n), examples()) == :done(:different)
}

test "functions, pairs and plain data are known, whatever their parts are" {
  expect normal(
    "peek ({each("7", "succ loop", "(loop, loop)", `\x. loop`, "succ", "3 loop")})",
    examples(),
  ) == "1"
}

test "anything else is stuck" {
  argument =
    each("p.1", "(add n 1)", "(add 1)", "add", "(fact n)", "fact", "((1, 2) 3)", "(succ 0).2")
  expect normal("peek {argument}", examples()) == "peek {argument}"
  expect normal("peek id", examples(), :except(Set.of(["id"]))) == "peek id"
}

// An outermost form and its ticks, which have to be the same when it's run one step at a time.
fn outermost_and_ticks(text: Str) -> (Text, List<Int>) {
  job = examples().outermost_form(parsed(text))
  (outcome, seen) = run_both_ways(:evaluation(job), () => 1)
  (if outcome is :done(:term(answer)) { "{answer}" } else { "undecided" }, seen)
}

test outermost_and_ticks {
  "Vec (id T) (id n)"                  => ("Vec (id T) n", [])
  "pick (tick1 1) (tick2 2) (tick3 3)" => ("7", [1, 3, 0])
  "pick (tick1 n) (tick2 2) (tick3 3)" => ("pick n (tick2 2) (tick3 3)", [1])
  "pick (tick1 1) (tick2 2) (tick3 n)" => ("pick 1 (tick2 2) n", [1, 3])
  "pick (tick1 1) (tick2 2)"           => ("pick (tick1 1) (tick2 2)", [])
  "add (pick 1 2 3) (pick 1 2 3)"      => ("14", [0])
  "range n loop"                       => ("range n loop", [])
  "peek alias"                         => ("peek alias", [])
  "peek loop"                          => ("undecided", [])
}

test "a waiting definition that's kept folded waits for nothing" {
  unfold: Unfolding = each(:except(Set.of(["fact"])), :only(Set.of(["Vec"])))
  expect shown(examples().outermost_form(parsed("fact (tick1 3)"), unfold)) == "fact (tick1 3)"
  expect ticks() == []
  expect normal("(fact 3, Vec T 1)", examples(), unfold) == "(fact 3, Prod T Unit)"
}

test "a definition that's refused doesn't wait" {
  var definitions = examples()
  expect definitions.define("id", parsed(`\x. x`), waits_for: [0]) fails AlreadyDefined {
    name: "id",
  }

  expect definitions.define("f", parsed(`\x. 1`), 1, [0]) fails TooManyParts { name: "f", limit: 1 }
  definitions.define("f", parsed(`\x. 1`))
  expect shown(definitions.normal_form(parsed("(id n, f n)"))) == "(n, 1)"
}

// The normal form of a term, once f is defined.
fn with_f(body: Str, waits_for: [Size], text: Str) -> Text {
  var definitions = examples()
  definitions.define("f", parsed(body), waits_for: waits_for)
  normal(text, definitions)
}

test "positions may repeat, come in any order, or be out of any call's reach" {
  expect with_f("g", [2, 0, 2, 0], "(f 1 n 2, (f n 1 2, f 1 2 n))")
    == "(g 1 n 2, (f n 1 2, f 1 2 n))"
  expect with_f("g", [], "(f, f n)") == "(g, g n)"
  expect with_f("g", [0, each(1 << 32, Size.largest())], "f 1 2") == "f 1 2"
}

test "the body may be any term" {
  expect with_f("add", [0], "(f 1 2, f n 2)") == "(3, f n 2)"
  expect with_f("(1, 2)", [0], "(f 3, f.1)") == "((1, 2) 3, f.1)"
  expect with_f("Vec", [0], "(f 7 1, (f 7 n, f T 1))") == "(Prod 7 Unit, (Vec 7 n, f T 1))"
  body = each("f", "f 1", "loop")
  expect with_f(body, [0], "f n") == "f n" and with_f(body, [0], "f 1") == "undecided"
}
