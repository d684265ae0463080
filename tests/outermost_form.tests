import ./constants { parsed, ticks }
import ./helpers { defined, doubled, forever, plenty, shown }
import ./samples { Sampler }

fn outermost(text: Str, lines: [Str] = []) -> Text {
  shown(defined(lines).outermost_form(parsed(text)))
}

test "nothing inside the outermost form is evaluated" {
  expect outermost(`(\x. \y. add x y) (tick1 1)`) == `\y. add (tick1 1) y`
  expect outermost("(0, (tick2 1, {forever})).2") == `(tick2 1, (\w. w w) (\w. w w))`
  expect outermost(`(\f. f (tick3 1)) g.1`) == "g.1 (tick3 1)"
  expect outermost("fold z s (succ (tick4 0))") == "s (fold z s (tick4 0))"
  expect ticks().is_empty()
}

test "an argument that was evaluated on the way is read as its value" {
  expect outermost("let x = add 1 2; if x (x, add x x) 0") == "(3, add 3 3)"
  expect outermost("add x (add 1 2)") == "add x 3"
}

test "definitions inside the form keep their names" {
  lines = ["ones = cons 1 ones", `cons = \a. \b. (a, b)`]
  expect outermost("ones", lines) == "(1, ones)"
  expect outermost("ones.2.2", lines) == "(1, ones)"
}

test "an unevaluated argument isn't captured" {
  expect outermost(`(\x. \y. x y) (f y)`) == `\y1. f y y1`
  expect outermost(`(\x. \y. \y1. (x, y y1)) (\z. y)`) == `\y1. \y11. (\z. y, y1 y11)`
}

test "an outermost form shares its parts" {
  text = "let x = 0; {doubled(100)}"
  var job = defined().outermost_form(parsed(text))
  expect job.run(plenty) is :done(:pair(:pair(_, _), :pair(_, _)))
}

test "a value that contains itself is still read as a finite term" {
  lines = ["ring = (1, (2, ring.2))"]
  expect outermost("if ring.2.2.2.1 ring.2 0", lines)
    == `(2, (\self. self self) (\self. (2, self self)))`
}

test "the head of a stuck outermost form is never a knot" {
  (start, end) = each(("", ""), ("(", ").1"), ("(", ").2"))
  expect outermost("{start}ring.2.2 5{end}", ["ring = (0, (1, ring.2))"])
    == "{start}(1, (\\self. self self) (\\self. (1, self self))) 5{end}"
}

test "values share a knot only if they contain each other" {
  lines = ["a = (0, (a.2, b.2))", "b = (0, (b.2, a.2))", "ring = (0, (1, ring.2))"]
  both =
    `((\self. self self) (\self. (((self self).1, (self self).2), ((self self).2, (self self).1))))`
  expect outermost("add (add a.2.1.2.1.2 ring.2.2) 0", lines)
    == "add (add {both}.1 ((\\self. self self) (\\self. (1, self self)))) 0"
}

test "a value that contains itself means the same when it's read back" {
  lines = ["a = (1, (b.2, a.2))", "b = (2, (a.2, (3, b.2)))"]
  walked = "let p = a.2; if p.1.2.2.1.2.1.2.1 (p, (p.1, p.1.2)) 0"
  form = outermost(walked, lines)
  expect form.contains("self")

  path = each(".1.2.2.1.2.1", ".2.1.1.1.2.2.2.1", ".2.2.1", ".2.2.2.1.2.1.2.1")
  expect shown(defined(lines).normal_form(parsed("{form}{path}"))) == "3"
}

test "a value that contains itself shares its parts too" {
  lets = "let x = {each("0", "ring.2")}; " + "let x = (x, x); ".repeat(100)
  var job = defined(["ring = (1, {lets} (ring.2, x))"]).outermost_form(parsed("add ring.2.1 0"))
  expect job.run(plenty) is :done(:apply(:apply(:constant(:add), _), _))
}

test "a shared part is still shared after a smaller cycle beside it" {
  var lines = List<Text>(), text = "(ring.2, x)"
  for n in 0..40 {
    lines.push("knot{n} = (0, (1, knot{n}.2))")
    text = "let k = knot{n}.2.2; if k.1 (let x = (x, (k, x)); {text}) 0"
  }

  lines.push("ring = (1, let x = 0; {text})")
  var job = defined(lines.map(line => line[..])).outermost_form(parsed("add ring.2.1 0"))
  expect job.run(plenty) is :done(:apply(:apply(:constant(:add), _), _))
}

// Defines a record for each list of links, which holds the records at those positions. Returns
// whether a sum that has followed every link gets its outermost form.
fn is_written_when_linked(links: [List<Int>]) -> Bool {
  var definitions = defined(), text = "0"
  for n, targets in reverse links {
    var held = "0"
    for at, target in targets {
      held = "(record{target}.2, {held})"
      text = "add record{n}.2{".2".repeat(at)}.1 ({text})"
    }

    definitions.define("record{n}", parsed("(0, {held})"))
  }

  var job = definitions.outermost_form(parsed(text))
  job.run(plenty) is :done(:apply(:apply(:constant(:add), _), _))
}

test "values that contain themselves share the ones that they both hold" {
  // Each row of two holds the next row, and each record holds itself.
  links = List.filled_by(50, n => List.filled_by(3, k => {
    if k == 2 { n } else { min(n / 2 + 1, 24) * 2 + k }
  }))

  expect is_written_when_linked(links)
}

test "values that all contain each other are written once" {
  expect is_written_when_linked(List.filled(20, List.filled_by(20, n => n)))
}

test "an outermost form takes fuel in proportion to its parts, however they're linked" (seed: u32) {
  var sampler = Sampler.new(seed)
  count = 1 + sampler.below(100)
  (world, text) = sampler.linked_world(count)
  var job = world.definitions.outermost_form(parsed(text))
  expect job.run(300 * count) is :done(_)
}
