import normalize {
  Comparison, Definitions, Difference, Evaluation, Outcome, Term, Unfolding, Verdict,
}
import ./constants { Constant, parsed }

// More fuel than any test's term needs, unless it never ends.
pub const plenty = 100_000

pub const forever = `((\w. w w) (\w. w w))`

// Each line is `name = term`.
pub fn defined(lines: [Str] = []) -> Definitions<Constant> {
  var definitions = Definitions<Constant>.new()
  for line in lines {
    (name, body) = line.cut_text(" = ")
    definitions.define(name, parsed(body else panic("a line has an =")))
  }

  definitions
}

pub const fact_of_n = "if n (mul n (fact (add n -1))) 1"

// Definitions that loop, that contain themselves and that wait.
pub fn examples() -> Definitions<Constant> {
  var definitions = defined([
    `id = \x. x`,
    "alias = fact",
    "loop = loop",
    "ring = (0, (1, ring.2))",
    `ones = \k. (ones, (k, 1))`,
    `twos = \j. (twos, (j, 2))`,
  ])

  waiting: List<(Text, Text, List<Size>)> = [
    ("fact", "\\n. {fact_of_n}", [0]),
    ("Vec", `\A. \n. if n (Prod A (Vec A (add n -1))) Unit`, [1]),
    ("range", `\a. \b. if (add b (mul a -1)) (a, range (add a 1) b) 0`, [0, 1]),
    ("len", `\xs. if xs.1 (add 1 (len xs.2)) 0`, [0]),
    ("peek", `\x. 1`, [0]),
    ("pick", `tick0 (\a. \b. \c. add a (add c c))`, [2, 0]),
  ]

  for (name, body, waits_for) in waiting {
    definitions.define(name, parsed(body), waits_for: waits_for)
  }

  definitions
}

pub fn shown(take job: Evaluation<Constant>) -> Text {
  var running = job
  if running.run(plenty) is :done(term) { "{term}" } else { "undecided" }
}

pub fn normal(
  text: Str,
  definitions: Definitions<Constant> = Definitions.new(),
  unfold: Unfolding = :all,
) -> Text {
  shown(definitions.normal_form(parsed(text), unfold))
}

// A comparison that has been run with plenty of fuel.
pub fn compared(
  left: Str,
  right: Str,
  definitions: Definitions<Constant> = Definitions.new(),
  unfold: Unfolding = :all,
) -> Comparison<Constant> {
  var job = definitions.compare(parsed(left), parsed(right), unfold)
  _ = job.run(plenty)
  job
}

pub fn verdict(
  left: Str,
  right: Str,
  definitions: Definitions<Constant> = Definitions.new(),
  unfold: Unfolding = :all,
) -> Outcome<Verdict> {
  definitions.compare(parsed(left), parsed(right), unfold).run(plenty)
}

// The left piece, the right piece, and then the parameters.
pub fn listed(difference: Difference<Constant>?) -> List<Text> {
  found = difference else return []
  ["{found.left}", "{found.right}"] + found.parameters
}

// Text for a term that holds `x` in 2 to the power of `times` places, and shares them.
pub fn doubled(times: Size) -> Text { "let x = (x, x); ".repeat(times) + "x" }

// A shared part counts at each use.
pub fn parts(term: Term<Constant>) -> Int {
  match term {
    :name(_) | :constant(_) => 1
    :function(_, a) | :first(a) | :second(a) => 1 + parts(a.value)
    :apply(a, b) | :pair(a, b) => 1 + parts(a.value) + parts(b.value)
  }
}
