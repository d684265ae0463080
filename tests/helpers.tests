import normalize { Definitions, Evaluation, Term }
import ./constants { Constant, parsed }

// More fuel than any test's term needs, unless it never ends.
pub const plenty = 100_000

pub const forever = `((\w. w w) (\w. w w))`

// Each line is `name = term`.
pub fn defined(lines: [Str] = []) -> Definitions<Constant> {
  var definitions = Definitions<Constant>.new()
  for line in lines {
    (name, body) = line.cut_text(" = ")
    definitions.define(name, parsed(body else panic("a line has an =")))
  }

  definitions
}

pub fn shown(take job: Evaluation<Constant>) -> Text {
  var running = job
  if running.run(plenty) is :done(term) { "{term}" } else { "undecided" }
}

pub fn normal(text: Str) -> Text { shown(defined().normal_form(parsed(text))) }

// A shared part counts at each use.
pub fn parts(term: Term<Constant>) -> Int {
  match term {
    :name(_) | :constant(_) => 1
    :function(_, a) | :first(a) | :second(a) => 1 + parts(a.value)
    :apply(a, b) | :pair(a, b) => 1 + parts(a.value) + parts(b.value)
  }
}
