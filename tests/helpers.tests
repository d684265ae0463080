import normalize { Evaluation }
import ./constants { Constant, parsed }

// More fuel than any test's term needs, unless it never ends.
pub const plenty = 100_000

pub const forever = `((\w. w w) (\w. w w))`

pub fn shown(take job: Evaluation<Constant>) -> Text {
  var running = job
  if running.run(plenty) is :done(term) { "{term}" } else { "undecided" }
}

pub fn normal(text: Str) -> Text { shown(normalize.normal_form(parsed(text))) }
