import normalize { Evaluation, Term, Verdict }
import ./any_job { run_both_ways }
import ./constants { Constant, parsed, ticks }
import ./helpers { plenty }
import ./model { Model, Plain, plain }
import ./samples { Sampler, World }

// The package has evaluated the arguments that the model needed and no others, and none twice.
fn expect_ticks(model: Model, seen: [Int]) {
  expect Set.of(seen) == model.ticks
  single = seen.filter(label => label > 0)
  expect Set.of(single).size == single.size
}

fn answer_and_ticks(
  job: Evaluation<Constant>,
  edit sampler: Sampler,
) -> (Term<Constant>, List<Int>) {
  (outcome, seen) = run_both_ways(:evaluation(job), () => sampler.below(12))
  :done(:term(answer)) = outcome else panic("the model finished, and the package didn't")
  (answer, seen)
}

test "normal forms are the model's" (seed: u32) {
  var sampler = Sampler.new(seed, has_waiting: each(false, true)), checked = 0
  while checked < 20 {
    World { definitions, unfold, model: fresh } = sampler.world()
    var model = fresh
    term = sampler.term()
    expected = model.normal(plain(term)) catch _ { continue }
    (answer, seen) = answer_and_ticks(definitions.normal_form(term, unfold), edit sampler)
    expect plain(answer) == expected
    expect_ticks(model, seen)
    checked += 1
  }
}

test "outermost forms are the model's" (seed: u32) {
  var sampler = Sampler.new(seed, has_waiting: each(false, true)), checked = 0
  while checked < 20 {
    World { definitions, unfold, model: fresh } = sampler.world()
    var model = fresh
    term = sampler.term()
    expected = model.outermost(plain(term)) catch _ { continue }
    (answer, seen) = answer_and_ticks(definitions.outermost_form(term, unfold), edit sampler)
    expect_ticks(model, seen)

    // The model doesn't share, so its parts may be less evaluated. They have to mean the same.
    expect outline(plain(answer)) == outline(expected)
    meanings = (model.normal(plain(answer)), model.normal(expected)) catch _ { continue }
    expect meanings.0 == meanings.1
    checked += 1
  }
}

// An outermost form without its parts.
fn outline(form: Plain) -> Text {
  match form {
    :bound(_) | :free(_) | :constant(_) => "{form}"
    :function(_) => "function"
    :pair(_, _) => "pair"
    :apply(callee, _) => "{outline(callee)} _"
    :first(whole) => "{outline(whole)}.1"
    :second(whole) => "{outline(whole)}.2"
  }
}

test "comparisons agree with the model's normal forms" (seed: u32) {
  var sampler = Sampler.new(seed, has_waiting: each(false, true)), checked = 0
  while checked < 20 {
    World { definitions, unfold, model: fresh } = sampler.world()
    var model = fresh
    left = sampler.term()
    left_form = model.normal(plain(left)) catch _ { continue }

    // Two unrelated terms would nearly always differ at once.
    :done(reduced) = definitions.normal_form(left, unfold).run(plenty) else panic("undecided")
    right = sampler.nearly(if sampler.below(2) == 0 { left } else { reduced })
    right_form = model.normal(plain(right)) catch _ { continue }
    expected: Verdict = if left_form == right_form { :same } else { :different }

    job = definitions.compare(left, right, unfold)
    expect run_both_ways(:comparison(job), () => 1).0 == :done(:verdict(expected))
    checked += 1
  }
}

// These terms may be just a name, and need have no normal form.
test "a comparison evaluates only what the model's does" (seed: u32) {
  var sampler = Sampler.new(seed, has_waiting: each(false, true)), checked = 0
  while checked < 100 {
    World { definitions, unfold, model: fresh } = sampler.world(is_watched: true)
    var model = fresh
    left = parsed(sampler.text(sampler.below(5)))
    right = sampler.nearly(left)
    pieces = model.difference(plain(left), plain(right)) catch _ { continue }

    start = ticks().size
    var job = definitions.compare(left, right, unfold)
    expect job.run(plenty) == :done(if pieces is none { :same } else { :different })

    // It may evaluate less, since it skips a value that both sides share.
    expect ticks()[start..].filter(label => not model.ticks.has(label)) == []
    checked += 1
  }
}

test "the pieces that differ are the model's" (seed: u32) {
  set_time_limit(120s)
  var sampler = Sampler.new(seed, has_waiting: each(false, true)), checked = 0
  while checked < 10 {
    World { definitions, unfold, model: fresh } = sampler.world()
    var model = fresh
    left = sampler.term()
    right = sampler.nearly(left)
    pieces = model.difference(plain(left), plain(right)) catch _ { continue }
    expected = pieces else continue

    var job = definitions.compare(left, right, unfold)
    expect job.run(plenty) == :done(:different)
    found = job.difference() else panic("terms that differ have pieces")
    expect found.parameters.size == expected.depth

    // The model doesn't share, so its parts may be less evaluated. They have to mean the same.
    for (piece, wanted) in [(found.left, expected.left), (found.right, expected.right)] {
      form = plain(piece, found.parameters.reversed())
      expect outline(form) == outline(wanted)
      meanings = (model.normal(form), model.normal(wanted)) catch _ { continue }
      expect meanings.0 == meanings.1
    }

    checked += 1
  }
}
