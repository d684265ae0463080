// These tests skip no term. If the model finishes, the package has to give its answer after
// evaluating just the same things. If it gives up, the package has to be on the same path.

import normalize { Outcome, Term, Verdict }
import ./constants { Constant, parsed, ticks }
import ./helpers { plenty }
import ./model { plain }
import ./samples { Sampler, World, twin }
import ./sharing_model { Pieces, SharingModel, with_parameters, work_limit }

// A step of the package does less than three pieces of the model's work, so this is too little to
// get as far as a model that gave up.
const too_little = work_limit / 3

fn fuel_for(has_finished: Bool) -> Int {
  if has_finished { plenty } else { too_little }
}

// `start` is how many ticks there were before the job ran.
fn expect_ticks(model: SharingModel, start: Size, has_finished: Bool) {
  seen = copy ticks()[start..]
  expect seen == if has_finished { model.ticks[..] } else { model.ticks.first_items(seen.size) }
}

fn check_normal_form(world: World, term: Term<Constant>) {
  var model = SharingModel.new(world.model), has_finished = true
  root = model.share(plain(term))
  model.normalize(root) catch _ { has_finished = false }

  start = ticks().size
  var job = world.definitions.normal_form(term, world.unfold)
  match job.run(fuel_for(has_finished)) {
    :done(answer) => expect has_finished and plain(answer) == model.normal_form(root)
    :undecided => expect not has_finished
  }

  expect_ticks(model, start, has_finished)
}

// Returns whether the answer has a knot.
fn check_outermost_form(world: World, term: Term<Constant>, turns: Int = 6) -> Bool {
  var model = SharingModel.new(world.model)
  value: Int? = model.outermost(model.share(plain(term))) catch _ { none }

  start = ticks().size
  var job = world.definitions.outermost_form(term, world.unfold)
  outcome = job.run(fuel_for(value is not none))
  expect_ticks(model, start, value is not none)
  expect (outcome is :undecided) == (value is none)

  (:done(answer), some(expected)) = (outcome, value) else return false
  expect model.is_outermost_form(plain(answer), expected, turns)
  "{plain(answer)}".contains("{plain(parsed(`\self. self self`))}")
}

fn check_comparison(world: World, left: Term<Constant>, right: Term<Constant>) {
  var model = SharingModel.new(world.model), pieces: Pieces? = none
  expected: Outcome<Verdict> = {
    pieces = model.difference(model.share(plain(left)), model.share(plain(right)))
    Outcome<Verdict>.done(if pieces is none { :same } else { :different })
  } catch _ {
    :undecided
  }

  start = ticks().size
  var job = world.definitions.compare(left, right, world.unfold)
  expect job.run(fuel_for(expected is :done(_))) == expected
  difference = job.difference()
  expect_ticks(model, start, expected is :done(_))
  expect (difference is none) == (pieces is none)

  (some(found), some(wanted)) = (difference, pieces) else return
  expect found.parameters.size == wanted.parameters.size
  for (piece, value) in [(found.left, wanted.left), (found.right, wanted.right)] {
    form = with_parameters(plain(piece, found.parameters.reversed()), wanted.parameters)
    expect model.is_outermost_form(form, value, 2)
  }
}

test "a normal form evaluates just what the sharing model does" (seed: u32) {
  var sampler = Sampler.new(seed, has_waiting: each(false, true))
  for _ in 0..20 {
    check_normal_form(sampler.world(is_watched: true), sampler.term())
  }
}

test "an outermost form has its parts as the sharing model leaves them" (seed: u32) {
  var sampler = Sampler.new(seed, has_waiting: each(false, true))
  for _ in 0..20 {
    _ = check_outermost_form(sampler.world(is_watched: true), sampler.term())
  }
}

test "an outermost form that contains itself unrolls to the sharing model's" (seed: u32) {
  var sampler = Sampler.new(seed), knots = 0
  while knots < 10 {
    if check_outermost_form(sampler.knotted_world(), parsed(sampler.knotted_text())) { knots += 1 }
  }
}

test "values that contain each other unroll to the sharing model's" (seed: u32) {
  var sampler = Sampler.new(seed)
  for _ in 0..5 {
    (world, text) = sampler.linked_world(1 + sampler.below(4))
    _ = check_outermost_form(world, parsed(text), turns: 2)
  }
}

test "a comparison evaluates just what the sharing model does" (seed: u32) {
  var sampler = Sampler.new(seed, has_waiting: each(false, true))
  for _ in 0..20 {
    left = parsed(sampler.text(sampler.below(7)))
    check_comparison(sampler.world(is_watched: true), left, sampler.nearly(left))
  }
}

test "values that contain themselves are compared as the sharing model does" (seed: u32) {
  var sampler = Sampler.new(seed)
  for _ in 0..20 {
    text = sampler.knotted_text()
    check_comparison(sampler.knotted_world(), parsed(text), parsed(twin(text)))
  }
}

test "pieces inside functions are the sharing model's" (seed: u32) {
  var sampler = Sampler.new(seed, has_waiting: each(false, true))
  for _ in 0..20 {
    var left = sampler.term()
    var right = sampler.nearly(left)
    for _ in 0..=sampler.below(4) {
      left = sampler.function_of(left)
      right = sampler.function_of(right)
    }

    check_comparison(sampler.world(is_watched: true), left, right)
  }
}

test "pieces that contain themselves unroll to the sharing model's" (seed: u32) {
  var sampler = Sampler.new(seed)
  for _ in 0..20 {
    text = sampler.knotted_text()
    check_comparison(sampler.knotted_world(), parsed("\\self. {text}"), parsed("\\x. {text} x"))
  }
}
