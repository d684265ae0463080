import ./tests/constants { parsed }
import ./tests/helpers { defined }
import ./tests/samples { Sampler, World, twin }

// These terms are too small to be collected by themselves. Those that never end are included.
test "collecting after every step changes nothing" (seed: u32) {
  var sampler = Sampler.new(seed, has_waiting: each(false, true))
  for _ in 0..10 {
    World { definitions, unfold, .. } = sampler.world()
    term = sampler.term()
    expect_same_form_when_collected(definitions.normal_form(term, unfold))
    expect_same_form_when_collected(definitions.outermost_form(term, unfold))
    expect_same_when_collected(definitions.compare(term, sampler.nearly(term), unfold).job)
  }
}

test "collecting after every step changes nothing in values that contain themselves" (seed: u32) {
  var sampler = Sampler.new(seed)
  for _ in 0..5 {
    definitions = sampler.knotted_world().definitions
    text = sampler.knotted_text()
    expect_same_form_when_collected(definitions.outermost_form(parsed(text)))
    expect_same_when_collected(definitions.compare(parsed(text), parsed(twin(text))).job)
  }
}

test "collecting after every step changes nothing in values that contain each other" (seed: u32) {
  var sampler = Sampler.new(seed)
  (world, text) = sampler.linked_world(1 + sampler.below(4))
  expect_same_form_when_collected(world.definitions.outermost_form(parsed(text)), fuel: 2000)
}

test "collecting after every step changes no piece that differs" (seed: u32) {
  var sampler = Sampler.new(seed, has_waiting: each(false, true))
  for _ in 0..10 {
    World { definitions, unfold, .. } = sampler.world()
    term = sampler.function_of(sampler.term())
    expect_same_pieces_when_collected(definitions.compare(term, sampler.nearly(term), unfold))
  }
}

test "whole applications and unused parameters outlast a collection" {
  expect_same_pieces_when_collected(defined().compare(parsed(`\x. f a b`), parsed(`\y. g a b`)))
}

fn expect_same_pieces_when_collected<C: Primitive>(start: Comparison<C>) {
  var left_alone = copy start, collected = copy start
  _ = left_alone.run(500)
  for _ in 0..left_alone.steps() {
    _ = collected.run(1)
    collected.job.collect()
  }

  expect collected.difference() == left_alone.difference()
}

fn expect_same_form_when_collected<C: Primitive>(start: Evaluation<C>, fuel: Fuel = 500) {
  match start.job {
    :normal(job) => expect_same_when_collected(job, fuel)
    :outermost(job) => expect_same_when_collected(job, fuel)
  }
}

fn expect_same_when_collected<C: Primitive, Answer: Owned + Copy + Equal, G: job.Goal<C, Answer>>(
  start: Job<C, Answer, G>,
  fuel: Fuel = 500,
) {
  var left_alone = copy start, collected = copy start
  outcome = left_alone.run(fuel)
  for _ in 0..left_alone.steps {
    collected.collect()
    _ = collected.run(1)
  }

  expect collected.run(0) == outcome and collected.steps == left_alone.steps
}
