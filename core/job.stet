// Runs the machine toward a goal, for as long as there's fuel.

import ./heap { Heap, Roots }
import ./machine { Machine }
import ./primitive { Primitive }

// What the machine is being used for. A goal takes a step whenever the machine is idle.
//
// The claims about goals are on each goal, and not here. An importer's release would have to prove
// a trait's claims again, and couldn't if its operations use a port, as one that logs does.
pub trait Goal<C: Primitive, Answer>: Owned + Copy {
  answer(self) -> Answer?
  step(edit self, edit machine: Machine<C>)

  // What it still needs from the heap.
  roots(self) -> Roots

  // Drops what it knows about cells that have been freed, since their ids will be used again.
  forget_freed(edit self, heap: Heap<C>)

  // How many things `roots` and `forget_freed` have to look at.
  collection_work(self) -> Int
}

// A number of steps.
pub type Fuel = Int where it >= 0

pub type Outcome<Answer> = done(Answer) | undecided

pub type Job<C: Primitive, Answer: Owned + Copy, G: Goal<C, Answer>> {
  pub readonly machine: Machine<C>,
  pub readonly goal: G,
  pub readonly answer: Answer? = none,
  pub readonly steps: Int = 0,
  // The goal and the machine's stack may hold far more than the heap does, and a collection goes
  // through all of it. So the next one waits for that many steps, which keeps the cost of each step
  // constant.
  earliest_collection: Int = 0,
}

pub fn Job.new(take machine: Machine<C>, take goal: G) -> Job<C, Answer, G> {
  Job { machine, goal }
}

pub fn Job.run(edit self, fuel: Fuel) -> Outcome<Answer> {
  claim old @steps <= @steps <= old @steps + fuel
  claim if result is :undecided { @steps == old @steps + fuel }
  claim if old @answer is some(answer) {
    identical(result, :done(answer)) and identical(self, old self)
  }

  // The job that's left, and so the outcome, depends only on how many steps were allowed.
  claim identical(some(self), (old self).after(fuel))
  claim identical(result, if @answer is some(answer) { :done(answer) } else { :undecided })

  for used in 0..fuel {
    invariant @steps == old @steps + used  // Each pass takes one step.
    invariant identical(some(self), (old self).after(used))

    if @answer is not none { break }
    @step()
  }

  if @answer is some(answer) { :done(answer) } else { :undecided }
}

fn Job.step(edit self) {
  if @machine.heap.is_collection_due() and @steps >= @earliest_collection { @collect() }
  @steps += 1
  if @machine.is_idle() {
    @goal.step(edit @machine)
    @answer = @goal.answer()
  } else {
    @machine.step()
  }
}

pub fn Job.collect(edit self) {
  // Nothing that the machine or the goal can reach is freed or changed.
  claim @machine.has_its_cells() and @machine.heap.has_all((old @goal).roots())
  claim @machine.heap.has_no_loose_ends() and @machine.heap.is_left_of(old @machine.heap)

  @machine.collect(@goal.roots())
  @goal.forget_freed(@machine.heap)
  @earliest_collection = @steps + @goal.collection_work() + @machine.collection_work()
}

// The rest is only for proofs.

// Whether it's `earlier` after a run that kept to its fuel, and gave this outcome.
pub spec fn Job.has_run(
  self,
  earlier: Job<C, Answer, G>,
  fuel: Int,
  outcome: Outcome<Answer>,
) -> Bool {
  identical(some(self), earlier.after(fuel)) and @steps <= earlier.steps + fuel and match outcome {
    :done(answer) => identical(@answer, some(answer))
    :undecided => @answer is none and @steps == earlier.steps + fuel
  }
}

// The job after `fuel` steps, or after fewer if it's done by then. It's none if a step panics.
pub spec fn Job.after(self, fuel: Int) -> Job<C, Answer, G>? {
  if fuel <= 0 { return self }
  before = try @after(fuel - 1)
  if before.answer is not none { before } else { before.stepped() }
}

pub fn Job.stepped(self) -> Job<C, Answer, G>? {
  var next = copy self
  next.step()
  next
}

proof fn Job.fuel_adds_up(self, paused: Job<C, Answer, G>, first: Int, second: Int) {
  require first >= 0, second >= 0, identical(@after(first), some(paused))
  claim identical(paused.after(second), @after(first + second))

  if second > 0 { @fuel_adds_up(paused, first, second - 1) }
}

// Two runs leave just the job that one run with all of their fuel does, so more than two do too.
pub fn Job.resuming_changes_nothing(self, first: Fuel, second: Fuel) -> ProofOnly<Bool> {
  claim result

  var resumed = copy self, uninterrupted = copy self
  _ = resumed.run(first)
  proof @fuel_adds_up(resumed, first, second)
  resumed_outcome = resumed.run(second)
  outcome = uninterrupted.run(first + second)
  proof_only(identical(resumed_outcome, outcome) and identical(resumed, uninterrupted))
}
