// Runs the machine toward a goal, for as long as there's fuel.

import ./heap { Heap, Roots }
import ./machine { Machine }
import ./meaning { Plain, Rules }
import ./primitive { Primitive }

// What the machine is being used for. A goal takes a step whenever the machine is idle.
pub trait Goal<C: Primitive, Answer>: Owned + Copy {
  answer(self) -> Answer?
    claim identical(result, @found())

  step(edit self, edit machine: Machine<C>)
    claim identical(@subjects(), (old self).subjects())
      and identical(machine.program, old machine.program)
    claim if (old machine).is_idle()
        and (old machine).is_sound()
        and (old self).is_on_track(old machine.heap) {
          machine.is_sound() and not machine.is_loading() and @is_on_track(machine.heap)
        }

  // What it still needs from the heap.
  roots(self) -> Roots

  // Drops what it knows about cells that have been freed, since their ids will be used again.
  forget_freed(edit self, heap: Heap<C>)
    claim if heap.has_all((old self).roots()) { @is_within(heap) }
    claim identical(@subjects(), (old self).subjects()) and (@is_new() or not (old self).is_new())
    claim every before: Heap<C> {
      if (old self).is_on_track(before)
          and heap.keeps(before)
          and identical(heap.program, before.program)
          and heap.has_all((old self).roots()) {
        @is_on_track(heap)
      }
    }

  // Whether every cell and environment that it will look at, or remembers, is in use.
  spec is_within(self, heap: Heap<C>) -> Bool

  // The terms that it's about, and its answer for them.
  spec subjects(self) -> [Plain<C>]
  spec found(self) -> Answer?

  // Whether all that it has done so far is right, and whether it has done nothing yet.
  spec is_on_track(self, heap: Heap<C>) -> Bool
  spec is_new(self) -> Bool

  // A lemma, which does nothing. The machine's own steps don't put a goal off its track.
  stays_on_track(self, before: ProofOnly<Heap<C>>, after: ProofOnly<Heap<C>>)
    claim if @is_on_track(before)
        and after.preserves(before)
        and (@is_new() or identical(after.program, before.program)) {
          @is_on_track(after)
        }
}

// A number of steps.
pub type Fuel = Int where it >= 0

pub type Outcome<Answer> = done(Answer) | undecided

pub type Job<C: Primitive, Answer: Owned + Copy, G: Goal<C, Answer>> {
  pub readonly machine: Machine<C>,
  pub readonly goal: G,
  answer: Answer? = none,
  pub readonly steps: Int = 0,
}

pub fn Job.new(take machine: Machine<C>, take goal: G) -> Job<C, Answer, G> {
  Job { machine, goal }
}

pub fn Job.run(edit self, fuel: Fuel) -> Outcome<Answer> {
  claim old @steps <= @steps <= old @steps + fuel
  claim if result is :undecided { @steps == old @steps + fuel }
  claim if old @answer is some(answer) {
    identical(result, :done(answer)) and identical(self, old self)
  }

  // The job that's left, and so the outcome, depends only on how many steps were allowed.
  claim identical(some(self), (old self).after(fuel))
  claim identical(result, if @answer is some(answer) { :done(answer) } else { :undecided })

  // A job that's on track stays so, and so its answer is right.
  claim @is_about_the_same(old self) and if (old self).is_on_track() { @is_on_track() }

  for used in 0..fuel {
    invariant @is_about_the_same(old self) and if (old self).is_on_track() { @is_on_track() }
    invariant @steps == old @steps + used
    invariant identical(some(self), (old self).after(used))

    if @answer is not none { break }
    @step()
  }

  if @answer is some(answer) { :done(answer) } else { :undecided }
}

fn Job.step(edit self) {
  if @machine.heap.is_collection_due() { @collect() }
  @steps += 1
  if @machine.is_idle() {
    @goal.step(edit @machine)
    @answer = @goal.answer()
  } else {
    before: ProofOnly<Heap<C>> = proof_only(@machine.heap)
    @machine.step()
    @goal.stays_on_track(before, proof_only(@machine.heap))
  }
}

pub fn Job.collect(edit self) {
  // Nothing that the job can reach is freed or changed, and it remembers nothing that was freed.
  claim @machine.has_its_cells() and @goal.is_within(@machine.heap)
  claim @machine.heap.has_no_loose_ends() and @machine.heap.is_left_of(old @machine.heap)
  claim @is_about_the_same(old self)
    and if (old self).is_on_track() and @answer is none { @is_on_track() }

  @machine.collect(@goal.roots())
  @goal.forget_freed(@machine.heap)
}

// The rest is only for proofs.

// Whether it's `earlier` after a run that kept to its fuel, and gave this outcome.
pub spec fn Job.has_run(
  self,
  earlier: Job<C, Answer, G>,
  fuel: Int,
  outcome: Outcome<Answer>,
) -> Bool {
  identical(some(self), earlier.after(fuel)) and @steps <= earlier.steps + fuel and match outcome {
    :done(answer) => identical(@answer, some(answer))
    :undecided => @answer is none and @steps == earlier.steps + fuel
  }
}

pub spec fn Job.is_on_track(self) -> Bool {
  @machine.is_sound()
    and @goal.is_on_track(@machine.heap)
    and (@goal.is_new() or not @machine.is_loading())
    and (@answer is none or identical(@answer, @goal.found()))
}

pub spec fn Job.is_about(self, rules: Rules<C>, subjects: [Plain<C>]) -> Bool {
  identical(@machine.program.rules(), rules) and identical(@goal.subjects(), subjects)
}

pub spec fn Job.is_about_the_same(self, earlier: Job<C, Answer, G>) -> Bool {
  @is_about(earlier.machine.program.rules(), earlier.goal.subjects())
}

// The job after `fuel` steps, or after fewer if it's done by then. It's none if a step panics.
pub spec fn Job.after(self, fuel: Int) -> Job<C, Answer, G>? {
  if fuel <= 0 { return self }
  before = try @after(fuel - 1)
  if before.answer is not none { before } else { before.stepped() }
}

fn Job.stepped(self) -> Job<C, Answer, G>? {
  var next = copy self
  next.step()
  next
}

proof fn Job.fuel_adds_up(self, paused: Job<C, Answer, G>, first: Int, second: Int) {
  require first >= 0, second >= 0, identical(@after(first), some(paused))
  claim identical(paused.after(second), @after(first + second))

  if second > 0 { @fuel_adds_up(paused, first, second - 1) }
}

// Two runs leave just the job that one run with all of their fuel does, so more than two do too.
pub fn Job.resuming_changes_nothing(self, first: Fuel, second: Fuel) -> ProofOnly<Bool> {
  claim result

  var resumed = copy self, uninterrupted = copy self
  _ = resumed.run(first)
  proof @fuel_adds_up(resumed, first, second)
  resumed_outcome = resumed.run(second)
  outcome = uninterrupted.run(first + second)
  proof_only(identical(resumed_outcome, outcome) and identical(resumed, uninterrupted))
}
