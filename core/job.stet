// Runs the machine toward a goal, for as long as there's fuel.

import ./heap { Heap, Roots }
import ./machine { Machine }
import ./primitive { Primitive }

// What the machine is being used for. A goal takes a step whenever the machine is idle.
pub trait Goal<C: Primitive, Answer>: Owned + Copy {
  answer(self) -> Answer?
  step(edit self, edit machine: Machine<C>)

  // What it still needs from the heap.
  roots(self) -> Roots

  // Drops what it knows about cells that have been freed, since their ids will be used again.
  forget_freed(edit self, heap: Heap<C>)
}

// A number of steps.
pub type Fuel = Int where it >= 0

pub type Outcome<Answer> = done(Answer) | undecided

pub type Job<C: Primitive, Answer: Owned + Copy, G: Goal<C, Answer>> {
  machine: Machine<C>,
  goal: G,
  answer: Answer? = none,
  pub readonly steps: Int = 0,
}

pub fn Job.new(take machine: Machine<C>, take goal: G) -> Job<C, Answer, G> {
  Job { machine, goal }
}

pub fn Job.run(edit self, fuel: Fuel) -> Outcome<Answer> {
  for _ in 0..fuel {
    if @answer is not none { break }
    @step()
  }

  if @answer is some(answer) { :done(answer) } else { :undecided }
}

fn Job.step(edit self) {
  if @machine.heap.is_collection_due() { @collect() }
  @steps += 1
  if @machine.is_idle() {
    @goal.step(edit @machine)
    @answer = @goal.answer()
  } else {
    @machine.step()
  }
}

pub fn Job.collect(edit self) {
  @machine.collect(@goal.roots())
  @goal.forget_freed(@machine.heap)
}
