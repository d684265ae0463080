// Why a job that starts on track stays so, through the steps of its goal and of its machine.

part of normalize

spec fn Evaluation.rules(self) -> Rules<C> {
  match @job {
    :normal(job) => job.machine.program.rules()
    :outermost(job) => job.machine.program.rules()
  }
}

// The term whose normal form it's finding.
spec fn Evaluation.subject(self) -> Plain<C> {
  if @job is :normal(job) { job.goal.subject } else { Plain.no_term() }
}

// Whether it's finding a normal form, and all that it has done so far is right.
spec fn Evaluation.is_on_track(self) -> Bool {
  :normal(job) = @job else return false
  (machine, goal) = (job.machine, job.goal)
  machine.is_sound()
    and goal.is_on_track(machine.heap)
    and (goal.is_new() or not machine.is_loading())
    and (job.answer is none or identical(job.answer, goal.found()))
}

// Whether it's on track, with the same terms and rules as `earlier`.
spec fn Evaluation.carries_on(self, earlier: Evaluation<C>) -> Bool {
  @is_on_track()
    and identical(@rules(), earlier.rules())
    and identical(@subject(), earlier.subject())
}

spec fn evaluation<C: Primitive>(job: NormalJob<C>) -> Evaluation<C> {
  Evaluation { job: :normal(job) }
}

proof fn stays_on_track<C: Primitive>(start: NormalJob<C>, fuel: Int) {
  require evaluation(start).is_on_track()
  decreases fuel
  claim if start.after(fuel) is some(job) { evaluation(job).carries_on(evaluation(start)) }

  if fuel > 0 {
    stays_on_track(start, fuel - 1)
    if start.after(fuel - 1) is some(job) and job.answer is none { steps_on_track(job) }
  }
}

proof fn steps_on_track<C: Primitive>(start: NormalJob<C>) {
  require evaluation(start).is_on_track(), start.answer is none
  claim if start.stepped() is some(job) { evaluation(job).carries_on(evaluation(start)) }

  if start.stepped() is some(job) {
    heap = job.machine.heap
    prove every before: Heap<C> {
      if job.goal.is_on_track(before)
          and heap.preserves(before)
          and (job.goal.is_new() or heap.program.follows(before.program)) {
        job.goal.is_on_track(heap)
      }
    } by {
      job.goal.follows_heap(before, heap)
    }
  }
}

spec fn Comparison.rules(self) -> Rules<C> { @job.machine.program.rules() }

// Whether all that it has done so far is right.
spec fn Comparison.is_on_track(self) -> Bool {
  (machine, goal) = (@job.machine, @job.goal)
  machine.is_sound() and goal.is_on_track(machine.heap) and identical(@job.answer, goal.found())
}

// Whether it's on track, with the same terms and rules as `earlier`.
spec fn Comparison.carries_on(self, earlier: Comparison<C>) -> Bool {
  @is_on_track()
    and identical(@rules(), earlier.rules())
    and identical(@job.goal.terms, earlier.job.goal.terms)
}

proof fn Comparison.stays_on_track(self, fuel: Int) {
  require @is_on_track()
  decreases fuel
  claim if @job.after(fuel) is some(job) { Comparison { job }.carries_on(self) }

  if fuel > 0 {
    @stays_on_track(fuel - 1)
    if @job.after(fuel - 1) is some(job) and job.answer is none {
      Comparison { job }.steps_on_track()
    }
  }
}

proof fn Comparison.steps_on_track(self) {
  require @is_on_track(), @job.answer is none
  claim if @job.stepped() is some(job) { Comparison { job }.carries_on(self) }

  if @job.stepped() is some(job) {
    heap = job.machine.heap
    prove every before: Heap<C> {
      if job.goal.is_on_track(before) and heap.preserves(before) { job.goal.is_on_track(heap) }
    } by {
      job.goal.follows_heap(before, heap)
    }
  }
}
