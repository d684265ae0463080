// A job of any of the three kinds.

import normalize { Comparison, Definitions, Difference, Evaluation, Names }
import normalize { Outcome, Term, Unfolding, Verdict }
import ./constants { Constant, ticks }
import ./helpers { plenty }
import ./samples { Sampler }

pub type AnyJob = evaluation(Evaluation<Constant>) | comparison(Comparison<Constant>)

// The seed chooses the kind of job, and its terms.
pub fn AnyJob.new(
  definitions: Definitions<Constant>,
  seed: u32,
  unfold: Unfolding = :all,
  only: Names? = none,
  except: Names = Names.new(),
) -> AnyJob {
  var sampler = Sampler.new(seed)
  term = sampler.term()
  match sampler.below(3) {
    0 => :evaluation(definitions.normal_form(term, unfold, only, except))
    1 => :evaluation(definitions.outermost_form(term, unfold, only, except))
    else => :comparison(definitions.compare(term, sampler.nearly(term), unfold, only, except))
  }
}

pub type Answer = term(Term<Constant>) | verdict(Verdict)
pub data Progress { outcome: Outcome<Answer>, steps: Int }

pub fn AnyJob.run(edit self, fuel: Size) -> Progress {
  match edit self {
    :evaluation(job) => Progress {
      outcome: if job.run(fuel) is :done(term) { :done(:term(term)) } else { :undecided },
      steps: job.steps(),
    }
    :comparison(job) => Progress {
      outcome: if job.run(fuel) is :done(found) { :done(:verdict(found)) } else { :undecided },
      steps: job.steps(),
    }
  }
}

fn AnyJob.difference(self) -> Difference<Constant>? {
  if self is :comparison(job) { job.difference() } else { none }
}

// Returns a job's outcome on plenty of fuel, and its ticks. If it finishes, it has to do just the
// same when it's resumed again and again, with the amounts that `next_fuel` gives.
pub fn run_both_ways(job: AnyJob, next_fuel: fn() -> Int) -> (Outcome<Answer>, List<Int>) {
  var uninterrupted = copy job, resumed = copy job
  start = ticks().size
  whole = uninterrupted.run(plenty)
  seen = copy ticks()[start..]
  if whole.outcome is :undecided { return (:undecided, seen) }

  var given = 0
  while given < whole.steps {
    fuel = next_fuel()
    given += fuel
    if given < whole.steps {
      expect resumed.run(fuel) == Progress { outcome: :undecided, steps: given }
      expect resumed.difference() is none
    } else {
      expect resumed.run(fuel) == whole
    }
  }

  expect resumed.difference() == uninterrupted.difference()
  expect ticks()[start + seen.size..] == seen
  (whole.outcome, seen)
}
