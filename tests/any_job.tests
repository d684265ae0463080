// A random job of any of the three kinds.

import normalize { Comparison, Definitions, Evaluation, Names, Unfolding }
import ./constants { Constant }
import ./samples { Sampler }

pub type AnyJob = evaluation(Evaluation<Constant>) | comparison(Comparison<Constant>)

// The seed chooses the kind of job, and its terms.
pub fn AnyJob.new(
  definitions: Definitions<Constant>,
  seed: u32,
  unfold: Unfolding = :all,
  only: Names? = none,
  except: Names = Names.new(),
) -> AnyJob {
  var sampler = Sampler.new(seed)
  term = sampler.term()
  match sampler.below(3) {
    0 => :evaluation(definitions.normal_form(term, unfold, only, except))
    1 => :evaluation(definitions.outermost_form(term, unfold, only, except))
    else => :comparison(definitions.compare(term, sampler.nearly(term), unfold, only, except))
  }
}

pub fn AnyJob.run(edit self, fuel: Size) -> Text {
  match edit self {
    :evaluation(job) => "{job.run(fuel)} after {job.steps()} steps"
    :comparison(job) => "{job.run(fuel)} after {job.steps()} steps"
  }
}
