// The rules that take more than one call to state. Each is proved, and none is ever run.
// core/job.stet proves that it makes no difference how the fuel is split.

import ./normalize { Definitions, Fuel, Names, PartLimit, Primitive, Term, Unfolding }

// A normal form is the one that substituting by hand would give, with nothing captured and no
// folded definition unfolded.
pub fn normal_forms_are_right<C: Primitive>(
  definitions: Definitions<C>,
  subject: Term<C>,
  unfold: Unfolding,
  only: Names?,
  except: Names,
  fuel: Fuel,
) -> ProofOnly<Bool> {
  claim result

  var job = definitions.normal_form(subject, unfold, only, except)
  outcome = job.run(fuel)
  proof_only(
    if outcome is :done(answer) {
      definitions.has_normal_form(subject, answer, unfold, only, except)
    }
  )
}

// Two terms that differ are never called the same.
pub fn no_difference_is_missed<C: Primitive>(
  definitions: Definitions<C>,
  left: Term<C>,
  right: Term<C>,
  unfold: Unfolding,
  only: Names?,
  except: Names,
  fuel: Fuel,
) -> ProofOnly<Bool> {
  claim result

  var job = definitions.compare(left, right, unfold, only, except)
  outcome = job.run(fuel)
  proof_only(
    if definitions.differ(left, right, unfold, only, except) { outcome is not :done(:same) }
  )
}

// A comparison has pieces to give just when it has said that its terms are different.
pub fn has_pieces_just_when_different<C: Primitive>(
  definitions: Definitions<C>,
  left: Term<C>,
  right: Term<C>,
  unfold: Unfolding,
  only: Names?,
  except: Names,
  fuel: Fuel,
) -> Bool {
  claim result

  var job = definitions.compare(left, right, unfold, only, except)
  outcome = job.run(fuel)
  (job.difference() is not none) == (outcome is :done(:different))
}

// No parameter around a difference has the name of anything that was defined when its comparison
// started.
pub fn no_parameter_is_defined<C: Primitive>(
  definitions: Definitions<C>,
  left: Term<C>,
  right: Term<C>,
  unfold: Unfolding,
  only: Names?,
  except: Names,
  fuel: Fuel,
  limit: PartLimit?,
) -> ProofOnly<Bool> {
  claim result

  var job = definitions.compare(left, right, unfold, only, except)
  _ = job.run(fuel)
  pieces = match limit {
    some(most) => job.difference_within(most) catch _ { none }
    none => job.difference()
  }

  proof_only(if pieces is some(found) { definitions.defines_none_of(found.parameters) })
}
