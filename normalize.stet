// Reduces function terms over your own constants, on a lazy machine that can be paused and resumed.

pub module

part core/proofs/jobs

import ./core/comparer { Comparer }
import ./core/difference
import ./core/folding { Folding }
import ./core/heap { Heap }
import ./core/job { Job }
import ./core/library { Library }
import ./core/machine { Machine }
import ./core/meaning { Plain, Rules, plain }
import ./core/names
import ./core/normalizer { Normalizer }
import ./core/outermost { Outermost }
import ./core/primitive
import ./core/term

// Build one with the functions below, and take it apart by matching the cases with the same names.
pub type Term<C: Owned> = term.Term<C>

// A parameter, a definition or an unknown.
pub fn name<C: Owned>(take text: Text) -> Term<C> { :name(text) }

pub fn constant<C: Owned>(take value: C) -> Term<C> { :constant(value) }

pub fn function<C: Owned>(take parameter: Text, take body: Term<C>) -> Term<C> {
  :function(parameter, Frozen.of(body))
}

pub fn apply<C: Owned>(take callee: Term<C>, take argument: Term<C>) -> Term<C> {
  :apply(Frozen.of(callee), Frozen.of(argument))
}

pub fn pair<C: Owned>(take left: Term<C>, take right: Term<C>) -> Term<C> {
  :pair(Frozen.of(left), Frozen.of(right))
}

pub fn first<C: Owned>(take whole: Term<C>) -> Term<C> { :first(Frozen.of(whole)) }

pub fn second<C: Owned>(take whole: Term<C>) -> Term<C> { :second(Frozen.of(whole)) }

// Says what your constants do, with `arity`, `is_strict` and `reduce`. See core/primitive.stet.
pub trait Primitive = primitive.Primitive
pub type Operand<C: Owned> = primitive.Operand<C>
pub type Reduction<C: Owned> = primitive.Reduction<C>

pub type AlreadyDefined = library.AlreadyDefined
pub type TooManyParts = library.TooManyParts

// The most parts that a body may have, or two pieces that differ. Each name, constant, function,
// application, pair, `.1` and `.2` is one part, and a shared part counts at each use.
pub type PartLimit = term.PartLimit

// Which definitions a job may unfold: `:all`, `:only(names)` or `:except(names)`. Each job has its
// own copy of the Set, so use Names if there are many.
pub type Unfolding = folding.Unfolding

// A set of names, with `new`, `add` and `has`, to give a job as its `only` or its `except`. Jobs
// and copies share it, and none of them sees a name that's added later.
pub type Names = names.Names

// The named terms that jobs may unfold. Jobs and copies share them, even after more are defined.
pub type Definitions<C: Primitive> { library: Library<C> }

pub fn Definitions.new() -> Definitions<C> {
  claim every title: Text { result.library.body(title) is none }

  Definitions { library: Library.new() }
}

// The body may use any definition, including this one and those that are added later. A job that
// has already started keeps the definitions that it started with.
//
// `waits_for` has positions of arguments, counted from 0, in any order. If it has any, a call
// unfolds only when each of those comes to a function, a pair or plain data, and otherwise stays.
pub fn Definitions.define(
  edit self,
  title: Str,
  take body: Term<C>,
  limit: PartLimit = 10_000_000,
  waits_for: [Size] = [],
) fails AlreadyDefined | TooManyParts {
  claim if (old @library).body(title) is not none {
    fails AlreadyDefined
  } else if body.parts() > limit {
    fails TooManyParts
  } else {
    succeeds
      and identical(@library.body(title), some(body))
      and @library.waits_just_for(title, waits_for)
  }

  claim if fails { identical(self, old self) }
  claim every other: Text {
    other == title or @library.defines_alike(old @library, other)
  }

  @library.define(title, body, limit, waits_for)
}

// A number of steps.
pub type Fuel = job.Fuel

// `:done(answer)`, or `:undecided` if the fuel ran out.
pub type Outcome<Answer> = job.Outcome<Answer>

// A job whose answer is a term. It's plain data, so a copy carries on independently.
pub type Evaluation<C: Primitive> { job: FormJob<C> }

type FormJob<C: Primitive> = normal(NormalJob<C>) | outermost(Job<C, Term<C>, Outermost<C>>)
type NormalJob<C: Primitive> = Job<C, Term<C>, Normalizer<C>>

// Starts to reduce a term until its outermost form is known: a function, a pair, a constant, or
// something that's stuck. Its parts are left as they stand then.
//
// `unfold`, `only` and `except` keep definitions folded, as they do for `normal_form`.
pub fn Definitions.outermost_form(
  self,
  take subject: Term<C>,
  take unfold: Unfolding = :all,
  take only: Names? = none,
  take except: Names = Names.new(),
) -> Evaluation<C> {
  claim identical(result.rules(), @rules(unfold, only, except))

  var machine = Machine.new(@library, Folding { unfold, only, except })
  root = machine.load(subject)
  Evaluation { job: :outermost(Job.new(machine, Outermost<C>.evaluating(root))) }
}

// Starts to reduce a term everywhere, including inside its functions and pairs.
//
// Every definition may be replaced with its body, unless one of the last three arguments keeps it
// folded. It's then treated as an unknown.
// - `unfold` chooses by a Set, as `:only(set)` or `:except(set)`, which the job copies.
// - `only` keeps folded every name that it doesn't have.
// - `except` keeps folded every name that it has.
pub fn Definitions.normal_form(
  self,
  take subject: Term<C>,
  take unfold: Unfolding = :all,
  take only: Names? = none,
  take except: Names = Names.new(),
) -> Evaluation<C> {
  claim result.is_on_track() and identical(result.rules(), @rules(unfold, only, except))
  claim identical(result.subject(), plain(subject, []))

  var machine = Machine.new(@library, Folding { unfold, only, except })
  spec term = subject
  root = machine.load(subject)
  prove plain(term, []).has_no_parameters() by {
    prove every text: Text { not plain(term, []).has_parameter(text) } by {
      meaning.plain_lacks(term, [], text)
    }
  }

  goal = Normalizer.new(machine, root)
  Evaluation { job: :normal(Job.new(machine, goal)) }
}

// Takes at most `fuel` more steps. If that's not enough it returns `:undecided`, and the next call
// carries on from there. Once the job is done, each call returns the same answer for no fuel.
pub fn Evaluation.run(edit self, fuel: Fuel) -> Outcome<Term<C>> {
  claim match (old @job, @job) {
    (:normal(before), :normal(after)) => after.has_run(before, fuel, result)
    (:outermost(before), :outermost(after)) => after.has_run(before, fuel, result)
    else => false
  }

  claim if (old self).is_on_track() {
    @carries_on(old self)
      and if result is :done(answer) { is_normal_form(@rules(), @subject(), answer) }
  } by {
    if old @job is :normal(before) { stays_on_track(before, fuel) }
    if @job is :normal(after) { after.goal.is_right(after.machine.heap) }
  }

  match edit @job {
    :normal(job) => job.run(fuel)
    :outermost(job) => job.run(fuel)
  }
}

// The fuel that all of its runs have used.
pub fn Evaluation.steps(self) -> Int {
  match @job {
    :normal(job) => job.steps
    :outermost(job) => job.steps
  }
}

// `:same` or `:different`.
pub type Verdict = comparer.Verdict

// A job that finds out whether two terms come to the same thing.
pub type Comparison<C: Primitive> { job: Job<C, Verdict, Comparer<C>> }

// Starts to compare two terms, from the outside in and from left to right, as far as their first
// difference. The names of parameters don't matter.
//
// `unfold`, `only` and `except` keep definitions folded, as they do for `normal_form`.
pub fn Definitions.compare(
  self,
  take left: Term<C>,
  take right: Term<C>,
  take unfold: Unfolding = :all,
  take only: Names? = none,
  take except: Names = Names.new(),
) -> Comparison<C> {
  claim if (left, right) is (:name(a), :name(b)) and a == b { result.job.goal.has_only_one_cell() }
  claim result.is_on_track() and identical(result.rules(), @rules(unfold, only, except))
  claim identical(result.job.goal.terms, (plain(left, []), plain(right, [])))

  var machine = Machine.new(@library, Folding { unfold, only, except })
  (left_cell, right_cell) = (machine.load(left), machine.load(right))
  goal = Comparer.new(machine, left_cell, right_cell)
  Comparison { job: Job.new(machine, goal) }
}

// Works as `Evaluation.run` does.
pub fn Comparison.run(edit self, fuel: Fuel) -> Outcome<Verdict> {
  claim @job.has_run(old @job, fuel, result)
  claim if (old self).is_on_track() {
    @carries_on(old self)
      and if result is :done(:same) { not @rules().differ(@job.goal.terms.0, @job.goal.terms.1) }
  } by {
    (old self).stays_on_track(fuel)
    @job.goal.is_right(@job.machine.heap)
  }

  @job.run(fuel)
}

// The fuel that all of its runs have used.
pub fn Comparison.steps(self) -> Int { @job.steps }

// Two pieces, `left` and `right`, and the `parameters` around them, with the outermost first.
pub type Difference<C: Owned> = difference.Difference<C>

// The pieces at which it stopped, written as outermost forms, or none unless a run has said
// `:different`. It evaluates nothing, and takes no fuel. Nothing limits the size of the pieces, so
// use `difference_within` if others write the terms.
pub fn Comparison.difference(self) -> Difference<C>? {
  claim if @is_on_track() { (result is not none) == (@job.answer == :different) }
  claim if result is some(found) { @rules().library.defines_none_of(found.parameters) }
  claim Machine.step never called

  difference.found_by(@job.goal, @job.machine)
}

pub type PiecesTooLarge = difference.PiecesTooLarge

// Works as `difference` does, but fails if the two pieces together have more than `limit` parts.
// Either way, its time and memory go by the limit and by what the job already holds.
pub fn Comparison.difference_within(self, limit: PartLimit) -> Difference<C>? fails PiecesTooLarge {
  claim if @is_on_track() { (fails or result is not none) == (@job.answer == :different) }
  claim if succeeds and result is some(found) {
    found.left.parts() + found.right.parts() <= limit
      and @rules().library.defines_none_of(found.parameters)
  }

  claim Machine.step never called

  difference.found_within(@job.goal, @job.machine, limit)
}

// The rest is only for proofs. See proved.stet.

// The rules of a job that starts with these three arguments.
spec fn Definitions.rules(self, unfold: Unfolding, only: Names?, except: Names) -> Rules<C> {
  Rules { library: @library, folding: Folding { unfold, only, except } }
}

pub spec fn Definitions.defines_none_of(self, titles: [Text]) -> Bool {
  @library.defines_none_of(titles)
}

spec data Globals { names: List<Text> }

// Whether substituting by hand, as core/meaning.stet does, reduces `subject` to `answer`.
pub spec fn Definitions.has_normal_form(
  self,
  subject: Term<C>,
  answer: Term<C>,
  unfold: Unfolding,
  only: Names?,
  except: Names,
) -> Bool {
  is_normal_form(@rules(unfold, only, except), plain(subject, []), answer)
}

spec fn is_normal_form<C: Primitive>(rules: Rules<C>, subject: Plain<C>, answer: Term<C>) -> Bool {
  any globals: Globals { rules.has_normal_form(subject, answer, globals.names) }
}

// Whether reducing two terms by hand, piece by piece, would ever find a difference.
pub spec fn Definitions.differ(
  self,
  left: Term<C>,
  right: Term<C>,
  unfold: Unfolding,
  only: Names?,
  except: Names,
) -> Bool {
  @rules(unfold, only, except).differ(plain(left, []), plain(right, []))
}
