// Reduces function terms over your own constants, on a lazy machine that can be paused and resumed.

pub module

import ./core/term

pub type Term<C: Owned> = term.Term<C>

// A parameter, a definition or an unknown.
pub fn name<C: Owned>(take text: Text) -> Term<C> { :name(text) }

pub fn constant<C: Owned>(take value: C) -> Term<C> { :constant(value) }

pub fn function<C: Owned>(take parameter: Text, take body: Term<C>) -> Term<C> {
  :function(parameter, Frozen.of(body))
}

pub fn apply<C: Owned>(take callee: Term<C>, take argument: Term<C>) -> Term<C> {
  :apply(Frozen.of(callee), Frozen.of(argument))
}

pub fn pair<C: Owned>(take left: Term<C>, take right: Term<C>) -> Term<C> {
  :pair(Frozen.of(left), Frozen.of(right))
}

pub fn first<C: Owned>(take whole: Term<C>) -> Term<C> { :first(Frozen.of(whole)) }

pub fn second<C: Owned>(take whole: Term<C>) -> Term<C> { :second(Frozen.of(whole)) }
