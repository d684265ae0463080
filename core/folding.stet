// Which definitions a job keeps folded. It treats those as unknowns.

import ./names { Names }

// A caller's choice by a Set. Names aren't further cases, which would break a caller's `match`.
pub type Unfolding = all | only(Set<Text>) | except(Set<Text>)

// The three arguments that a job starts with. A definition unfolds only if each of them allows it.
pub data Folding { unfold: Unfolding = :all, only: Names? = none, except: Names = Names.new() }

pub fn Folding.may_unfold(self, name: Str) -> Bool {
  claim result == not @keeps_folded(name)

  if @except.has(name) or (@only is some(names) and not names.has(name)) { return false }
  match @unfold {
    :all => true
    :only(names) => names.has(name)
    :except(names) => not names.has(name)
  }
}

// The rest is only for proofs.

pub spec fn Folding.keeps_folded(self, name: Text) -> Bool {
  (@unfold is :only(chosen) and not chosen.has(name))
    or (@unfold is :except(kept) and kept.has(name))
    or (@only is some(names) and not names.holds(name))
    or @except.holds(name)
}
