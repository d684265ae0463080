// Chooses names for the parameters of a term that's being written.

import ./library { Library }

pub type Scope {
  // The parameters around the part that's being written, with the outermost first.
  pub readonly names: Set<Text> = Set(),
  // The last number that was put after each name. It never goes down, so that a million nested
  // parameters with one name don't each search from 1.
  suffixes: Map<Text, Int> = Map(),
}

pub fn Scope.new() -> Scope { Scope {} }

// Adds a parameter, which keeps the name that it wants if that would hide no other name.
pub fn Scope.enter<C: Owned>(
  edit self,
  wanted: Str,
  library: Library<C>,
  is_global: pure fn(Str) -> Bool,
) -> Text {
  claim not (old @names).has(result) and not is_global(result)
  claim every other: Text {
    @names.has(other) == ((old @names).has(other) or other == result)
  }

  claim if not (old @names).has(wanted) and not is_global(wanted) { result == wanted }

  var name: Text = wanted
  while @names.has(name) or is_global(name) {
    edit suffix = @suffixes.get_or_insert(wanted, 0)
    suffix += if name == wanted { 1 } else { library.stride(name, suffix) }
    name = "{wanted}{suffix}"
  }

  @names.add(name)
  name
}

// The parameter of the function that has `depth` others around it.
pub fn Scope.name_at(self, depth: u32) -> Str { @names.key_at(depth) }

// Removes the innermost parameter, which leaves the others in order.
pub fn Scope.leave(edit self, name: Str) {
  claim every other: Text {
    @names.has(other) == ((old @names).has(other) and other != name)
  }

  @names.swap_remove(name)
}
