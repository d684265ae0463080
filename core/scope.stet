// Chooses the names of the parameters in a result, and around the pieces that differ. Each keeps
// the name that it wants unless that's taken, and otherwise gets a number after it.

import ./library { Library }
import ./program { Program }

// Where a parameter is shown.
pub type Place = in_term | around_pieces

pub type Scope {
  // The parameters around the part that's being written, with the outermost first.
  pub readonly names: Set<Text> = Set(),
  // The last number that was put after each name. It never goes down, so that a million nested
  // parameters with one name don't each search from 1.
  suffixes: Map<Text, Int> = Map(),
}

pub fn Scope.new() -> Scope { Scope {} }

// Adds a parameter, and returns its name.
pub fn Scope.enter<C: Owned>(edit self, wanted: Str, place: Place, program: Program<C>) -> Text {
  claim not (old @names).has(result) and not is_reserved(result, place, program)
  claim every other: Text {
    @names.has(other) == ((old @names).has(other) or other == result)
  }

  claim if not (old @names).has(wanted) and not is_reserved(wanted, place, program) {
    result == wanted
  }

  var name: Text = wanted
  while @names.has(name) or is_reserved(name, place, program) {
    edit suffix = @suffixes.get_or_insert(wanted, 0)
    suffix += if name == wanted { 1 } else { stride(name, suffix, program.library) }
    name = "{wanted}{suffix}"
  }

  @names.add(name)
  name
}

// A parameter mustn't capture a global name. One around the pieces is shown without its function,
// so even an unused definition's name would mislead.
fn is_reserved<C: Owned>(name: Str, place: Place, program: Program<C>) -> Bool {
  program.has_global(name) or (place is :around_pieces and program.library.defines(name))
}

// How much to add to a parameter's number, after that gave it a name that's taken.
//
// Fuel has paid for a job's own names, so it can pass those one by one. To get past the library's,
// it leaps to a number that's up to ten times as large. Nobody can define the names that it will
// land on, since defining them changes the library's hashes.
fn stride<C: Owned>(taken: Str, number: Int, library: Library<C>) -> Int {
  if not library.has_global(taken) and not library.defines(taken) { return 1 }
  choices = 9 * (number - 1) + 1  // So 1 is always followed by 2.
  1 + Int(library.hash(taken) % u64(choices))
}

// The parameter of the function that has `depth` others around it.
pub fn Scope.name_at(self, depth: u32) -> Str { @names.key_at(depth) }

// Removes the innermost parameter, which leaves the others in order.
pub fn Scope.leave(edit self, name: Str) {
  claim every other: Text {
    @names.has(other) == ((old @names).has(other) and other != name)
  }

  @names.swap_remove(name)
}
