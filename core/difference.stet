// Writes out the two pieces at which a comparison stopped.

import ./comparer { Comparer }
import ./machine { Machine }
import ./primitive { Primitive }
import ./reader { Reader }
import ./term { Term }

pub data Difference<C: Owned> {
  left: Term<C>,
  right: Term<C>,
  // The parameters of the functions around both pieces, with the outermost first.
  parameters: List<Text>,
}

pub fn found_by<C: Primitive>(comparer: Comparer<C>, machine: Machine<C>) -> Difference<C>? {
  claim (result is not none) == (comparer.found() == :different)

  (left, right) = try comparer.difference
  reader = Reader.inside(machine, comparer.functions)

  // Writing a function adds to the heap, and the comparison has to stay as it is.
  var scratch = copy machine
  Difference {
    left: reader.quoted(edit scratch, left),
    right: reader.quoted(edit scratch, right),
    parameters: reader.around,
  }
}
