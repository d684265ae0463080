// Writes out the two pieces at which a comparison stopped.

import ./comparer { Comparer }
import ./machine { Machine }
import ./primitive { Primitive }
import ./reader { Reader }
import ./term { PartLimit, Term }

pub data Difference<C: Owned> {
  left: Term<C>,
  right: Term<C>,
  // The parameters of the functions around both pieces, with the outermost first.
  parameters: List<Text>,
}

fn Difference.is_within(self, limit: PartLimit) -> Bool {
  claim result == (@left.parts() + @right.parts() <= limit)

  @left.parts_within(limit) is some(used) and @right.parts_within(limit - used) is not none
}

pub data PiecesTooLarge { limit: PartLimit }

PiecesTooLarge is Shown {
  fn text(self) -> Text { "the pieces that differ have more than {@limit} parts" }
}

pub fn found_by<C: Primitive>(comparer: Comparer<C>, machine: Machine<C>) -> Difference<C>? {
  claim (result is not none) == (comparer.found() == :different)

  (left, right) = try comparer.difference
  reader = Reader.inside(machine, comparer.functions)

  // Writing a function adds to the heap, and the comparison has to stay as it is.
  var scratch = copy machine
  Difference {
    left: reader.quoted(edit scratch, left),
    right: reader.quoted(edit scratch, right),
    parameters: reader.around,
  }
}

pub fn found_within<C: Primitive>(
  comparer: Comparer<C>,
  machine: Machine<C>,
  limit: PartLimit,
) -> Difference<C>? {
  claim (fails or result is not none) == (comparer.found() == :different)
  claim if succeeds and result is some(found) { found.left.parts() + found.right.parts() <= limit }

  found = try found_by(comparer, machine)
  if not found.is_within(limit) { fail PiecesTooLarge { limit } }
  found
}
