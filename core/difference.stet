// Writes out the two pieces at which a comparison stopped, and holds them to any limit.

import ./comparer { Comparer }
import ./heap { CellId }
import ./job { Goal }
import ./machine { Machine }
import ./primitive { Primitive }
import ./program { CodeId }
import ./quoter { Quoter }
import ./scope { Scope }
import ./term { PartLimit, Term }

pub data Difference<C: Owned> {
  left: Term<C>,
  right: Term<C>,
  // The parameters of the functions around both pieces, with the outermost first.
  parameters: List<Text>,
}

fn Difference.is_within(self, limit: PartLimit) -> Bool {
  claim result == (@left.parts() + @right.parts() <= limit)

  @left.parts_within(limit) is some(used) and @right.parts_within(limit - used) is not none
}

pub data PiecesTooLarge { limit: PartLimit }

PiecesTooLarge is Shown {
  fn text(self) -> Text { "the pieces that differ have more than {@limit} parts" }
}

pub fn found_by<C: Primitive>(comparer: Comparer<C>, machine: Machine<C>) -> Difference<C>? {
  claim (result is not none) == (comparer.found() == :different)
  claim if result is some(found) { machine.program.library.defines_none_of(found.parameters) }

  pieces = try comparer.difference
  written(machine, pieces, comparer.functions, none) else panic("only a limit stops the writing")
}

pub fn found_within<C: Primitive>(
  comparer: Comparer<C>,
  machine: Machine<C>,
  limit: PartLimit,
) -> Difference<C>? {
  claim (fails or result is not none) == (comparer.found() == :different)
  claim if succeeds and result is some(found) {
    found.left.parts() + found.right.parts() <= limit
      and machine.program.library.defines_none_of(found.parameters)
  }

  pieces = try comparer.difference
  if written(machine, pieces, comparer.functions, limit) is some(found) and found.is_within(limit) {
    return found
  }

  fail PiecesTooLarge { limit }
}

// Writes two pieces that are inside these functions. It returns none once either is sure to be over
// the limit.
fn written<C: Primitive>(
  machine: Machine<C>,
  pieces: (CellId, CellId),
  functions: [CodeId],
  limit: PartLimit?,
) -> Difference<C>? {
  claim if result is some(found) { machine.program.library.defines_none_of(found.parameters) }

  var scope = Scope.new(), parameters = List<Text>()
  for function in functions {
    wanted = machine.program.function(function).parameter
    parameters.push(scope.enter(wanted, :around_pieces, machine.program))
  }

  // Quoting a function adds to the heap, and the comparison has to stay as it is.
  var scratch = copy machine
  Difference {
    left: try piece(edit scratch, pieces.0, scope, limit),
    right: try piece(edit scratch, pieces.1, scope, limit),
    parameters,
  }
}

// Giving up early limits what a refusal costs. A piece that's returned may still be over the limit,
// so `found_within` counts it exactly.
fn piece<C: Primitive>(
  edit machine: Machine<C>,
  value: CellId,
  take scope: Scope,
  limit: PartLimit?,
) -> Term<C>? {
  var quoter = Quoter<C>.new(value, scope)
  loop {
    quoter.step(edit machine)
    if limit is some(most) and quoter.least_parts > most { return none }
    if quoter.answer() is some(term) { return term }
  }
}
