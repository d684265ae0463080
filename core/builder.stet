// Puts a result together from the inside out, and remembers the term for each cell.

import ./heap { CellId, Heap }
import ./machine { Machine }
import ./primitive { Primitive }
import ./program { CodeId }
import ./scope { Scope }
import ./term { Term }

// A term whose parts are the latest results.
pub type Shape = function(parameter: Text) | apply | pair | first | second

pub data Builder<C: Owned> {
  results: List<Frozen<Term<C>>> = [],
  scope: Scope = Scope.new(),
  // The term for each cell that's been written, so that a shared function's body is evaluated only
  // once. Using one again captures nothing, since a cell can only be reached from inside the
  // functions whose parameters it mentions, and their names aren't chosen again in there.
  terms: Map<CellId, Frozen<Term<C>>> = Map(),
}

// Starts a function, whose body has to be written next. Returns its parameter's name and cell.
pub fn Builder.enter<C: Primitive>(
  edit self,
  edit machine: Machine<C>,
  function: CodeId,
) -> (Text, CellId) {
  claim machine.heap.extends(old machine.heap) and machine.program.follows(old machine.program)
  claim machine.is_idle() == (old machine).is_idle()
    and if (old machine).is_sound() { machine.is_sound() }

  // The parameter's name is that of no global, and of no function that's still being written.
  claim @has_named(old self, machine.heap, result.1, result.0)

  wanted = machine.program.function(function).parameter
  name = @scope.enter(wanted, :in_term, machine.program)
  parameter = machine.add_parameter(none, proof_only(name))
  @terms[parameter] = Frozen.of(:name(name))
  (name, parameter)
}

pub inline fn Builder.build(edit self, take shape: Shape) {
  last = @pop_result()
  term: Term<C> = match take shape {
    :function(parameter) => {
      @scope.leave(parameter)
      :function(parameter, last)
    }
    :apply => :apply(@pop_result(), last)
    :pair => :pair(@pop_result(), last)
    :first => :first(last)
    :second => :second(last)
  }

  @add(term)
}

pub fn Builder.add(edit self, take term: Term<C>) { @results.push(Frozen.of(term)) }

pub fn Builder.pop_result(edit self) -> Frozen<Term<C>> {
  @results.pop() else panic("a shape's parts are written before it's built")
}

// Keeps the latest result as a cell's term.
pub fn Builder.remember(edit self, cell: CellId) { @terms[cell] = @results[@results.size - 1] }

pub fn Builder.forget_freed<C: Primitive>(edit self, heap: Heap<C>) {
  @terms.retain((cell, _) => not heap.is_free(cell))
}

// The rest is only for proofs.

// Whether it's `earlier` with a new name in scope, whose cell is `parameter`.
spec fn Builder.has_named<C: Primitive>(
  self,
  earlier: Builder<C>,
  heap: Heap<C>,
  parameter: CellId,
  name: Text,
) -> Bool {
  heap.stands_for(parameter, :parameter(name))
    and not earlier.scope.names.has(name)
    and not heap.program.globals().has(name)
    and @scope.names.has(name)
    and (every other in earlier.scope.names { @scope.names.has(other) })
    and every cell, term in @terms {
      if cell == parameter {
        term.value is :name(written) and written == name
      } else {
        identical(some(term), earlier.terms.get(cell))
      }
    }
}

// Whether `after` is `before` with its last results put together in this shape.
pub spec fn Shape.builds<C: Owned>(
  self,
  before: [Frozen<Term<C>>],
  after: [Frozen<Term<C>>],
) -> Bool {
  used = if self is :apply | :pair { 2 } else { 1 }
  if after.size == 0 or after.size - 1 + used != before.size { return false }
  at = after.size - 1
  identical(after[..at], before[..at]) and match (self, after[at].value) {
    (:function(a), :function(b, body)) => a == b and identical(body, before[at])
    (:apply, :apply(a, b)) | (:pair, :pair(a, b)) =>
      identical(a, before[at]) and identical(b, before[at + 1])
    (:first, :first(a)) | (:second, :second(a)) => identical(a, before[at])
    else => false
  }
}

// Whether every cell that it remembers is in use.
pub spec fn Builder.is_within<C: Primitive>(self, heap: Heap<C>) -> Bool {
  every cell, _ in @terms { heap.has_cell(cell) }
}
