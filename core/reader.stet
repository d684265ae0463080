// Reads a cell back as a term in normal form, having the machine evaluate each part that it meets.

import ./code { CodeId }
import ./heap { CellId }
import ./job { Goal }
import ./machine { Machine }
import ./primitive { Primitive }
import ./scope { Scope }
import ./term { Term }

// A term whose parts are the latest results.
type Shape = function(parameter: Text) | apply | pair | first | second

type Task = read(CellId) | build(Shape) | remember(CellId)

pub type Reader<C: Owned> {
  tasks: List<Task>,
  results: List<Frozen<Term<C>>> = [],
  scope: Scope = Scope.new(),
  // The term for each value that's been read, so that a shared function's body is evaluated only
  // once. Using one again captures nothing, since a value can only be reached from inside the
  // functions whose parameters it mentions, and their names aren't chosen again in there.
  terms: Map<CellId, Frozen<Term<C>>> = Map(),
}

pub fn Reader.new(root: CellId) -> Reader<C> { Reader { tasks: [:read(root)] } }

pub Reader<C: Primitive> is Goal<C, Term<C>> {
  fn answer(self) -> Term<C>? {
    if @tasks.is_empty() { @results[0].value } else { none }
  }

  fn step(edit self, edit machine: Machine<C>) {
    match @tasks.pop() else panic("only a reader that has work is stepped") {
      :read(cell) => @read(edit machine, cell)
      :build(shape) => @build(shape)
      :remember(value) => @terms[value] = @results[@results.size - 1]
    }
  }
}

fn Reader.read<C: Primitive>(edit self, edit machine: Machine<C>, cell: CellId) {
  value = machine.demand(cell) else return @tasks.push(:read(cell))
  if @terms.get(value) is some(term) { return @results.push(term) }

  @tasks.push(:remember(value))
  match machine.heap.cell(value) {
    :constant(constant) => @results.push(Frozen.of(:constant(constant)))
    :unknown(code) => @results.push(Frozen.of(:name(machine.program.global(code))))
    :function(function, env) => {
      parameter = @enter(edit machine, function)
      @tasks.push(:read(machine.open(function, env, parameter)))
    }
    :pair(left, right) => @plan(:pair, [:read(left), :read(right)])
    :applied(callee, argument, _) => @plan(:apply, [:read(callee), :read(argument)])
    :first_of(whole) => @plan(:first, [:read(whole)])
    :second_of(whole) => @plan(:second, [:read(whole)])
    :parameter => panic("a parameter gets its term when it's made")
    :suspended(_, _) | :suspended_call(_, _) | :running | :same_as(_) =>
      panic("demand returns a value")
  }
}

// Has the parts read from left to right, and then put together.
fn Reader.plan(edit self, take shape: Shape, parts: [Task]) {
  @tasks.push(:build(shape))
  for part in reverse parts { @tasks.push(part) }
}

// Starts a function, whose body has to be read next. Returns the cell for its parameter.
fn Reader.enter<C: Primitive>(edit self, edit machine: Machine<C>, function: CodeId) -> CellId {
  wanted = machine.program.function(function).parameter
  name = @scope.enter(wanted, name => machine.program.has_global(name))
  parameter = machine.add_parameter()
  @terms[parameter] = Frozen.of(:name(name))
  @tasks.push(:build(:function(name)))
  parameter
}

fn Reader.build(edit self, take shape: Shape) {
  last = @pop_result()
  term: Term<C> = match take shape {
    :function(parameter) => {
      @scope.leave(parameter)
      :function(parameter, last)
    }
    :apply => :apply(@pop_result(), last)
    :pair => :pair(@pop_result(), last)
    :first => :first(last)
    :second => :second(last)
  }

  @results.push(Frozen.of(term))
}

fn Reader.pop_result(edit self) -> Frozen<Term<C>> {
  @results.pop() else panic("a shape's parts are read before it's built")
}
