// To quote a value is to write it as it stands, with nothing more evaluated. That's how an
// outermost form is written, and each of the pieces that differ.

import ./builder { Builder, Shape }
import ./heap { CellId, EnvId, Heap, Roots }
import ./job { Goal }
import ./knots { Group, GroupFinder }
import ./machine { Machine }
import ./primitive { Primitive }
import ./program { CodeId }
import ./scope { Scope }
import ./term { Term }

// Each task runs the method that has its name, here or in the builder.
type Task =
  | quote_cell(CellId)
  | quote_head(CellId)
  | quote_parts(CellId)
  | quote_code(CodeId, EnvId)
  | build(Shape)
  | remember(CellId)
  | close(CellId)
  | tie(CellId)

pub type Quoter<C: Owned> {
  tasks: List<Task>,
  builder: Builder<C>,
  groups: GroupFinder = GroupFinder.new(),
  // The group whose knot is being written, and that knot's parameter.
  tying: (Group, Text)? = none,
  // The answer will have at least this many parts. Only code is counted, since it's written again
  // for each environment, while a cell is written at most three times.
  pub readonly least_parts: Int = 0,
}

// `scope` has the parameters of any functions that the value was found inside.
pub fn Quoter.new(value: CellId, take scope: Scope) -> Quoter<C> {
  Quoter { tasks: [:quote_head(value)], builder: Builder { scope } }
}

pub Quoter<C: Primitive> is Goal<C, Term<C>> {
  fn answer(self) -> Term<C>? {
    claim identical(result, @found())

    if @tasks.is_empty() { @builder.results[0].value } else { none }
  }

  fn step(edit self, edit machine: Machine<C>) {
    // It never sets the machine to work.
    claim machine.is_idle() == (old machine).is_idle()
    claim machine.program.follows(old machine.program)

    match @tasks.pop() else panic("only a quoter that has work is stepped") {
      :quote_cell(cell) => @quote_cell(machine, cell)
      :quote_head(cell) => @quote_head(machine, cell)
      :quote_parts(cell) => @quote_parts(machine, cell)
      :quote_code(code, env) => @quote_code(edit machine, code, env)
      :build(shape) => @builder.build(shape)
      :remember(cell) => @builder.remember(cell)
      :close(cell) => @close(machine, cell)
      :tie(cell) => @tie(cell)
    }
  }

  fn roots(self) -> Roots {
    claim every task in @tasks { task.is_among(result) }

    var roots = Roots {}
    for task in @tasks {
      match task {
        :quote_cell(cell)
          | :quote_head(cell)
          | :quote_parts(cell)
          | :remember(cell)
          | :close(cell)
          | :tie(cell) => roots.cells.push(cell)
        :quote_code(_, env) => roots.envs.push(env)
        :build(_) => {}
      }
    }

    roots
  }

  fn forget_freed(edit self, heap: Heap<C>) {
    claim if heap.has_all((old self).roots()) { @is_within(heap) }
    claim @tasks == old @tasks and identical(@builder.results, old @builder.results)

    @builder.forget_freed(heap)
  }

  fn collection_work(self) -> Int { @tasks.size + @builder.terms.size }
}

// Writes the outermost form itself, down to its head. A knot there would still have to be reduced.
fn Quoter.quote_head<C: Primitive>(edit self, machine: Machine<C>, cell: CellId) {
  match machine.heap.cell(cell) {
    :applied(callee, argument, _) => @plan(:apply, [:quote_head(callee), :quote_cell(argument)])
    :first_of(whole) => @plan(:first, [:quote_head(whole)])
    :second_of(whole) => @plan(:second, [:quote_head(whole)])
    else => @quote_parts(machine, cell)
  }
}

// A cell that leads back to itself is written at most three times: as a draft that finds its group,
// then inside the group's knot, and then for use outside it. Any other cell is written once.
fn Quoter.quote_cell<C: Primitive>(edit self, machine: Machine<C>, cell: CellId) {
  if machine.heap.cell(cell) is :same_as(value) { return @tasks.push(:quote_cell(value)) }

  is_in_group = @groups.meet(cell)
  if @builder.terms.get(cell) is some(term) {
    @builder.results.push(term)
  } else if is_in_group {
    @groups.add_repeat(cell)
    @builder.add(:name("draft"))  // `close` drops every term that holds this.
  } else {
    @groups.enter(cell)
    @tasks.append([:close(cell), :remember(cell)])
    @quote_parts(machine, cell)
  }
}

// Writes a cell from its own parts, and never as a knot that stands for it.
fn Quoter.quote_parts<C: Primitive>(edit self, machine: Machine<C>, cell: CellId) {
  match machine.heap.cell(cell) {
    :suspended(code, env) | :function(code, env) => @tasks.push(:quote_code(code, env))
    :constant(constant) => @builder.add(:constant(constant))
    :unknown(code) | :definition(code, _) | :waiting(code, _, _) =>
      @builder.add(:name(machine.program.global(code)))
    :parameter(some(depth)) => @builder.add(:name(@builder.scope.name_at(depth)))
    :pair(left, right) => @plan(:pair, [:quote_cell(left), :quote_cell(right)])
    :applied(callee, argument, _) | :suspended_call(callee, argument) =>
      @plan(:apply, [:quote_cell(callee), :quote_cell(argument)])
    :first_of(whole) => @plan(:first, [:quote_cell(whole)])
    :second_of(whole) => @plan(:second, [:quote_cell(whole)])
    :same_as(_) => panic("an evaluated argument is written as its value")
    :parameter(none) => panic("a quoter's own parameter gets its term when it's made")
    :free => panic("a cell that's in use is never freed")
    :running => panic("nothing is running while the machine is idle")
  }
}

inline fn Quoter.quote_code<C: Primitive>(
  edit self,
  edit machine: Machine<C>,
  code: CodeId,
  env: EnvId,
) {
  // A local's part is its argument's, and what's in a knot was counted in the draft.
  node = machine.program.node(code)
  if node is not :local(_) and @tying is none { @least_parts += 1 }

  match node {
    :local(position) => @tasks.push(:quote_cell(machine.heap.look_up(env, position)))
    :global(name) => @builder.add(:name(name))
    :constant(constant) => @builder.add(:constant(constant))
    :function(_, body) => {
      (name, parameter) = @builder.enter(edit machine, code)
      @tasks.push(:build(:function(name)))
      @tasks.push(:quote_code(code.part(body), machine.bind(env, parameter)))
    }
    :apply(callee, argument) =>
      @plan(:apply, [:quote_code(code.part(callee), env), :quote_code(code.part(argument), env)])
    :pair(left, right) =>
      @plan(:pair, [:quote_code(code.part(left), env), :quote_code(code.part(right), env)])
    :first(whole) => @plan(:first, [:quote_code(code.part(whole), env)])
    :second(whole) => @plan(:second, [:quote_code(code.part(whole), env)])
  }
}

// If a cell that has been quoted finishes a group, this drops its draft and starts on the knot.
fn Quoter.close<C: Primitive>(edit self, machine: Machine<C>, cell: CellId) {
  group = @groups.leave(cell) else return
  _ = @builder.pop_result()
  parameter = @builder.scope.enter("self", :in_term, machine.program)
  @stand_in(group, knots.self_applied(parameter))
  @tasks.push(:tie(cell))
  for repeat in reverse group.repeats { @tasks.push(:quote_parts(repeat)) }
  @tying = (group, parameter)
}

// Puts the latest results in their knot, and writes the cell as its part of that.
fn Quoter.tie(edit self, cell: CellId) {
  (group, parameter) = @tying.take() else panic("a knot is started before it's tied")
  values = @builder.results.split_off(@builder.results.size - group.repeats.size)
  @builder.scope.leave(parameter)
  @stand_in(group, knots.knot(parameter, values))
  @tasks.push(:quote_cell(cell))
}

// Forgets a group's terms, and has its repeats written as the parts of `whole` from now on.
fn Quoter.stand_in(edit self, group: Group, whole: Frozen<Term<C>>) {
  edit terms = @builder.terms
  for cell in group.cells { terms.swap_remove(cell) }
  for at, part in knots.unpacked(whole, group.repeats.size) { terms[group.repeats[at]] = part }
}

// Has the parts quoted from left to right, and then put together.
inline fn Quoter.plan(edit self, take shape: Shape, parts: [Task]) {
  claim @tasks == old @tasks + [:build(shape)] + parts.reversed()

  @tasks.push(:build(shape))
  for part in reverse parts { @tasks.push(part) }
}

// The rest is only for proofs.

spec fn Quoter.found(self) -> Term<C>? {
  if @tasks.size == 0 { (try @builder.results.first()).value } else { none }
}

spec fn Task.is_among(self, roots: Roots) -> Bool {
  match self {
    :quote_cell(cell)
      | :quote_head(cell)
      | :quote_parts(cell)
      | :remember(cell)
      | :close(cell)
      | :tie(cell) => roots.cells.has(cell)
    :quote_code(_, env) => roots.envs.has(env)
    :build(_) => true
  }
}

// Whether every cell and environment that it will look at, or remembers, is in use.
pub spec fn Quoter.is_within<C: Primitive>(self, heap: Heap<C>) -> Bool {
  @builder.is_within(heap) and every task in @tasks {
    match task {
      :quote_cell(cell)
        | :quote_head(cell)
        | :quote_parts(cell)
        | :remember(cell)
        | :close(cell)
        | :tie(cell) => heap.has_cell(cell)
      :quote_code(_, env) => heap.has_env(env)
      :build(_) => true
    }
  }
}
