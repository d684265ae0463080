// Reads a cell back as a term. To read a cell is to have the machine evaluate it first, and to
// quote one is to write it as it stands.

part proofs/reader

import ./builder { Builder, Shape }
import ./heap { CellId, EnvId, Heap, Roots }
import ./job { Goal }
import ./knots { Group, GroupFinder }
import ./machine { Machine }
import ./meaning { Plain }
import ./primitive { Primitive }
import ./program { CodeId }
import ./term { PartLimit, Term }

// Where to evaluate.
pub type Reach = outermost | everywhere

type Task =
  | read(CellId)
  | quote(CellId)
  // These two write the cell itself, and never a knot that stands for it.
  | quote_head(CellId)
  | quote_parts(CellId)
  | quote_code(CodeId, EnvId)
  | build(Shape)
  | remember(CellId)
  | close(CellId)
  | tie(CellId)

pub type Reader<C: Owned> {
  reach: Reach,
  tasks: List<Task>,
  builder: Builder<C> = Builder {},
  // The parameters around the whole term, with the outermost first.
  pub readonly around: List<Text> = [],
  groups: GroupFinder = GroupFinder.new(),
  // The group whose knot is being written, and that knot's parameter.
  tying: (Group, Text)? = none,
  // The term that it's reading.
  pub readonly subject: ProofOnly<Plain<C>>,
}

pub fn Reader.new<C: Primitive>(
  root: CellId,
  reach: Reach,
  subject: ProofOnly<Plain<C>>,
) -> Reader<C> {
  claim result.is_new() and identical(result.subject, subject)
  claim every heap: Heap<C> {
    if reach is :everywhere and heap.stands_for(root, subject) and subject.has_no_parameters() {
      result.is_on_track(heap)
    }
  }

  Reader { reach, tasks: [:read(root)], subject }
}

// A reader for `quoted`, whose values a comparison found inside these functions. It has no subject.
pub fn Reader.inside<C: Primitive>(machine: Machine<C>, functions: [CodeId]) -> Reader<C> {
  claim machine.program.library.defines_none_of(result.around)

  var reader = Reader<C> { reach: :outermost, tasks: [], subject: proof_only(:bound(-1)) }
  program = machine.program
  for function in functions {
    // A piece is shown without these functions, so even an unused definition's name would mislead.
    wanted = program.function(function).parameter
    name = reader.builder.scope.enter(
      wanted,
      program.library,
      text => program.has_global(text) or program.library.defines(text),
    )
    reader.around.push(name)
  }

  reader
}

// Writes a value as an outermost form, which evaluates nothing. It gives up, and returns none, once
// the term is sure to have more parts than the limit. One that it returns may still have more.
//
// Only code is counted. It's written again for each environment, but a cell at most three times.
pub fn Reader.quoted<C: Primitive>(
  take self,
  edit machine: Machine<C>,
  value: CellId,
  limit: PartLimit?,
) -> Term<C>? {
  var reader = self, parts = 0
  reader.tasks.push(:quote_head(value))
  while not reader.tasks.is_empty() {
    if reader.is_at_new_part(machine) { parts += 1 }
    if limit is some(most) and parts > most { return none }
    reader.step(edit machine)
  }

  reader.builder.pop_result().value
}

// Whether the next step writes a node of code that adds a part to the term. A local's part is its
// argument's, and what's in a knot was counted in the draft.
fn Reader.is_at_new_part<C: Primitive>(self, machine: Machine<C>) -> Bool {
  @tying is none
    and @tasks.last() is some(:quote_code(code, _))
    and machine.program.node(code) is not :local(_)
}

pub Reader<C: Primitive> is Goal<C, Term<C>> {
  fn answer(self) -> Term<C>? {
    claim identical(result, @found())

    if @tasks.is_empty() { @builder.results[0].value } else { none }
  }

  fn step(edit self, edit machine: Machine<C>) {
    // Only reading sets the machine to work, and an outermost form reads nothing but its root.
    claim machine.is_idle() == (old machine).is_idle() or (old @tasks).last() is some(:read(_))
    claim if @reach is :outermost {
      every task in @tasks { task is not :read(_) or (old @tasks).has(task) }
    }

    claim identical(@subject, old @subject) and machine.program.follows(old machine.program)
    claim if (old machine).is_idle()
        and (old machine).is_sound()
        and (old self).is_on_track(old machine.heap) {
      machine.is_sound() and not machine.is_loading() and @is_on_track(machine.heap)
    }

    spec is_ready = machine.is_idle() and machine.is_sound() and @is_on_track(machine.heap)
    match @tasks.pop() else panic("only a reader that has work is stepped") {
      :read(cell) => match machine.demand(cell) {
        some(value) if @reach is :outermost => @tasks.push(:quote_head(value))
        some(value) => {
          proof if is_ready { @has_read(old self, machine, cell, value) }
          @write(edit machine, value)
        }
        none => @tasks.push(:read(cell))
      }
      :quote(cell) => @quote(edit machine, cell)
      :quote_head(cell) => @quote_head(edit machine, cell)
      :quote_parts(cell) => @write_parts(edit machine, cell)
      :quote_code(code, env) => @write_code(edit machine, code, env)
      :build(shape) => {
        @builder.build(shape)
        proof if is_ready { @has_built(old self, machine.heap) }
      }
      :remember(cell) => {
        @builder.remember(cell)
        proof if is_ready { @has_remembered(old self, machine.heap, cell) }
      }
      :close(cell) => @close(machine, cell)
      :tie(cell) => @tie(cell)
    }
  }

  fn roots(self) -> Roots {
    claim every task in @tasks { task.is_among(result) }

    var roots = Roots {}
    for task in @tasks {
      match task {
        :read(cell)
          | :quote(cell)
          | :quote_head(cell)
          | :quote_parts(cell)
          | :remember(cell)
          | :close(cell)
          | :tie(cell) => roots.cells.push(cell)
        :quote_code(_, env) => roots.envs.push(env)
        :build(_) => {}
      }
    }

    roots
  }

  fn forget_freed(edit self, heap: Heap<C>) {
    claim if heap.has_all((old self).roots()) { @is_within(heap) }
    claim identical(@subject, old @subject)
      and @tasks == old @tasks
      and identical(@builder.results, old @builder.results)
      and (@is_new() or not (old self).is_new())
    claim every before: Heap<C> {
      if (old self).is_on_track(before)
          and heap.keeps(before)
          and identical(heap.program, before.program)
          and heap.has_all((old self).roots()) {
        @is_on_track(heap)
      }
    } by {
      @track(heap).still_leads_on(@track(before), @tasks, @builder.results)
    }

    @builder.forget_freed(heap)
  }

  fn collection_work(self) -> Int { @tasks.size + @builder.terms.size }
}

// The task for a part of a value.
fn Reader.part(self, cell: CellId) -> Task {
  match @reach {
    :outermost => :quote(cell)
    :everywhere => :read(cell)
  }
}

// Writes a value's normal form.
fn Reader.write<C: Primitive>(edit self, edit machine: Machine<C>, cell: CellId) {
  claim identical(@subject, old @subject)
    and @reach == old @reach
    and machine.program.follows(old machine.program)
  claim machine.is_idle() == (old machine).is_idle()
  claim if (old self).can_write(old machine, cell) {
    machine.is_sound() and @is_on_track(machine.heap)
  } by {
    @has_written(old self, old machine.heap, machine.heap, cell)
  }

  proof if @can_write(machine, cell) { machine.heap.look_at(cell) }
  if @builder.terms.get(cell) is some(term) { return @builder.results.push(term) }

  @tasks.push(:remember(cell))
  @write_parts(edit machine, cell)
}

fn Reader.write_parts<C: Primitive>(edit self, edit machine: Machine<C>, cell: CellId) {
  match machine.heap.cell(cell) {
    :suspended(code, env) => @tasks.push(:quote_code(code, env))
    :constant(constant) => @builder.results.push(Frozen.of(:constant(constant)))
    :unknown(code) | :definition(code, _) | :waiting(code, _, _) => {
      @builder.results.push(Frozen.of(:name(machine.program.global(code))))
    }
    :parameter(some(depth)) => @builder.results.push(Frozen.of(:name(@around[depth])))
    :function(function, env) => match @reach {
      :outermost => @tasks.push(:quote_code(function, env))
      :everywhere => {
        parameter = @enter(edit machine, function)
        @tasks.push(:read(machine.open(function, env, parameter)))
      }
    }
    :pair(left, right) => @plan(:pair, [@part(left), @part(right)])
    :applied(callee, argument, _) | :suspended_call(callee, argument) => {
      @plan(:apply, [@part(callee), @part(argument)])
    }
    :first_of(whole) => @plan(:first, [@part(whole)])
    :second_of(whole) => @plan(:second, [@part(whole)])
    :same_as(_) => panic("an evaluated argument is written as its value")
    :parameter(none) => panic("a reader's own parameter gets its term when it's made")
    :free => panic("a cell that's in use is never freed")
    :running => panic("nothing is running while the machine is idle")
  }
}

fn Reader.write_code<C: Primitive>(edit self, edit machine: Machine<C>, code: CodeId, env: EnvId) {
  match machine.program.node(code) {
    :local(position) => @tasks.push(:quote(machine.heap.look_up(env, position)))
    :global(name) => @builder.results.push(Frozen.of(:name(name)))
    :constant(constant) => @builder.results.push(Frozen.of(:constant(constant)))
    :function(_, body) => {
      parameter = @enter(edit machine, code)
      @tasks.push(:quote_code(code.part(body), machine.bind(env, parameter)))
    }
    :apply(callee, argument) =>
      @plan(:apply, [:quote_code(code.part(callee), env), :quote_code(code.part(argument), env)])
    :pair(left, right) =>
      @plan(:pair, [:quote_code(code.part(left), env), :quote_code(code.part(right), env)])
    :first(whole) => @plan(:first, [:quote_code(code.part(whole), env)])
    :second(whole) => @plan(:second, [:quote_code(code.part(whole), env)])
  }
}

// Writes the outermost form itself, down to its head. A knot there would still have to be reduced.
fn Reader.quote_head<C: Primitive>(edit self, edit machine: Machine<C>, cell: CellId) {
  match machine.heap.cell(cell) {
    :applied(callee, argument, _) => @plan(:apply, [:quote_head(callee), :quote(argument)])
    :first_of(whole) => @plan(:first, [:quote_head(whole)])
    :second_of(whole) => @plan(:second, [:quote_head(whole)])
    else => @write_parts(edit machine, cell)
  }
}

// A cell that leads back to itself is written at most three times: as a draft that finds its group,
// then inside the group's knot, and then for use outside it. Any other cell is written once.
fn Reader.quote<C: Primitive>(edit self, edit machine: Machine<C>, cell: CellId) {
  if machine.heap.cell(cell) is :same_as(value) { return @tasks.push(:quote(value)) }

  is_in_group = @groups.meet(cell)
  if @builder.terms.get(cell) is some(term) {
    @builder.results.push(term)
  } else if is_in_group {
    @groups.add_repeat(cell)
    @builder.results.push(Frozen.of(:name("draft")))  // `close` drops every term that holds this.
  } else {
    @groups.enter(cell)
    @tasks.append([:close(cell), :remember(cell)])
    @write_parts(edit machine, cell)
  }
}

// If a cell that has been quoted finishes a group, this drops its draft and starts on the knot.
fn Reader.close<C: Primitive>(edit self, machine: Machine<C>, cell: CellId) {
  group = @groups.leave(cell) else return
  _ = @builder.pop_result()
  parameter =
    @builder.scope.enter("self", machine.program.library, name => machine.program.has_global(name))
  @stand_in(group, knots.self_applied(parameter))
  @tasks.push(:tie(cell))
  for repeat in reverse group.repeats { @tasks.push(:quote_parts(repeat)) }
  @tying = (group, parameter)
}

// Puts the latest results in their knot, and writes the cell as its part of that.
fn Reader.tie(edit self, cell: CellId) {
  (group, parameter) = @tying.take() else panic("a knot is started before it's tied")
  values = @builder.results.split_off(@builder.results.size - group.repeats.size)
  @builder.scope.leave(parameter)
  @stand_in(group, knots.knot(parameter, values))
  @tasks.push(:quote(cell))
}

// Forgets a group's terms, and has its repeats written as the parts of `whole` from now on.
fn Reader.stand_in(edit self, group: Group, whole: Frozen<Term<C>>) {
  for cell in group.cells { @builder.terms.swap_remove(cell) }
  for at, part in knots.unpacked(whole, group.repeats.size) {
    @builder.terms[group.repeats[at]] = part
  }
}

// Has the parts read from left to right, and then put together.
fn Reader.plan(edit self, take shape: Shape, parts: [Task]) {
  claim @tasks == old @tasks + [:build(shape)] + parts.reversed()

  @tasks.push(:build(shape))
  for part in reverse parts { @tasks.push(part) }
}

// Starts a function, whose body has to be read next. Returns the cell for its parameter.
fn Reader.enter<C: Primitive>(edit self, edit machine: Machine<C>, function: CodeId) -> CellId {
  claim machine.heap.extends(old machine.heap) and machine.program.follows(old machine.program)
  claim machine.is_idle() == (old machine).is_idle()
    and if (old machine).is_sound() { machine.is_sound() }

  // The parameter's name is that of no global, and of no function that's still being written.
  claim @tasks.last() is some(:build(:function(name)))
    and @has_named(old self, machine.heap, result, name)

  (name, parameter) = @builder.enter(edit machine, function)
  @tasks.push(:build(:function(name)))
  parameter
}

// The rest is only for proofs.

spec fn Task.is_among(self, roots: Roots) -> Bool {
  match self {
    :read(cell)
      | :quote(cell)
      | :quote_head(cell)
      | :quote_parts(cell)
      | :remember(cell)
      | :close(cell)
      | :tie(cell) => roots.cells.has(cell)
    :quote_code(_, env) => roots.envs.has(env)
    :build(_) => true
  }
}

// Whether every cell and environment that it will look at, or remembers, is in use.
pub spec fn Reader.is_within<C: Primitive>(self, heap: Heap<C>) -> Bool {
  @builder.is_within(heap) and every task in @tasks {
    match task {
      :read(cell)
        | :quote(cell)
        | :quote_head(cell)
        | :quote_parts(cell)
        | :remember(cell)
        | :close(cell)
        | :tie(cell) => heap.has_cell(cell)
      :quote_code(_, env) => heap.has_env(env)
      :build(_) => true
    }
  }
}

// Whether it's on its way to its subject's normal form. One that stops at the outermost isn't.
pub spec fn Reader.is_on_track<C: Primitive>(self, heap: Heap<C>) -> Bool {
  @is_tidy(heap) and @track(heap).leads_on(@tasks, @builder.results)
}

pub spec fn Reader.is_new(self) -> Bool {
  @tasks.size == 1
    and @tasks[0] is :read(_)
    and @builder.results.size == 0
    and @builder.terms.size == 0
}

pub spec fn Reader.found(self) -> Term<C>? {
  if @tasks.size == 0 { (try @builder.results.first()).value } else { none }
}

pub proof fn Reader.is_right<C: Primitive>(self, heap: Heap<C>) {
  claim if @is_on_track(heap) and @found() is some(answer) {
    heap.rules().has_normal_form(@subject, answer, heap.program.globals())
  }
}
