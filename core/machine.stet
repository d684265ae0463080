// A call-by-need machine, which evaluates a cell to its outermost form, one small step at a time.
// All of its state is in its fields and none on the call stack, so it can stop after any step.

part proofs/machine

import ./call
import ./code { Loader }
import ./folding { Folding }
import ./heap { CellId, EnvId, Heap, Roots, empty_env }
import ./library { Library }
import ./meaning { Plain, plain }
import ./primitive { Primitive }
import ./program { CodeId, Program }
import ./term { Term }

// What the next step does.
type Control =
  | idle
  | load
  | evaluate(CodeId, EnvId)
  | force(CellId)
  | give(value: CellId)
  | pass_arguments(application: CellId)

// What's waiting for a value.
type Frame =
  | apply_to(argument: CellId)
  | first
  | second
  | update(CellId)
  | call(application: CellId, next_position: u32)
  // `index` says which of the arguments that the definition waits for is being evaluated.
  | decide(application: CellId, index: u32)

pub type Machine<C: Primitive> {
  pub readonly program: Program<C>,
  pub readonly heap: Heap<C>,
  loader: Loader<C>,
  // The one cell for each global name that's been met, so a definition is evaluated only once.
  globals: Map<Text, CellId> = Map(),
  control: Control = :idle,
  stack: List<Frame> = [],
}
  // By the time that anything is evaluated, the job's own code says what its terms do.
  claim @loader.is_loading(@program.own) and (@control is :load or @loader.is_done())
  claim identical(@heap.program, @program)
  // A definition that's kept folded is an unknown, whose cell doesn't lead to its body.
  claim every name, cell in @globals {
    if @program.folding.keeps_folded(name) {
      @heap.has_cell(cell) and @heap.cell(cell) is :unknown(_)
    }
  }
  claim every method except [load, step] { @program.follows(old @program) }
  claim every pub method {
    identical(@program.library, old @program.library)
      and identical(@program.folding, old @program.folding)
  }
  // A global name keeps its one cell.
  claim every method except [add_global] {
    every name, cell in old @globals { @globals.get(name) == cell }
  }
  // An argument that has been started is never suspended again, a value never changes, and an
  // environment keeps its arguments.
  claim every method except [collect] {
    @heap.follows(old @heap) and @heap.keeps_envs_of(old @heap)
  }
  // Only a step starts to evaluate anything.
  claim every method except [collect, step, force, start] { @heap.starts_only(old @heap, none) }
  // Each cell goes on standing for the same term, and an evaluated one has that term's value.
  claim every method except [collect, load, step] { @heap.extends(old @heap) }
  claim every pub method except [load, demand, open] {
    if (old self).is_sound() { @is_sound() }
  }

pub fn Machine.new(take library: Library<C>, take folding: Folding) -> Machine<C> {
  claim result.is_sound() and result.is_ready_to_load()
  claim identical(result.program.library, library) and identical(result.program.folding, folding)

  program = Program.new(library, folding)
  var heap = Heap<C>.new()
  heap.set_program(proof_only(program))
  Machine { program, heap, loader: Loader.new() }
}

pub fn Machine.is_idle(self) -> Bool { @control is :idle }

// Returns a cell for a term, which can be used once the machine is idle again.
pub fn Machine.load(edit self, take term: Term<C>) -> CellId {
  claim if term is :name(name) { @global_cell(name) == result }
  claim if (old self).is_sound() and (old self).is_ready_to_load() {
    @is_sound()
      and @is_ready_to_load()
      and @heap.preserves(old @heap)
      and @heap.stands_for(result, plain(term, []))
  }

  whole = Frozen.of(term)
  root = CodeId { node: @loader.add(edit @program.own, whole) }
  @control = :load
  @heap.set_program(proof_only(@program))
  proof {
    @program.grew(old @program)
    @heap.needs_no_env(root)
    unfold @program.meaning(root)
  }

  // `suspend` can't look at code that isn't loaded yet. A whole term that's a name is a global one.
  :name(name) = whole.value else return @heap.add(:suspended(root, empty_env))
  @globals.get(name) else @add_global(name, root)
}

// Returns a cell's value if it has one. Otherwise it starts on the cell, which will have one when
// the machine is next idle.
pub fn Machine.demand(edit self, cell: CellId) -> CellId? {
  require @is_idle()
  claim if (old self).is_sound() and @heap.holds(cell) {
    @is_sound()
      and if result is some(value) {
        @heap.holds_value(value)
          and @heap.rules().has_value(@heap.meaning(cell), @heap.meaning(value))
      }
  }

  claim identical(@heap, old @heap) and not @is_loading() and @is_idle() == (result is not none)

  value = @heap.value_of(cell)
  if value is none { @control = :force(cell) }
  value
}

// `name` is what the parameter is called in proofs.
pub fn Machine.add_parameter(edit self, depth: u32?, name: ProofOnly<Text>) -> CellId {
  claim @heap.stands_for(result, :parameter(name)) and @control == old @control

  cell = @heap.add_parameter(depth, name)
  proof carries_stack(old @heap, @heap, @stack)
  cell
}

pub fn Machine.bind(edit self, env: EnvId, argument: CellId) -> EnvId {
  claim @control == old @control

  @heap.bind(env, argument)
}

// Returns a function's body with `argument` for its parameter, not yet evaluated.
pub fn Machine.open(edit self, function: CodeId, env: EnvId, argument: CellId) -> CellId {
  claim if @program.node(@program.function(function).body) is :global(name) {
    @global_cell(name) == result
  }

  claim @control == old @control
  claim if (old self).is_sound()
      and @is_idle()
      and (old @heap).holds(argument)
      and (old @heap).holds_function(function, env) {
    @is_sound()
      and (old @heap).closure(function, env) is :function(body)
      and @heap.stands_for(result, body.given([(old @heap).meaning(argument)], 0))
  }

  proof if @heap.holds(argument) and @heap.holds_function(function, env) {
    @applies(function, env, argument)
  }

  @suspend(@program.function(function).body, @heap.bind(env, argument))
}

// Frees what neither the machine nor `others` can reach. This may only be done between steps.
pub fn Machine.collect(edit self, take others: Roots) {
  claim @heap.is_left_of(old @heap) and @heap.has_no_loose_ends()
  claim @heap.has_all(old others) and @has_its_cells()
  claim @control == old @control and if (old self).is_sound() { @heap.keeps(old @heap) }

  var roots = take others
  for _, cell in @globals {
    invariant every name, kept in @globals { _rest.has(name) or roots.cells.has(kept) }

    roots.cells.push(cell)
  }

  match @control {
    :idle | :load => {}
    :evaluate(_, env) => roots.envs.push(env)
    :force(cell) | :give(cell) | :pass_arguments(cell) => roots.cells.push(cell)
  }

  for at, frame in @stack {
    invariant every i in 0..at {
      if @stack[i] is :apply_to(cell) | :update(cell) | :call(cell, _) | :decide(cell, _) {
        roots.cells.has(cell)
      }
    }

    match frame {
      :apply_to(cell) | :update(cell) | :call(cell, _) | :decide(cell, _) => roots.cells.push(cell)
      :first | :second => {}
    }
  }

  @heap.collect(roots)
  proof if (old self).is_sound() {
    is_kept(old @heap, @heap, @stack, (old self).focus(@control))
  }
}

// How many frames `collect` has to look at. Those for `.1` and `.2` have no cell, so the heap can't
// count them.
pub fn Machine.collection_work(self) -> Int { @stack.size }

pub fn Machine.step(edit self) {
  // It starts no argument but the one whose value is wanted.
  claim @heap.starts_only(old @heap, if old @control is :force(cell) { cell } else { none })
  claim if (old self).is_sound() { @heap.preserves(old @heap) }
  claim (old self).is_loading() or (not @is_loading() and @program.follows(old @program))

  @control = match @control {
    :idle => panic("only a machine that has work is stepped")
    :load => {
      @loader.step(edit @program.own)
      @heap.set_program(proof_only(@program))
      proof @program.grew(old @program)
      if @loader.is_done() { :idle } else { :load }
    }
    :evaluate(code, env) => @evaluate(code, env)
    :force(cell) => @force(cell)
    :give(value) => @give(value)
    :pass_arguments(application) => @pass_arguments(application)
  }
}

fn Machine.evaluate(edit self, code: CodeId, env: EnvId) -> Control {
  // Every use of a name comes to its one cell, and nothing else is forced here.
  claim (result is :force(_)) == (@program.node(code) is :local(_) | :global(_))
  claim if result is :force(cell) { @cell_for(code, env) == cell }

  // A function gets the very cell that it's applied to.
  claim if @program.node(code) is :function(_, _) and (old @stack).last() is some(:apply_to(cell)) {
    @binds(result, cell, env)
  }

  claim result is not :load
  claim if (old self).can_do(:evaluate(code, env)) { @can_do(result) } by {
    (old self).evaluates(code, env)
    carries_stack(old @heap, @heap, old @stack)
  }

  match @program.node(code) {
    :local(position) => :force(@heap.look_up(env, position))
    :global(_) => :force(@global(code))
    :constant(constant) => :give(@heap.add(:constant(constant)))
    :function(_, body) => {
      // A function that's applied at once needs no cell.
      if @stack.last() is some(:apply_to(argument)) {
        _ = @stack.pop()
        return :evaluate(code.part(body), @heap.bind(env, argument))
      }

      :give(@heap.add(:function(code, env)))
    }
    :apply(callee, argument) => {
      @stack.push(:apply_to(@suspend(code.part(argument), env)))
      :evaluate(code.part(callee), env)
    }
    :pair(left, right) =>
      :give(@heap.add(:pair(@suspend(code.part(left), env), @suspend(code.part(right), env))))
    :first(whole) => {
      @stack.push(:first)
      :evaluate(code.part(whole), env)
    }
    :second(whole) => {
      @stack.push(:second)
      :evaluate(code.part(whole), env)
    }
  }
}

// Returns a cell for a piece of code, without evaluating it. A name keeps its cell, which is how a
// comparison knows that two pieces are one definition.
fn Machine.suspend(edit self, code: CodeId, env: EnvId) -> CellId {
  claim if @program.node(code) is :local(_) | :global(_) {
    @cell_for(code, env) == result
  } else {
    not (old @heap).has_cell(result)
      and @heap.cell(result) is :suspended(held, within)
      and held == code
      and within == env
  }

  claim if (old self).has_sound_cells()
      and @program.is_loaded()
      and (old @heap).holds_code(code, env) {
    @has_sound_cells() and @heap.stands_for(result, (old @heap).closure(code, env))
  }

  match @program.node(code) {
    :local(position) => @heap.look_up(env, position)
    :global(_) => @global(code)
    else => @heap.add(:suspended(code, env))
  }
}

fn Machine.global(edit self, code: CodeId) -> CellId {
  claim @program.node(code) is :global(written) and @globals.get(written) == result
  claim if (old self).has_sound_cells() and @program.is_loaded() {
    @has_sound_cells() and @heap.stands_for(result, @program.meaning(code))
  }

  name = @program.global(code)
  @globals.get(name) else @add_global(name, code)
}

fn Machine.add_global(edit self, take name: Text, code: CodeId) -> CellId {
  spec is_ready =
    (old self).has_sound_cells() and identical((old @program).meaning(code), :global(old name))

  claim every other: Text {
    @globals.get(other) == if other == name { result } else { (old @globals).get(other) }
  }

  claim if is_ready { @has_sound_cells() }

  cell = match @program.link(name) {
    some(body) => {
      @heap.set_program(proof_only(@program))
      proof @has_linked(name, body)
      value = @heap.add(:suspended(body, empty_env))
      if @program.waits_for(body).is_empty() {
        prove if is_ready {
          @heap.is_sound() and @heap.is_right(:definition(code, value), :global(name))
        }

        @heap.add(:definition(code, value))
      } else {
        prove if is_ready {
          @heap.is_sound() and @heap.is_right(:waiting(code, body, value), :global(name))
        }

        @heap.add(:waiting(code, body, value))
      }
    }
    none => {
      prove @heap.rules().is_value(:global(name)) by { @heap.rules().reduces(:global(name)) }
      @heap.add(:unknown(code))
    }
  }

  prove if is_ready { @heap.is_sound() and @heap.stands_for(cell, :global(name)) }
  @globals[name] = cell
  cell
}

fn Machine.force(edit self, cell: CellId) -> Control {
  // An argument's code is run only by starting it, and that can't happen twice.
  claim not @heap.is_suspended(cell)
  claim if result is :evaluate(_, _) { (old @heap).is_suspended(cell) }
  claim @heap.starts_only(old @heap, cell) and result is not :load
  claim if (old self).can_do(:force(cell)) { @can_do(result) } by {
    (old @heap).look_at(cell)
    carries_stack(old @heap, @heap, old @stack)
  }

  match @heap.cell(cell) {
    :suspended(code, env) => {
      @start(cell)
      :evaluate(code, env)
    }
    :suspended_call(callee, argument) => {
      @start(cell)
      @stack.push(:apply_to(argument))
      :force(callee)
    }
    // A definition needs its own value. That's a loop like any other, which uses up the fuel.
    :running => :force(cell)
    :same_as(other) | :definition(_, other) => :force(other)
    :free => panic("a cell that's in use is never freed")
    else => :give(cell)
  }
}

// Arranges for a suspended cell to get the value that's worked out next. If another cell is already
// waiting for that value they share a frame, so that a loop doesn't grow the stack.
fn Machine.start(edit self, cell: CellId) {
  claim @heap.starts_only(old @heap, cell) and not @heap.is_suspended(cell)
  claim if (old self).can_do(:force(cell)) { @can_do(:force(cell)) } by {
    carries_stack(old @heap, @heap, old @stack)
    (old @heap).look_at(cell)
  }

  @heap.start(cell)
  if @stack.last() is some(:update(waiting)) {
    @heap.finish(cell, waiting)
  } else {
    @stack.push(:update(cell))
  }
}

fn Machine.give(edit self, value: CellId) -> Control {
  claim result is not :load
  claim if (old self).can_do(:give(value)) { @can_do(result) } by {
    (old self).projects(value)
    carries_stack(old @heap, @heap, old @stack)
  }

  match @stack.pop() else { return :idle } {
    :update(cell) => {
      @heap.finish(cell, value)
      :give(value)
    }
    :apply_to(argument) => @apply(value, argument)
    :call(application, position) => @call(application, position)
    :decide(application, index) => {
      proof if (old self).can_do(:give(value)) {
        @heap.rules().decides(@heap.meaning(application), index, @heap.meaning(value))
      }

      if @heap.is_known(value) { @decide(application, index + 1) } else { :give(application) }
    }
    :first => {
      if @heap.cell(value) is :pair(left, _) {
        :force(left)
      } else {
        :give(@heap.add(:first_of(value)))
      }
    }
    :second => {
      if @heap.cell(value) is :pair(_, right) {
        :force(right)
      } else {
        :give(@heap.add(:second_of(value)))
      }
    }
  }
}

fn Machine.apply(edit self, callee: CellId, argument: CellId) -> Control {
  spec term = Plain<C>.apply((old @heap).meaning(callee), (old @heap).meaning(argument))
  spec is_ready =
    (old self).awaits(term) and (old @heap).holds_value(callee) and (old @heap).holds(argument)

  claim if (old @heap).cell(callee) is :function(_, env) { @binds(result, argument, env) }
  claim result is not :load
  claim if is_ready { @can_do(result) } by { carries_stack(old @heap, @heap, old @stack) }

  proof if is_ready { @has_callee(callee, argument) }
  if @heap.cell(callee) is :function(function, env) {
    proof if is_ready { @applies(function, env, argument) }
    return :evaluate(@program.function(function).body, @heap.bind(env, argument))
  }

  spine = @heap.longer_spine(callee)
  application = @heap.add(:applied(callee, argument, spine))
  proof carries_stack(old @heap, @heap, @stack)
  match @heap.cell(spine.head) {
    :constant(operation) if operation.arity() == spine.size => @call(application, 0)
    // A call is decided once, at its highest position. If it stays, so does any longer one.
    :waiting(_, code, _) if @program.waits_for(code).last() == Int(spine.size) - 1 =>
      @decide(application, 0)
    else => :give(application)
  }
}

// Evaluates an operation's next strict argument, or reduces it if there are no more.
fn Machine.call(edit self, application: CellId, from: u32) -> Control {
  spec is_ready =
    (old self).awaits((old @heap).meaning(application)) and (old @heap).has_call(application)

  // An operation waits only for an argument that it's strict in.
  claim if @stack.size > old @stack.size {
    @stack.last() is some(:call(_, next))
      and next > from
      and @heap.cell(@heap.spine(application).head) is :constant(operation)
      and operation.is_strict(next - 1)
      and result == :force(@heap.argument(application, next - 1))
  }

  claim result is not :load
  claim if is_ready { @can_do(result) } by { carries_stack(old @heap, @heap, old @stack) }

  proof if is_ready {
    @heap.look_at(application)
    @heap.has_true_spine(application)
  }

  spine = @heap.spine(application)
  :constant(operation) = @heap.cell(spine.head) else panic("only a constant is called")
  for position in from..spine.size {
    if operation.is_strict(position) {
      @stack.push(:call(application, position + 1))
      return :force(@heap.argument(application, position))
    }
  }

  if call.reduce(edit @heap, copy operation, application) is some(result) {
    :force(result)
  } else {
    :give(application)
  }
}

// Evaluates the next argument that a call waits for, or unfolds it if they're all known.
fn Machine.decide(edit self, application: CellId, index: u32) -> Control {
  spec term = (old @heap).meaning(application)
  spec rules = (old @heap).rules()
  spec is_ready = (old self).awaits(term)
    and (old @heap).at(application) is :applied(_, _, _)
    and rules.has_passed(term, index)

  // A call asks only for an argument that it waits for, and unfolds just when they're all known.
  claim if is_ready {
    match rules.waits_for(term).get(index) {
      some(at) => result == :force(@heap.argument(application, at))
      none =>
        result == :pass_arguments(application) and rules.knows_before(term, term.arguments().size)
    }
  }

  claim result is not :load
  claim if is_ready { @can_do(result) } by { carries_stack(old @heap, @heap, old @stack) }

  proof if is_ready {
    @heap.has_true_positions(application)
    rules.goes_on(term, index)
  }

  head = @heap.spine(application).head
  :waiting(_, code, _) = @heap.cell(head) else panic("only a waiting definition's call is decided")
  position = @program.waits_for(code).get(index) else return :pass_arguments(application)
  @stack.push(:decide(application, index))
  :force(@heap.argument(application, position))
}

// Passes a call's arguments to its definition's body, starting with the last. Each takes a step,
// since calls can share any number of arguments, and fuel has to limit the stack.
fn Machine.pass_arguments(edit self, application: CellId) -> Control {
  claim result is not :load
  claim if (old self).can_do(:pass_arguments(application)) { @can_do(result) } by {
    @heap.look_at(application)
  }

  match @heap.cell(application) {
    :applied(callee, argument, _) => {
      @stack.push(:apply_to(argument))
      :pass_arguments(callee)
    }
    :waiting(_, _, body) => :force(body)
    else => panic("only a waiting definition's call is unfolded")
  }
}

// The rest is only for proofs.

// Whether every cell and environment that the machine names is in use.
pub spec fn Machine.has_its_cells(self) -> Bool {
  (every _, cell in @globals { @heap.has_cell(cell) })
    and (every frame in @stack {
      match frame {
        :apply_to(cell) | :update(cell) | :call(cell, _) | :decide(cell, _) => @heap.has_cell(cell)
        :first | :second => true
      }
    })
    and match @control {
      :idle | :load => true
      :evaluate(_, env) => @heap.has_env(env)
      :force(cell) | :give(cell) | :pass_arguments(cell) => @heap.has_cell(cell)
    }
}

pub spec fn Machine.global_cell(self, name: Text) -> CellId? { @globals.get(name) }

// The cell that a name stands for. It's none for other code, and for a global that hasn't been met.
spec fn Machine.cell_for(self, code: CodeId, env: EnvId) -> CellId? {
  match @program.node(code) {
    :local(position) => @heap.arguments(env).get(position)
    :global(name) => @globals.get(name)
    else => none
  }
}

// Whether the next step evaluates some code with `argument` in front of `env`.
spec fn Machine.binds(self, next: Control, argument: CellId, env: EnvId) -> Bool {
  next is :evaluate(_, inner) and @heap.arguments(inner) == [argument] + @heap.arguments(env)
}
