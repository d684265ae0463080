// The machine's memory: suspended arguments, values and environments, as plain data that's linked
// by ids. Cells and environments that can't be reached any more are collected and used again.

part proofs/heap, proofs/cells

import ./meaning { Plain, Rules, are_closed }
import ./primitive { Primitive }
import ./program { CodeId, Program }

pub type CellId = distinct u32
pub type EnvId = distinct u32

pub const empty_env = EnvId(0)

// An argument is one cell, however many times it's used. It goes from suspended through `running`
// to `same_as`, and never back. No other cell changes until it's collected.
pub type Cell<C: Owned> =
  | free
  | suspended(CodeId, EnvId)
  | suspended_call(callee: CellId, argument: CellId)
  | running
  | same_as(CellId)
  // A global name that unfolds, and the cell for its body.
  | definition(CodeId, CellId)
  // The rest are values.
  | function(CodeId, EnvId)
  | pair(CellId, CellId)
  | constant(C)
  // A global name that stays as it is.
  | unknown(CodeId)
  // A definition that waits for arguments, with the code and the cell for its body.
  | waiting(name: CodeId, code: CodeId, body: CellId)
  // Stands for a function's argument while its body is looked at. One that a comparison makes says
  // how many functions are around that one.
  | parameter(depth: u32?)
  // These three can't be reduced, as in `f x` or `p.1` where f and p are unknown.
  | applied(callee: CellId, argument: CellId, Spine)
  | first_of(CellId)
  | second_of(CellId)

// Describes `f a b` by its head, which is f, and its number of arguments. `jump` is one of
// `f a` and `f`, chosen as an environment's is, so finding an argument takes logarithmic time.
pub data Spine { head: CellId, size: u32, jump: CellId }

// An environment is a linked list of arguments, which shares its tail with others. `jump` skips
// ahead as in Myers's random-access stack, so a lookup takes logarithmic time.
type Binding { argument: CellId, parent: EnvId, jump: EnvId, size: u32 }

const no_binding = Binding { argument: CellId(0), parent: empty_env, jump: empty_env, size: 0 }

// Collecting more often than this would save too little memory to matter.
const least_allowance = 1 << 14

pub type Heap<C: Primitive> {
  cells: List<Cell<C>> = [],
  bindings: List<Binding> = [no_binding],
  free_cells: List<CellId> = [],
  free_envs: List<EnvId> = [],
  // How many more cells and environments may be added before a collection is due.
  allowance: Int = least_allowance,
  // Each environment as a plain list, with its nearest argument first.
  lists: ProofOnly<List<List<CellId>>> = proof_only([[]]),
  // The term that each cell stands for, and the program that its code is in.
  meanings: ProofOnly<List<Plain<C>>> = proof_only([]),
  pub readonly program: ProofOnly<Program<C>> = proof_only(Program<C>.empty()),
}
  claim @meanings.size == @cells.size
  // A cell that's in use is never handed out again.
  claim every id in @free_cells { u32(id) < @cells.size and @cells[u32(id)] is :free }
  claim every j in 0..@free_cells.size {
    every i in 0..j { @free_cells[i] > @free_cells[j] }
  }
  // Nor is an environment.
  claim every env in @free_envs {
    0 < u32(env) < @bindings.size and @bindings[u32(env)].size == 0
  }
  claim every j in 0..@free_envs.size {
    every i in 0..j { @free_envs[i] > @free_envs[j] }
  }
  claim are_linked(@bindings, @lists)
  claim every pub method except [collect] { @follows(old self) and @keeps_envs_of(old self) }
  claim every pub method except [collect, set_program] { @extends(old self) }
  claim every pub method except [set_program] { identical(@program, old @program) }
  claim every pub method except [add, finish, set_program] {
    if (old self).is_sound() { @is_sound() }
  }

// Whether every cell of `earlier` has stayed as it was, or moved on as an argument may.
pub spec fn Heap.follows(self, earlier: Heap<C>) -> Bool {
  @cells.size >= earlier.cells.size
    and every at, cell in earlier.cells { may_become(cell, @cells[at]) }
}

spec fn may_become<C: Owned>(before: Cell<C>, after: Cell<C>) -> Bool {
  identical(before, after) or match before {
    :free => true
    :suspended(_, _) | :suspended_call(_, _) => after is :running | :same_as(_)
    :running => after is :same_as(_)
    else => false
  }
}

pub fn Heap.new() -> Heap<C> { Heap {} }

pub fn Heap.cell(self, id: CellId) -> read Cell<C> { @cells[u32(id)] }

pub fn Heap.add(edit self, take cell: Cell<C>) -> CellId {
  claim not (old self).has_cell(result) and identical(@at(result), cell)
  claim identical(@meaning(result), (old self).meaning_of(cell))
  claim @differs_only_at(old self, result)
  claim if (old self).is_sound() and (old self).is_right(cell, @meaning(result)) { @is_sound() }

  spec meaning = @meaning_of(cell)
  @allowance -= 1
  if @free_cells.pop() is some(id) {
    @cells[u32(id)] = cell
    @meanings = proof_only(@meanings.with_item_at(u32(id), meaning))
    proof @changed(old self, id)
    return id
  }

  @cells.push(cell)
  @meanings = proof_only(@meanings + [meaning])
  id = CellId(u32(@cells.size - 1))
  proof @changed(old self, id)
  id
}

// `name` is what the parameter is called in proofs.
pub fn Heap.add_parameter(edit self, depth: u32?, name: ProofOnly<Text>) -> CellId {
  claim not (old self).has_cell(result) and @at(result) is :parameter(_)
  claim identical(@meaning(result), :parameter(name)) and @differs_only_at(old self, result)

  id = @add(:parameter(depth))
  @meanings = proof_only(@meanings.with_item_at(u32(id), :parameter(name)))
  proof @changed(old self, id)
  id
}

// Tells proofs that the program has more code.
pub fn Heap.set_program(edit self, program: ProofOnly<Program<C>>) {
  claim identical(self, Heap { ..old self, program })
  claim if program.extends(old @program) and (old self).is_sound() {
    @is_sound() and @keeps(old self)
  }

  claim if program.follows(old @program) { @extends(old self) }

  @program = program
}

// Returns the cell that has an argument's value, or none if it hasn't been evaluated yet.
pub fn Heap.value_of(self, id: CellId) -> CellId? {
  claim if @is_sound() and @holds(id) and result is some(value) {
    @holds_value(value) and @rules().has_value(@meaning(id), @meaning(value))
  }

  var at = id
  while @cell(at) is :same_as(next) | :definition(_, next) {
    invariant if @is_sound() and @holds(id) {
      @holds(at) and @rules().are_alike(@meaning(id), @meaning(at))
    }

    at = next
  }

  proof if @is_sound() and @holds(id) { @look_at(at) }
  if @cell(at) is :suspended(_, _) | :suspended_call(_, _) | :running { none } else { at }
}

pub fn Heap.spine(self, value: CellId) -> Spine {
  if @cell(value) is :applied(_, _, spine) {
    spine
  } else {
    Spine { head: value, size: 0, jump: value }
  }
}

// Whether a value is a function, a pair or plain data. Any other is stuck.
pub fn Heap.is_known(self, value: CellId) -> Bool {
  claim if @is_sound() and @holds_value(value) { result == @meaning(value).is_known() }

  proof if @is_sound() and @holds_value(value) {
    @look_at(value)
    @has_true_spine(value)
  }

  @cell(value) is :function(_, _) | :pair(_, _)
    or (@cell(@spine(value).head) is :constant(constant) and constant.arity() == 0)
}

// Returns the spine of `callee` with one more argument.
pub fn Heap.longer_spine(self, callee: CellId) -> Spine {
  claim result.head == @spine_of(callee).head and result.size == @spine_of(callee).size + 1
  claim if @is_sound() and @holds_value(callee) { @is_start_of(result.jump, callee) } by {
    @jumps_to_start(callee)
    @jumps_to_start(@spine_of(callee).jump)
  }

  near = @spine(callee)
  far = @spine(near.jump)
  has_equal_jumps = near.size - far.size == far.size - @spine(far.jump).size
  Spine {
    head: near.head,
    size: near.size + 1,
    jump: if has_equal_jumps { far.jump } else { callee },
  }
}

// Returns one of an application's arguments, counting from 0 at the left.
pub fn Heap.argument(self, application: CellId, position: Size) -> CellId {
  spec arguments = @meaning(application).arguments()

  claim if @is_sound() {
    @holds(result) and identical(arguments.get(position), some(@meaning(result)))
  }

  var at = application
  while @cell(at) is :applied(callee, argument, spine) {
    invariant if @is_sound() {
      @meaning(at).arguments().size <= arguments.size
        and every i, earlier in @meaning(at).arguments() { identical(earlier, arguments[i]) }
    }

    proof if @is_sound() {
      @look_at(at)
      @has_true_spine(at)
    }

    if spine.size == position + 1 { return argument }
    at = if @spine(spine.jump).size > position { spine.jump } else { callee }
  }

  panic("an operation named an argument that doesn't exist")
}

// Marks a suspended argument as being evaluated.
pub fn Heap.start(edit self, id: CellId) {
  require @cell(id) is :suspended(_, _) | :suspended_call(_, _)

  @cells[u32(id)] = :running
}

// Records that a running argument comes to `other`, which is a value or another running argument.
pub fn Heap.finish(edit self, id: CellId, other: CellId) {
  require @cell(id) is :running
  claim if (old self).is_sound() and (old self).is_right(:same_as(other), @meaning(id)) {
    @is_sound()
  }

  @cells[u32(id)] = :same_as(other)
  proof @changed(old self, id)
}

// Whether an environment is in use.
pub fn Heap.has_env(self, env: EnvId) -> Bool {
  env == empty_env or (u32(env) < @bindings.size and @binding(env).size > 0)
}

fn Heap.binding(self, env: EnvId) -> Binding { @bindings[u32(env)] }

// Returns `parent` with one more argument at its front.
pub fn Heap.bind(edit self, parent: EnvId, argument: CellId) -> EnvId {
  require @has_env(parent)
  claim @arguments(result) == [argument] + (old self).arguments(parent)
  claim @has_env(result) and not (old self).has_env(result)
  claim if (old self).holds_env(parent) and (old self).holds(argument) {
    @holds_env(result)
      and identical(@values(result), [(old self).meaning(argument)] + (old self).values(parent))
  }

  near = @binding(parent)
  far = @binding(near.jump)
  has_equal_jumps = near.size - far.size == far.size - @binding(far.jump).size
  jump = if has_equal_jumps { far.jump } else { parent }
  binding = Binding { argument, parent, jump, size: near.size + 1 }

  @allowance -= 1
  if @free_envs.pop() is some(id) {
    @bindings[u32(id)] = binding
    @lists = proof_only(@lists.with_item_at(u32(id), [argument] + @lists[u32(parent)]))
    proof @bound(old self, id, parent, argument)
    return id
  }

  @bindings.push(binding)
  @lists = proof_only(@lists + [[argument] + @lists[u32(parent)]])
  id = EnvId(u32(@bindings.size - 1))
  proof @bound(old self, id, parent, argument)
  id
}

// Returns the argument that's `position` places from an environment's front.
pub fn Heap.look_up(self, env: EnvId, position: u32) -> CellId {
  claim position < @arguments(env).size and result == @arguments(env)[position]
  claim if @holds_env(env) {
    @holds(result) and identical(@values(env).get(position), some(@meaning(result)))
  }

  var binding = @binding(env)
  spec var at = env
  if position >= binding.size {
    panic("code only runs in an environment that binds its locals")
  }

  size = binding.size - position
  while binding.size > size {
    invariant u32(at) < @bindings.size and binding == @bindings[u32(at)] and binding.size >= size
    invariant is_tail(@lists[u32(at)], @lists[u32(env)])

    far = @binding(binding.jump)
    spec at = if far.size >= size { binding.jump } else { binding.parent }
    binding = if far.size >= size { far } else { @binding(binding.parent) }
  }

  binding.argument
}

// What's in use. Whoever holds ids adds them here before a collection.
pub data Roots { cells: List<CellId> = [], envs: List<EnvId> = [] }

// How many cells and environments it has room for.
pub fn Heap.size(self) -> Int { @cells.size + @bindings.size }

pub fn Heap.is_collection_due(self) -> Bool { @allowance <= 0 }

// Whether a cell was freed by the last collection. Ask before any more are added.
pub fn Heap.is_free(self, id: CellId) -> Bool { @cell(id) is :free }

// Frees all that the roots don't lead to. What's kept doesn't move.
pub fn Heap.collect(edit self, take roots: Roots) {
  claim @is_left_of(old self)

  // Together, these say that all that the roots lead to is kept.
  claim @has_all(old roots)
  claim @has_no_loose_ends()
  claim every env: EnvId {
    if @has_env(env) { @arguments(env) == (old self).arguments(env) }
  }

  claim identical(@program, old @program) and if (old self).is_sound() { @keeps(old self) }

  root_count = roots.cells.size + roots.envs.size
  (is_live_cell, is_live_env) = @reachable(roots)
  prove every at in 1..@bindings.size {
    if is_live_env[at] { is_live_env[u32(@bindings[at].jump)] }
  } by {
    jump_is_kept(@bindings, @lists, is_live_env, at)
  }

  @free_cells.clear()
  for at in reverse 0..@cells.size {
    invariant every i in 0..@cells.size {
      identical(@cells[i], if i < at or is_live_cell[i] { (old @cells)[i] } else { :free })
    }

    if is_live_cell[at] { continue }
    @cells[at] = :free
    @free_cells.push(CellId(u32(at)))
  }

  @free_envs.clear()
  for at in reverse 0..@bindings.size {
    invariant every i in 0..@bindings.size {
      @bindings[i] == if i < at or is_live_env[i] { (old @bindings)[i] } else { no_binding }
    }

    if is_live_env[at] { continue }
    @bindings[at] = no_binding
    @free_envs.push(EnvId(u32(at)))
  }

  // Waiting in proportion to the work that this took keeps the cost of each addition constant.
  live = @size() - @free_cells.size - @free_envs.size
  @allowance = max(least_allowance, max(live + root_count, @size() / 4))
  proof if (old self).is_sound() { @kept(old self) }
}

// Says of each cell, and of each environment, whether the roots lead to it.
fn Heap.reachable(self, take roots: Roots) -> (List<Bool>, List<Bool>) {
  claim @is_traced(old roots, Marks { cells: result.0, envs: result.1, pending: Roots {} })

  var is_live_cell = List.filled(@cells.size, false)
  var is_live_env = List.filled(@bindings.size, false)
  is_live_env[u32(empty_env)] = true

  var pending = take roots
  loop {
    invariant @is_traced(old roots, Marks { cells: is_live_cell, envs: is_live_env, pending })

    while pending.envs.pop() is some(env) {
      if replace(edit is_live_env[u32(env)], true) { continue }
      if not @has_env(env) { panic("an environment that's in use is never freed") }
      pending.cells.push(@binding(env).argument)
      pending.envs.push(@binding(env).parent)
    }

    id = pending.cells.pop() else return (is_live_cell, is_live_env)
    if replace(edit is_live_cell[u32(id)], true) { continue }
    match @cell(id) {
      :suspended(_, env) | :function(_, env) => pending.envs.push(env)
      :same_as(part)
        | :definition(_, part)
        | :waiting(_, _, part)
        | :first_of(part)
        | :second_of(part) => pending.cells.push(part)
      :suspended_call(a, b) | :pair(a, b) => pending.cells.extend([a, b])
      :applied(a, b, spine) => pending.cells.extend([a, b, spine.jump])
      :running | :constant(_) | :unknown(_) | :parameter(_) => {}
      :free => panic("a cell that's in use is never freed")
    }
  }
}

// The rest is only for proofs.

pub spec fn Heap.has_cell(self, id: CellId) -> Bool {
  u32(id) < @cells.size and @cells[u32(id)] is not :free
}

// An environment's arguments, with the nearest first.
pub spec fn Heap.arguments(self, env: EnvId) -> [CellId] {
  if @has_env(env) { @lists[u32(env)] } else { [] }
}

// Whether every environment that `earlier` had in use still has the same arguments.
pub spec fn Heap.keeps_envs_of(self, earlier: Heap<C>) -> Bool {
  every env: EnvId {
    if earlier.has_env(env) { @has_env(env) and @arguments(env) == earlier.arguments(env) }
  }
}

// Whether a cell is an argument that nothing has started to evaluate.
pub spec fn Heap.is_suspended(self, id: CellId) -> Bool {
  u32(id) < @cells.size and @cells[u32(id)] is :suspended(_, _) | :suspended_call(_, _)
}

// Whether every argument that was suspended in `earlier` still is, apart from `started`.
pub spec fn Heap.starts_only(self, earlier: Heap<C>, started: CellId?) -> Bool {
  every id: CellId {
    if earlier.is_suspended(id) { @is_suspended(id) or id == started }
  }
}

pub spec fn Heap.has_all(self, roots: Roots) -> Bool {
  (every id in roots.cells { @has_cell(id) }) and every env in roots.envs { @has_env(env) }
}

// Whether each cell and each environment is as it was in `earlier`, or else is free.
pub spec fn Heap.is_left_of(self, earlier: Heap<C>) -> Bool {
  @cells.size == earlier.cells.size
    and @lists == earlier.lists
    and @bindings.size == earlier.bindings.size
    and (every at, cell in @cells { cell is :free or identical(cell, earlier.cells[at]) })
    and every at, binding in @bindings { binding == no_binding or binding == earlier.bindings[at] }
}

// Whether nothing that's in use links to something that's free.
pub spec fn Heap.has_no_loose_ends(self) -> Bool {
  (every cell in @cells {
    match cell {
      :suspended(_, env) | :function(_, env) => @has_env(env)
      :same_as(a) | :definition(_, a) | :waiting(_, _, a) | :first_of(a) | :second_of(a) =>
        @has_cell(a)
      :suspended_call(a, b) | :pair(a, b) => @has_cell(a) and @has_cell(b)
      :applied(a, b, spine) => @has_cell(a) and @has_cell(b) and @has_cell(spine.jump)
      :free | :running | :constant(_) | :unknown(_) | :parameter(_) => true
    }
  })
    and every at in 1..@bindings.size {
      binding = @bindings[at]
      binding.size == 0 or (@has_cell(binding.argument) and @has_env(binding.parent))
    }
}
