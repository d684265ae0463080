// The machine's memory: suspended arguments, values and environments, as plain data that's linked
// by ids.

import ./code { CodeId }

pub type CellId = distinct u32
pub type EnvId = distinct u32

pub const empty_env = EnvId(0)

// An argument is one cell, however many times it's used. It goes from suspended through `running`
// to `same_as`, and never back. No other cell changes.
pub type Cell<C: Owned> =
  | suspended(CodeId, EnvId)
  | suspended_call(callee: CellId, argument: CellId)
  | running
  | same_as(CellId)
  // A global name that unfolds, and the cell for its body.
  | definition(CodeId, CellId)
  // The rest are values.
  | function(CodeId, EnvId)
  | pair(CellId, CellId)
  | constant(C)
  // A global name that stays as it is.
  | unknown(CodeId)
  // Stands for a function's argument while its body is looked at.
  | parameter
  // These three can't be reduced, as in `f x` or `p.1` where f and p are unknown.
  | applied(callee: CellId, argument: CellId, Spine)
  | first_of(CellId)
  | second_of(CellId)

// Describes `f a b` by its head, which is f, and its number of arguments.
pub data Spine { head: CellId, size: u32 }

// An environment is a linked list of arguments, which shares its tail with others. `jump` skips
// ahead as in Myers's random-access stack, so a lookup takes logarithmic time.
type Binding { argument: CellId, parent: EnvId, jump: EnvId, size: u32 }

pub type Heap<C: Owned> { cells: List<Cell<C>>, bindings: List<Binding> }

pub fn Heap.new() -> Heap<C> {
  empty = Binding { argument: CellId(0), parent: empty_env, jump: empty_env, size: 0 }
  Heap { cells: [], bindings: [empty] }
}

pub fn Heap.cell(self, id: CellId) -> read Cell<C> { @cells[u32(id)] }

pub fn Heap.add(edit self, take cell: Cell<C>) -> CellId {
  id = CellId(u32(@cells.size))
  @cells.push(cell)
  id
}

// Returns the cell that has an argument's value, or none if it hasn't been evaluated yet.
pub fn Heap.value_of(self, id: CellId) -> CellId? {
  var at = id
  while @cell(at) is :same_as(next) | :definition(_, next) { at = next }
  if @cell(at) is :suspended(_, _) | :suspended_call(_, _) | :running { none } else { at }
}

pub fn Heap.spine(self, value: CellId) -> Spine {
  if @cell(value) is :applied(_, _, spine) { spine } else { Spine { head: value, size: 0 } }
}

// Returns one of an application's arguments, counting from 0 at the left.
pub fn Heap.argument(self, application: CellId, position: Size) -> CellId {
  var at = application
  while @cell(at) is :applied(callee, argument, spine) {
    if spine.size == position + 1 { return argument }
    at = callee
  }

  panic("an operation named an argument that doesn't exist")
}

// Marks a suspended argument as being evaluated.
pub fn Heap.start(edit self, id: CellId) {
  require @cell(id) is :suspended(_, _) | :suspended_call(_, _)

  @cells[u32(id)] = :running
}

// Records that a running argument comes to `other`, which is a value or another running argument.
pub fn Heap.finish(edit self, id: CellId, other: CellId) {
  require @cell(id) is :running

  @cells[u32(id)] = :same_as(other)
}

fn Heap.binding(self, env: EnvId) -> Binding { @bindings[u32(env)] }

// Returns `parent` with one more argument at its front.
pub fn Heap.bind(edit self, parent: EnvId, argument: CellId) -> EnvId {
  near = @binding(parent)
  far = @binding(near.jump)
  has_equal_jumps = near.size - far.size == far.size - @binding(far.jump).size
  jump = if has_equal_jumps { far.jump } else { parent }

  id = EnvId(u32(@bindings.size))
  @bindings.push(Binding { argument, parent, jump, size: near.size + 1 })
  id
}

// Returns the argument that's `position` places from an environment's front.
pub fn Heap.look_up(self, env: EnvId, position: u32) -> CellId {
  var binding = @binding(env)
  if position >= binding.size {
    panic("code only runs in an environment that binds its locals")
  }

  size = binding.size - position
  while binding.size > size {
    far = @binding(binding.jump)
    binding = if far.size >= size { far } else { @binding(binding.parent) }
  }

  binding.argument
}
