// Why lookups and collections meet their claims.

part of heap

// Whether the links of each environment that's in use agree with its plain list.
spec fn are_linked(bindings: [Binding], lists: [[CellId]]) -> Bool {
  bindings.size == lists.size
    and bindings.size > 0
    and bindings[0] == no_binding
    and lists[0].size == 0
    and every at in 1..bindings.size { bindings[at].size == 0 or is_linked(bindings, lists, at) }
}

spec fn is_linked(bindings: [Binding], lists: [[CellId]], at: Int) -> Bool {
  require bindings.size == lists.size, 0 <= at < bindings.size

  Binding { argument, parent, jump, size } = bindings[at]
  is_in_use(bindings, parent)
    and is_in_use(bindings, jump)
    and size == lists[at].size
    and lists[at] == [argument] + lists[u32(parent)]
    and is_tail(lists[u32(jump)], lists[u32(parent)])
    and (jump == parent
      or (u32(bindings[u32(parent)].jump) < bindings.size
        and jump == bindings[u32(bindings[u32(parent)].jump)].jump))
}

spec fn is_in_use(bindings: [Binding], env: EnvId) -> Bool {
  u32(env) < bindings.size and (env == empty_env or bindings[u32(env)].size > 0)
}

spec fn is_tail(tail: [CellId], whole: [CellId]) -> Bool {
  tail.size <= whole.size and tail == whole[whole.size - tail.size..]
}

// A collection doesn't follow jumps. It needn't, since they only lead to an environment's
// ancestors.
proof fn jump_is_kept(bindings: [Binding], lists: [[CellId]], kept: [Bool], at: Int) {
  require are_linked(bindings, lists), kept.size == bindings.size, kept[0], 0 <= at < kept.size
  require every i in 1..kept.size {
    if kept[i] { bindings[i].size > 0 and kept[u32(bindings[i].parent)] }
  }

  decreases bindings[at].size
  claim if kept[at] { kept[u32(bindings[at].jump)] }

  if at > 0 and kept[at] {
    parent = u32(bindings[at].parent)
    jump_is_kept(bindings, lists, kept, parent)
    jump_is_kept(bindings, lists, kept, u32(bindings[parent].jump))
  }
}

// How far `reachable` has got.
spec data Marks { cells: List<Bool>, envs: List<Bool>, pending: Roots }

spec fn Marks.has_cell(self, id: CellId) -> Bool {
  (u32(id) < @cells.size and @cells[u32(id)]) or @pending.cells.has(id)
}

spec fn Marks.has_env(self, env: EnvId) -> Bool {
  (u32(env) < @envs.size and @envs[u32(env)]) or @pending.envs.has(env)
}

// Whether the roots, and all that a marked cell or environment links to, are marked or pending.
spec fn Heap.is_traced(self, roots: Roots, marks: Marks) -> Bool {
  marks.cells.size == @cells.size
    and marks.envs.size == @bindings.size
    and marks.envs.size > 0
    and marks.envs[0]
    and (every id in roots.cells { marks.has_cell(id) })
    and (every env in roots.envs { marks.has_env(env) })
    and (every at, cell in @cells {
      not marks.cells[at] or match cell {
        :suspended(_, env) | :function(_, env) => marks.has_env(env)
        :same_as(a) | :definition(_, a) | :waiting(_, _, a) | :first_of(a) | :second_of(a) =>
          marks.has_cell(a)
        :suspended_call(a, b) | :pair(a, b) => marks.has_cell(a) and marks.has_cell(b)
        :applied(a, b, spine) =>
          marks.has_cell(a) and marks.has_cell(b) and marks.has_cell(spine.jump)
        :running | :constant(_) | :unknown(_) | :parameter(_) => true
        :free => false
      }
    })
    and every at in 1..@bindings.size {
      binding = @bindings[at]
      if marks.envs[at] {
        binding.size > 0 and marks.has_cell(binding.argument) and marks.has_env(binding.parent)
      }
    }
}
