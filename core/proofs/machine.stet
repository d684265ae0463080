// Why the machine gives each cell the value that substituting by hand would.

part of machine

// Whether the machine is right in all that it has done and is about to do.
pub spec fn Machine.is_sound(self) -> Bool {
  if @control is :idle | :load {
    @has_sound_cells() and @stack.size == 0
  } else {
    @can_do(@control)
  }
}

pub spec fn Machine.is_loading(self) -> Bool { @control is :load }

pub spec fn Machine.is_ready_to_load(self) -> Bool {
  @control is :idle | :load and @loader.around().size == 0
}

spec fn Machine.has_sound_cells(self) -> Bool {
  @heap.is_sound() and every name, cell in @globals { @heap.stands_for(cell, :global(name)) }
}

// Whether the stack is waiting for this term's value.
spec fn Machine.awaits(self, term: Plain<C>) -> Bool {
  @has_sound_cells() and @program.is_loaded() and wants(@heap, @stack, term)
}

spec fn Machine.can_do(self, next: Control) -> Bool {
  @awaits(@focus(next)) and match next {
    :idle | :load => @stack.size == 0
    :evaluate(code, env) => @heap.holds_code(code, env)
    :force(cell) => @heap.holds(cell)
    :give(value) => @heap.holds_value(value)
    :pass_arguments(application) => @heap.at(application).is_value()
  }
}

// The term that a step works on.
spec fn Machine.focus(self, next: Control) -> Plain<C> {
  match next {
    :idle | :load => Plain.no_term()
    :evaluate(code, env) => @heap.closure(code, env)
    :force(cell) | :give(cell) => @heap.meaning(cell)
    :pass_arguments(application) => @heap.rules().with_body(@heap.meaning(application))
  }
}

// Whether giving a stack this term's value would give each waiting cell its own.
spec fn wants<C: Primitive>(heap: Heap<C>, stack: [Frame], term: Plain<C>) -> Bool {
  top = stack.last() else return true
  top.accepts(heap, term) and wants(heap, stack[..stack.size - 1], top.around(heap, term))
}

spec fn Frame.accepts<C: Primitive>(self, heap: Heap<C>, term: Plain<C>) -> Bool {
  match self {
    :apply_to(argument) => heap.holds(argument)
    :first | :second => true
    :update(cell) => heap.holds(cell) and heap.rules().are_alike(heap.meaning(cell), term)
    :call(application, _) => heap.has_call(application)
    :decide(application, index) => heap.at(application) is :applied(_, _, _)
      and heap.rules().asks_for(heap.meaning(application), index, term)
  }
}

// What the frame below is waiting for.
spec fn Frame.around<C: Primitive>(self, heap: Heap<C>, term: Plain<C>) -> Plain<C> {
  match self {
    :apply_to(argument) => :apply(term, heap.meaning(argument))
    :first => :first(term)
    :second => :second(term)
    :update(_) => term
    :call(application, _) | :decide(application, _) => heap.meaning(application)
  }
}

// Whether a frame's cell has the same meaning in both heaps, and is the same kind of cell.
spec fn Frame.is_unchanged<C: Primitive>(self, before: Heap<C>, after: Heap<C>) -> Bool {
  (:apply_to(cell) | :update(cell) | :call(cell, _) | :decide(cell, _)) = self else return true
  before.at(cell) is :free
    or (identical(after.meaning(cell), before.meaning(cell))
      and after.at(cell) is not :free
      and (after.at(cell) is :applied(_, _, _)) == (before.at(cell) is :applied(_, _, _)))
}

proof fn still_wants<C: Primitive>(
  before: Heap<C>,
  after: Heap<C>,
  stack: [Frame],
  a: Plain<C>,
  b: Plain<C>,
) {
  require identical(after.rules(), before.rules()),
    every frame in stack { frame.is_unchanged(before, after) }
  require wants(before, stack, a), identical(a, b) or before.rules().are_alike(a, b)
  decreases stack.size
  claim wants(after, stack, b)

  if stack.last() is some(top) {
    if not identical(a, b) { before.rules().stay_alike(top.around(before, a), a, b) }
    still_wants(before, after, stack[..stack.size - 1], top.around(before, a), top.around(after, b))
  }
}

// A stack that wanted a term's value can take that of one that's alike, in a later heap.
spec fn is_carried<C: Primitive>(before: Heap<C>, after: Heap<C>, stack: [Frame]) -> Bool {
  every a: Plain<C> {
    every b: Plain<C> {
      if wants(before, stack, a) and (identical(a, b) or before.rules().are_alike(a, b)) {
        wants(after, stack, b)
      }
    }
  }
}

// A step may pop a frame, so this covers the stack both with its top and without.
proof fn carries_stack<C: Primitive>(before: Heap<C>, after: Heap<C>, stack: [Frame]) {
  require after.extends(before)
  claim is_carried(before, after, stack)
  claim if stack.size > 0 { is_carried(before, after, stack[..stack.size - 1]) }

  carries(before, after, stack)
}

proof fn carries<C: Primitive>(before: Heap<C>, after: Heap<C>, stack: [Frame]) {
  require after.extends(before)
  claim is_carried(before, after, stack)

  prove every a: Plain<C> {
    every b: Plain<C> {
      if wants(before, stack, a) and (identical(a, b) or before.rules().are_alike(a, b)) {
        wants(after, stack, b)
      }
    }
  } by {
    still_wants(before, after, stack, a, b)
  }
}

proof fn is_kept<C: Primitive>(before: Heap<C>, after: Heap<C>, stack: [Frame], term: Plain<C>) {
  require after.keeps(before), wants(before, stack, term)
  require every frame in stack {
    if frame is :apply_to(cell) | :update(cell) | :call(cell, _) | :decide(cell, _) {
      after.has_cell(cell)
    }
  }

  claim wants(after, stack, term)
}

proof fn Machine.evaluates(self, code: CodeId, env: EnvId) {
  spec term = @heap.closure(code, env)

  require @can_do(:evaluate(code, env))

  claim if term is :constant(_) | :function(_) | :pair(_, _) { @heap.rules().is_value(term) }
  claim if @program.meaning(code) is :function(_) and @stack.last() is some(:apply_to(argument)) {
    @is_entered(code, env, argument)
  }

  if @program.meaning(code) is :function(_) and @stack.last() is some(:apply_to(argument)) {
    @applies(code, env, argument)
  }
}

spec fn Machine.is_entered(self, function: CodeId, env: EnvId, argument: CellId) -> Bool {
  :function(code) = @program.meaning(function) else return false
  :function(body) = @heap.closure(function, env) else return false
  entered = code.given([@heap.meaning(argument)] + @heap.values(env), 0)
  entered.fits_in(0)
    and identical(entered, body.given([@heap.meaning(argument)], 0))
    and @heap.rules().are_alike(:apply(:function(body), @heap.meaning(argument)), entered)
}

proof fn Machine.applies(self, function: CodeId, env: EnvId, argument: CellId) {
  require @heap.holds_function(function, env), @heap.holds(argument)
  claim @is_entered(function, env, argument)

  if @program.meaning(function) is :function(code) {
    @heap.enters(code, env, @heap.meaning(argument))
  }
}

proof fn Machine.projects(self, value: CellId) {
  spec (term, rules) = (@heap.meaning(value), @heap.rules())

  require @heap.is_sound(), @heap.holds_value(value)

  claim if @heap.at(value) is :pair(left, right) {
    @heap.holds(left)
      and rules.are_alike(:first(term), @heap.meaning(left))
      and @heap.holds(right)
      and rules.are_alike(:second(term), @heap.meaning(right))
  } else {
    rules.is_value(:first(term)) and rules.is_value(:second(term))
  }

  @heap.look_at(value)
  rules.reduces(:first(term))
  rules.reduces(:second(term))
  if term is not :pair(_, _) { rules.is_stuck(:first(term), term) }
}

proof fn Machine.has_callee(self, callee: CellId, argument: CellId) {
  spec (term, spine) =
    (Plain<C>.apply(@heap.meaning(callee), @heap.meaning(argument)), @heap.spine_of(callee))

  require @heap.is_sound(), @heap.holds_value(callee)

  claim @heap.at(spine.head) is not :free
  claim if @heap.at(callee) is :function(code, env) {
    @heap.holds_function(code, env) and identical(@heap.meaning(callee), @heap.closure(code, env))
  } else if @heap.at(spine.head) is :constant(operation) and operation.arity() == spine.size + 1 {
    term.operation() is not none
  } else if @heap.at(spine.head) is :waiting(_, code, _)
      and @program.awaited(code).last() is some(at)
      and at == spine.size {
    @heap.rules().has_passed(term, 0)
  } else {
    @heap.rules().is_value(term)
  }

  @heap.look_at(callee)
  @heap.has_true_spine(callee)
  @heap.has_true_positions(callee)
  @heap.rules().falls_due(@heap.meaning(callee), @heap.meaning(argument))
  if term.is_stuck_on(@heap.meaning(callee)) and not @heap.rules().is_due(term) {
    @heap.rules().is_stuck(term, @heap.meaning(callee))
  }
}

proof fn Machine.has_linked(self, name: Text, body: CodeId) {
  spec term = @program.meaning(body)

  require @program.rules().unfolded(name) is some(expected) and identical(term, expected)

  claim @heap.is_right(:suspended(body, empty_env), term)
    and (@program.library.waits_for(name).size > 0 or @heap.rules().are_alike(:global(name), term))

  @heap.needs_no_env(body)
  @heap.rules().reduces(:global(name))
}
