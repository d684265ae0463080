// What each cell stands for, and when a heap's cells are right about that.

part of heap

pub spec fn Heap.at(self, id: CellId) -> Cell<C> { @cells.get(u32(id)) else :free }

// The term that a cell stands for. It's fixed when the cell is added.
pub spec fn Heap.meaning(self, id: CellId) -> Plain<C> {
  @meanings.get(u32(id)) else Plain.no_term()
}

pub spec fn Heap.values(self, env: EnvId) -> [Plain<C>] {
  opaque

  @arguments(env).map(id => @meaning(id))
}

// Some code, with its environment substituted.
pub spec fn Heap.closure(self, code: CodeId, env: EnvId) -> Plain<C> {
  @program.meaning(code).given(@values(env), 0)
}

pub spec fn Heap.meaning_of(self, cell: Cell<C>) -> Plain<C> {
  match cell {
    :suspended(code, env) | :function(code, env) => @closure(code, env)
    :definition(code, _) | :unknown(code) | :waiting(code, _, _) => @program.meaning(code)
    :suspended_call(a, b) | :applied(a, b, _) => :apply(@meaning(a), @meaning(b))
    :pair(a, b) => :pair(@meaning(a), @meaning(b))
    :first_of(a) => :first(@meaning(a))
    :second_of(a) => :second(@meaning(a))
    :constant(constant) => :constant(constant)
    :parameter(_) => :parameter("")
    :free | :running | :same_as(_) => Plain.no_term()
  }
}

pub spec fn Heap.differs_only_at(self, earlier: Heap<C>, id: CellId) -> Bool {
  identical(@program, earlier.program) and @keeps_envs_of(earlier) and every other: CellId {
    other == id
      or (identical(@at(other), earlier.at(other))
        and identical(@meaning(other), earlier.meaning(other)))
  }
}

pub spec fn Heap.rules(self) -> Rules<C> { @program.rules() }

// Whether a cell may be linked to. A call of an operation may not be, unless it turns out stuck.
pub spec fn Heap.holds(self, id: CellId) -> Bool {
  @at(id) is not :free
    and @meaning(id).fits_in(0)
    and (@at(id) is not :applied(_, _, _) or @rules().is_value(@meaning(id)))
}

pub spec fn Heap.holds_value(self, id: CellId) -> Bool {
  @holds(id) and @rules().is_value(@meaning(id)) and @at(id).is_value()
}

pub spec fn Cell.is_value(self) -> Bool {
  self is not :free
    | :suspended(_, _)
    | :suspended_call(_, _)
    | :running
    | :same_as(_)
    | :definition(_, _)
}

pub spec fn Heap.holds_env(self, env: EnvId) -> Bool {
  opaque

  @has_env(env) and every id in @arguments(env) { @holds(id) }
}

pub spec fn Heap.spine_of(self, id: CellId) -> Spine {
  if @at(id) is :applied(_, _, spine) { spine } else { Spine { head: id, size: 0, jump: id } }
}

// Whether a cell is a value whose arguments are the first of another's, as with `f a` and `f a b`.
pub spec fn Heap.is_start_of(self, start: CellId, whole: CellId) -> Bool {
  @holds_value(start) and starts(@meaning(start), @meaning(whole))
}

spec fn starts<C: Owned>(start: Plain<C>, whole: Plain<C>) -> Bool {
  opaque

  start.arguments().size <= whole.arguments().size
    and every at, argument in start.arguments() { identical(argument, whole.arguments()[at]) }
}

// Whether a cell is right to stand for this term.
pub spec fn Heap.is_right(self, cell: Cell<C>, term: Plain<C>) -> Bool {
  is_as_added = identical(term, @meaning_of(cell))
  term.fits_in(0) and match cell {
    :free | :running => true
    :same_as(other) => @holds(other) and @rules().are_alike(term, @meaning(other))
    :definition(_, body) =>
      is_as_added and @holds(body) and @rules().are_alike(term, @meaning(body))
    :suspended(_, env) => is_as_added and @holds_env(env)
    :function(code, env) =>
      is_as_added and @holds_env(env) and @program.meaning(code) is :function(_)
    :suspended_call(a, b) | :pair(a, b) => is_as_added and @holds(a) and @holds(b)
    :constant(_) => is_as_added
    :unknown(_) => is_as_added
      and term is :global(_)
      and @rules().is_value(term)
      and @rules().waits_for(term).size == 0
    :waiting(_, code, body) => {
      is_as_added
        and term is :global(_)
        and @program.awaited(code).size > 0
        and @program.awaited(code) == @rules().waits_for(term)
        and @stands_for(body, @rules().with_body(term))
    }
    :parameter(_) => term is :parameter(_)
    :applied(callee, argument, spine) => {
      is_as_added
        and @holds_value(callee)
        and @holds(argument)
        and spine.head == @spine_of(callee).head
        and spine.size == @spine_of(callee).size + 1
        and @is_start_of(spine.jump, callee)
    }
    :first_of(whole) | :second_of(whole) =>
      is_as_added and @holds_value(whole) and @rules().is_value(term)
  }
}

pub spec fn Heap.is_sound(self) -> Bool {
  opaque

  every id: CellId { @at(id) is :free or @is_right(@at(id), @meaning(id)) }
}

// Whether all that could be relied on in `earlier` still can be.
pub spec fn Heap.extends(self, earlier: Heap<C>) -> Bool {
  @program.follows(earlier.program)
    and (every id: CellId {
      if earlier.at(id) is not :free {
        identical(@meaning(id), earlier.meaning(id)) and may_become(earlier.at(id), @at(id))
      }
    })
    and every env: EnvId {
      if earlier.holds_env(env) {
        @holds_env(env) and identical(@values(env), earlier.values(env))
      }
    }
}

// A heap stays sound if its one new or changed cell is right.
pub proof fn Heap.changed(self, earlier: Heap<C>, id: CellId) {
  require @differs_only_at(earlier, id)
  require earlier.at(id) is :free
    or (identical(@meaning(id), earlier.meaning(id)) and may_become(earlier.at(id), @at(id)))
  claim @extends(earlier)
  claim if earlier.is_sound() and (@at(id) is :free or earlier.is_right(@at(id), @meaning(id))) {
    @is_sound()
  }

  if earlier.is_sound() and (@at(id) is :free or earlier.is_right(@at(id), @meaning(id))) {
    prove every other: CellId {
      @at(other) is :free or @is_right(@at(other), @meaning(other))
    } by {
      @stays_right(earlier, @at(other), @meaning(other))
    }
  }
}

proof fn Heap.keeps_values(self, earlier: Heap<C>, env: EnvId) {
  require @has_env(env), @arguments(env) == earlier.arguments(env)
  require every id in @arguments(env) {
    @holds(id) and identical(@meaning(id), earlier.meaning(id))
  }

  claim @holds_env(env) and identical(@values(env), earlier.values(env))
}

proof fn Heap.stays_right(self, earlier: Heap<C>, cell: Cell<C>, term: Plain<C>) {
  require @extends(earlier)
  claim if earlier.is_right(cell, term) { @is_right(cell, term) }
}

// What's known of a cell that's in use.
pub proof fn Heap.look_at(self, id: CellId) {
  require @is_sound(), @at(id) is not :free
  claim @is_right(@at(id), @meaning(id))
  claim if @holds(id) and @at(id).is_value() { @holds_value(id) }

  @rules().reduces(@meaning(id))
}

// A value's spine has its head, and the number of its arguments.
pub proof fn Heap.has_true_spine(self, id: CellId) {
  spec spine = @spine_of(id)

  require @is_sound(), @at(id).is_value()
  decreases spine.size

  claim spine.size == @meaning(id).arguments().size and @at(spine.head).is_value()
  claim identical(@meaning(spine.head), @meaning(id).head())
  claim (@at(spine.head) is :constant(_)) == (@meaning(id).head() is :constant(_))
  claim if @at(spine.head) is :constant(constant) {
    identical(@meaning(id).head(), :constant(constant))
  }

  @look_at(id)
  if @at(id) is :applied(callee, _, _) { @has_true_spine(callee) }
}

// A value waits for something just if its head is a waiting definition's cell.
pub proof fn Heap.has_true_positions(self, id: CellId) {
  spec head = @spine_of(id).head
  spec positions = @rules().waits_for(@meaning(id))

  require @is_sound(), @at(id).is_value()

  claim if @at(head) is :waiting(_, code, _) {
    @program.awaited(code) == positions
  } else {
    positions.size == 0
  }

  @has_true_spine(id)
  @look_at(head)
}

proof fn Heap.jumps_to_start(self, id: CellId) {
  require @is_sound(), @holds_value(id)
  claim @is_start_of(@spine_of(id).jump, id)
}

proof fn Heap.bound(self, earlier: Heap<C>, env: EnvId, parent: EnvId, argument: CellId) {
  require identical(@cells, earlier.cells), identical(@meanings, earlier.meanings)
  require identical(@program, earlier.program), @keeps_envs_of(earlier)
  require @has_env(env), @arguments(env) == [argument] + earlier.arguments(parent)
  claim @extends(earlier) and if earlier.is_sound() { @is_sound() }
  claim if earlier.holds_env(parent) and earlier.holds(argument) {
    @holds_env(env)
      and identical(@values(env), [earlier.meaning(argument)] + earlier.values(parent))
  }

  @changed(earlier, argument)
}

// Whether all that could be relied on in `earlier` still can be, unless it has been freed.
pub spec fn Heap.keeps(self, earlier: Heap<C>) -> Bool {
  identical(@rules(), earlier.rules())
    and (every id: CellId {
      identical(@meaning(id), earlier.meaning(id))
        and (@at(id) is :free or identical(@at(id), earlier.at(id)))
    })
    and every env: EnvId {
      if earlier.holds_env(env) and @has_env(env) {
        @holds_env(env) and identical(@values(env), earlier.values(env))
      }
    }
}

proof fn Heap.has_its_arguments(self, env: EnvId) {
  require @has_no_loose_ends()
  decreases @arguments(env).size
  claim every id in @arguments(env) { @has_cell(id) }

  if @has_env(env) and env != empty_env { @has_its_arguments(@bindings[u32(env)].parent) }
}

// A heap stays sound if it gets more code, or if what's freed leaves no loose ends.
proof fn Heap.kept(self, earlier: Heap<C>) {
  require earlier.is_sound(), @is_left_of(earlier), identical(@meanings, earlier.meanings)
  require @program.extends(earlier.program)
  require @has_no_loose_ends()
    or (identical(@cells, earlier.cells) and @bindings == earlier.bindings)
  claim @is_sound() and @keeps(earlier)

  prove every id: CellId {
    if earlier.holds(id) and @has_cell(id) { @holds(id) }
  }

  prove every env: EnvId {
    if earlier.holds_env(env) and @has_env(env) {
      @holds_env(env) and identical(@values(env), earlier.values(env))
    }
  } by {
    if @has_no_loose_ends() { @has_its_arguments(env) }
    @keeps_values(earlier, env)
  }

  prove @keeps(earlier)
  prove every id: CellId { @at(id) is :free or @is_right(@at(id), @meaning(id)) } by {
    earlier.look_at(id)
    cases @at(id)
  }
}

// Whether a cell applies an operation to just the arguments that it takes.
pub spec fn Heap.has_call(self, id: CellId) -> Bool {
  @at(id) is :applied(_, _, _) and @meaning(id).operation() is not none
}

// Evaluating a function's body with one more argument in its environment is like applying it.
pub proof fn Heap.enters(self, body: Plain<C>, env: EnvId, argument: Plain<C>) {
  spec inside = body.given(@values(env), 1)
  spec entered = body.given([argument] + @values(env), 0)

  require @holds_env(env), argument.fits_in(0), inside.fits_in(1)

  claim entered.fits_in(0) and identical(entered, inside.given([argument], 0))
  claim @rules().are_alike(:apply(:function(inside), argument), entered)

  body.takes_one_more(argument, @values(env), 0)

  // Applying a function is substituting its argument.
  @rules().reduces(:apply(:function(inside), argument))
}

pub proof fn Heap.needs_no_env(self, code: CodeId) {
  claim @holds_env(empty_env)
  claim if @program.meaning(code).fits_in(0) {
    identical(@closure(code, empty_env), @program.meaning(code))
  }

  if @program.meaning(code).fits_in(0) {
    @program.meaning(code).is_left_alone(@values(empty_env), 0, 0)
  }
}

// Whether each cell that could be linked to in `earlier` still can be, and stands for the same
// term.
pub spec fn Heap.preserves(self, earlier: Heap<C>) -> Bool {
  identical(@rules(), earlier.rules()) and every id: CellId {
    if earlier.holds(id) { @holds(id) and identical(@meaning(id), earlier.meaning(id)) }
  }
}

pub spec fn Heap.stands_for(self, id: CellId, term: Plain<C>) -> Bool {
  @holds(id) and identical(@meaning(id), term)
}

pub spec fn Heap.holds_code(self, code: CodeId, env: EnvId) -> Bool {
  @holds_env(env) and @closure(code, env).fits_in(0)
}

pub spec fn Heap.holds_function(self, code: CodeId, env: EnvId) -> Bool {
  @holds_code(code, env) and @program.meaning(code) is :function(_)
}
