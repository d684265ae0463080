// Why a normal form is the one that substituting by hand would give, with nothing captured.

part of normalizer

spec fn Normalizer.track<C: Primitive>(self, heap: Heap<C>) -> Track<C> {
  Track { heap, subject: @subject }
}

// What holds of each task and each remembered term.
spec fn Normalizer.is_tidy<C: Primitive>(self, heap: Heap<C>) -> Bool {
  opaque

  tasks = @tasks
  are_held(heap, tasks)
    and are_in_scope(heap, tasks, @builder.scope.names)
    and every cell, term in @builder.terms {
      heap.holds(cell) and is_normal(heap, heap.meaning(cell), term.value)
    }
}

spec fn is_normal<C: Primitive>(heap: Heap<C>, term: Plain<C>, answer: Term<C>) -> Bool {
  heap.rules().has_normal_form(term, answer, heap.program.globals())
}

spec fn are_held<C: Primitive>(heap: Heap<C>, tasks: [Task]) -> Bool {
  every task in tasks {
    if task is :normalize(cell) | :remember(cell) { heap.holds(cell) }
  }
}

// Whether each parameter that a cell mentions is in scope now, and will be when its turn comes.
spec fn are_in_scope<C: Primitive>(heap: Heap<C>, tasks: [Task], names: Set<Text>) -> Bool {
  every at, task in tasks {
    if task is :normalize(cell) {
      every name: Text {
        if heap.meaning(cell).has_parameter(name) {
          names.has(name) and every later in at..tasks.size { not tasks[later].ends(name) }
        }
      }
    }
  }
}

spec fn Task.ends(self, name: Text) -> Bool { self is :build(:function(ended)) and ended == name }

spec data Track<C: Primitive> { heap: Heap<C>, subject: Plain<C> }

// The term whose normal form the tasks need as their next result. It's none if they've gone wrong.
spec fn Track.wanted(self, tasks: [Task], results: [Frozen<Term<C>>]) -> Plain<C>? {
  decreases tasks.size

  top = tasks.last() else return if results.size == 0 { @subject } else { none }
  below = tasks[..tasks.size - 1]
  match top {
    :remember(cell) => {
      value = @heap.meaning(cell)
      rules = @heap.rules()
      if rules.has_value(try @wanted(below, results), value) and rules.is_value(value) {
        value
      } else {
        none
      }
    }
    :build(:apply) | :build(:pair) => {
      done = try results.last()
      (left, right) = try @halves(top, try @wanted(below, results[..results.size - 1]))
      if is_normal(@heap, left, done.value) { right } else { none }
    }
    :build(shape) => @inside(shape, try @wanted(below, results))
    :normalize(cell) => {
      build = try below.last()
      (left, right) = try @halves(build, try @wanted(below[..below.size - 1], results))
      if identical(right, @heap.meaning(cell)) { left } else { none }
    }
  }
}

spec fn Track.halves(self, build: Task, value: Plain<C>) -> (Plain<C>, Plain<C>)? {
  if not @heap.rules().is_value(value) { return none }
  if (build, value) is (:build(:apply), :apply(a, b)) | (:build(:pair), :pair(a, b)) {
    (a, b)
  } else {
    none
  }
}

spec fn Track.inside(self, shape: Shape, value: Plain<C>) -> Plain<C>? {
  if not @heap.rules().is_value(value) { return none }
  match (shape, value) {
    (:first, :first(a)) | (:second, :second(a)) => a
    (:function(name), :function(body))
        if not @heap.program.globals().has(name) and not body.has_parameter(name) => {
      body.given([:parameter(name)], 0)
    }
    else => none
  }
}

// Whether the top task normalizes the term that's wanted, or else the last result is its normal
// form.
spec fn Track.leads_on(self, tasks: [Task], results: [Frozen<Term<C>>]) -> Bool {
  opaque

  if tasks.last() is some(:normalize(cell)) {
    identical(@wanted(tasks[..tasks.size - 1], results), some(@heap.meaning(cell)))
  } else {
    results.size > 0
      and @accepts(tasks, results[..results.size - 1], results[results.size - 1].value)
  }
}

spec fn Track.accepts(self, tasks: [Task], results: [Frozen<Term<C>>], answer: Term<C>) -> Bool {
  @wanted(tasks, results) is some(term) and is_normal(@heap, term, answer)
}

proof fn Track.takes(self, tasks: [Task], results: [Frozen<Term<C>>]) {
  require results.size > 0,
    @accepts(tasks, results[..results.size - 1], results[results.size - 1].value)
  claim @leads_on(tasks, results)
}

spec fn Track.is_like(self, earlier: Track<C>, tasks: [Task]) -> Bool {
  identical(@subject, earlier.subject)
    and @heap.program.follows(earlier.heap.program)
    and every task in tasks {
      if task is :normalize(cell) | :remember(cell) {
        identical(@heap.meaning(cell), earlier.heap.meaning(cell))
      }
    }
}

proof fn Track.wants_the_same(self, earlier: Track<C>, tasks: [Task], results: [Frozen<Term<C>>]) {
  require @is_like(earlier, tasks)
  decreases tasks.size
  claim identical(@wanted(tasks, results), earlier.wanted(tasks, results))

  if tasks.size > 0 {
    @wants_the_same(earlier, tasks[..tasks.size - 1], results)
    if results.size > 0 {
      @wants_the_same(earlier, tasks[..tasks.size - 1], results[..results.size - 1])
    }

    if tasks.size > 1 { @wants_the_same(earlier, tasks[..tasks.size - 2], results) }
  }
}

proof fn Track.still_leads_on(self, earlier: Track<C>, tasks: [Task], results: [Frozen<Term<C>>]) {
  require @is_like(earlier, tasks), earlier.leads_on(tasks, results)
  claim @leads_on(tasks, results)

  if tasks.size > 0 { @wants_the_same(earlier, tasks[..tasks.size - 1], results) }
}

spec fn Normalizer.can_write<C: Primitive>(self, machine: Machine<C>, cell: CellId) -> Bool {
  machine.is_sound() and machine.is_idle() and @is_at(machine.heap, cell)
}

// Whether the next thing to do is to write this value.
spec fn Normalizer.is_at<C: Primitive>(self, heap: Heap<C>, cell: CellId) -> Bool {
  @is_tidy(heap)
    and heap.holds_value(cell)
    and heap.is_sound()
    and (every name: Text {
      if heap.meaning(cell).has_parameter(name) { @builder.scope.names.has(name) }
    })
    and @track(heap).wanted(@tasks, @builder.results) is some(term)
    and heap.rules().has_value(term, heap.meaning(cell))
}

// A value's normal form is what's wanted, whether or not it's to be remembered first.
proof fn Track.is_written(
  self,
  tasks: [Task],
  results: [Frozen<Term<C>>],
  cell: CellId,
  answer: Term<C>,
) {
  require @wanted(tasks, results) is some(term)
    and @heap.rules().has_value(term, @heap.meaning(cell))
  require @heap.rules().is_value(@heap.meaning(cell)), is_normal(@heap, @heap.meaning(cell), answer)
  claim @accepts(tasks, results, answer)

  if @wanted(tasks, results) is some(term) {
    @heap.rules().stands_in(term, @heap.meaning(cell), answer, @heap.program.globals())
  }
}

// The machine's own steps don't put a normalizer off its track, but more code could use more names.
// That can't matter to a new one, which has written nothing yet.
pub proof fn Normalizer.follows_heap<C: Primitive>(self, before: Heap<C>, after: Heap<C>) {
  require @is_on_track(before), after.preserves(before)
  claim if @is_new() or after.program.follows(before.program) { @is_on_track(after) }

  if after.program.follows(before.program) {
    @track(after).still_leads_on(@track(before), @tasks, @builder.results)
  }
}

// Whether it's `earlier` with its top task popped.
spec fn Normalizer.has_popped(self, earlier: Normalizer<C>) -> Bool {
  earlier.tasks.size > 0
    and @tasks == earlier.tasks[..earlier.tasks.size - 1]
    and identical(@subject, earlier.subject)
}

proof fn Normalizer.has_evaluated<C: Primitive>(
  self,
  earlier: Normalizer<C>,
  machine: Machine<C>,
  cell: CellId,
  value: CellId,
) {
  spec heap = machine.heap

  require machine.is_sound(), machine.is_idle(), earlier.is_on_track(heap), @has_popped(earlier)
  require earlier.tasks.last() == :normalize(cell),
    identical(self, Normalizer { ..earlier, tasks: @tasks })
  require heap.holds_value(value), heap.rules().has_value(heap.meaning(cell), heap.meaning(value))

  claim @can_write(machine, value)

  heap.rules().adds_no_parameter(heap.meaning(cell), heap.meaning(value))
}

proof fn Normalizer.has_remembered<C: Primitive>(
  self,
  earlier: Normalizer<C>,
  heap: Heap<C>,
  cell: CellId,
) {
  require earlier.is_on_track(heap), @has_popped(earlier), earlier.tasks.last() == :remember(cell)
  require identical(@builder.results, earlier.builder.results),
    identical(@builder.scope, earlier.builder.scope),
    @builder.results.size > 0
  require every other, term in @builder.terms {
    identical(
      some(term),
      if other == cell { @builder.results.last() } else { earlier.builder.terms.get(other) },
    )
  }

  claim @is_on_track(heap)

  @track(heap).is_written(
    @tasks,
    @builder.results[..@builder.results.size - 1],
    cell,
    @builder.results[@builder.results.size - 1].value,
  )
}

proof fn Normalizer.has_built<C: Primitive>(self, earlier: Normalizer<C>, heap: Heap<C>) {
  require earlier.is_on_track(heap),
    @has_popped(earlier),
    identical(@builder.terms, earlier.builder.terms)
  require earlier.tasks.last() is some(:build(shape))
    and shape.builds(earlier.builder.results, @builder.results)
  require every name in earlier.builder.scope.names {
    @builder.scope.names.has(name) or earlier.tasks[@tasks.size].ends(name)
  }

  claim @is_on_track(heap)

  unfold earlier.is_tidy(heap)
  unfold @is_tidy(heap)
  unfold earlier.track(heap).leads_on(earlier.tasks, earlier.builder.results)
  at = @builder.results.size - 1
  prove @track(heap).wanted(@tasks, @builder.results[..at]) is some(value)
    and heap.rules().is_value(value)
    and heap.rules().has_normal_parts(value, @builder.results[at].value, heap.program.globals())
  if @track(heap).wanted(@tasks, @builder.results[..at]) is some(value) {
    heap.rules().puts_together(value, @builder.results[at].value, heap.program.globals())
  }

  @track(heap).takes(@tasks, @builder.results)
}

// Whether it's `earlier` with one more result, for a value that has no parts or was met before.
spec fn Normalizer.has_result<C: Primitive>(
  self,
  earlier: Normalizer<C>,
  heap: Heap<C>,
  cell: CellId,
) -> Bool {
  answer = @builder.results.last() else return false
  identical(@builder.results[..@builder.results.size - 1], earlier.builder.results)
    and if earlier.builder.terms.get(cell) is some(term) {
      identical(answer, term) and @tasks == earlier.tasks
    } else {
      @tasks == earlier.tasks + [:remember(cell)]
        and heap.rules().has_normal_parts(heap.meaning(cell), answer.value, heap.program.globals())
    }
}

// Whether it's `earlier` with the tasks for a value's parts.
spec fn Normalizer.has_plan<C: Primitive>(
  self,
  earlier: Normalizer<C>,
  heap: Heap<C>,
  cell: CellId,
) -> Bool {
  started = earlier.tasks + [:remember(cell)]
  identical(@builder.results, earlier.builder.results) and match heap.at(cell) {
    :pair(a, b) => @tasks == started + [:build(:pair), :normalize(b), :normalize(a)]
    :applied(a, b, _) => @tasks == started + [:build(:apply), :normalize(b), :normalize(a)]
    :first_of(a) => @tasks == started + [:build(:first), :normalize(a)]
    :second_of(a) => @tasks == started + [:build(:second), :normalize(a)]
    else => false
  }
}

// Whether it's `earlier` with the tasks for a function's body, and a new name for its parameter.
spec fn Normalizer.has_entered<C: Primitive>(
  self,
  earlier: Normalizer<C>,
  heap: Heap<C>,
  cell: CellId,
) -> Bool {
  :function(inside) = heap.meaning(cell) else return false
  [:remember(again), :build(:function(name)), :normalize(body)] =
    @tasks[min(earlier.tasks.size, @tasks.size)..] else return false
  again == cell
    and @tasks[..earlier.tasks.size] == earlier.tasks
    and identical(@builder.results, earlier.builder.results)
    and not earlier.builder.scope.names.has(name)
    and not heap.program.globals().has(name)
    and @builder.scope.names.has(name)
    and (every other in earlier.builder.scope.names { @builder.scope.names.has(other) })
    and heap.stands_for(body, inside.given([:parameter(name)], 0))
    and every other, term in @builder.terms {
      identical(some(term), earlier.builder.terms.get(other))
        or (heap.stands_for(other, :parameter(name))
          and term.value is :name(written)
          and written == name)
    }
}

proof fn Normalizer.has_written<C: Primitive>(
  self,
  earlier: Normalizer<C>,
  before: Heap<C>,
  heap: Heap<C>,
  cell: CellId,
) {
  require earlier.is_at(before, cell), heap.extends(before), heap.is_sound()
  require identical(@subject, earlier.subject)
  require @has_entered(earlier, heap, cell)
    or (identical(heap, before)
      and identical(@builder.terms, earlier.builder.terms)
      and identical(@builder.scope, earlier.builder.scope)
      and (@has_result(earlier, heap, cell) or @has_plan(earlier, heap, cell)))
  claim @is_on_track(heap)

  unfold earlier.is_tidy(before)
  if @has_entered(earlier, heap, cell) {
    @track(heap).wants_the_same(@track(before), earlier.tasks, earlier.builder.results)
    @goes_inside(earlier, heap, cell)
  } else if @has_plan(earlier, heap, cell) {
    @goes_to_parts(earlier, heap, cell)
  } else {
    @goes_on(earlier, heap, cell)
  }
}

proof fn Normalizer.goes_on<C: Primitive>(
  self,
  earlier: Normalizer<C>,
  heap: Heap<C>,
  cell: CellId,
) {
  require earlier.is_at(heap, cell), @has_result(earlier, heap, cell)
  require identical(@subject, earlier.subject),
    identical(@builder.terms, earlier.builder.terms),
    identical(@builder.scope, earlier.builder.scope)
  claim @is_on_track(heap)

  answer = @builder.results[@builder.results.size - 1].value
  if earlier.builder.terms.has(cell) {
    @track(heap).is_written(@tasks, earlier.builder.results, cell, answer)
  } else {
    heap.rules().puts_together(heap.meaning(cell), answer, heap.program.globals())
  }
}

proof fn Normalizer.goes_to_parts<C: Primitive>(
  self,
  earlier: Normalizer<C>,
  heap: Heap<C>,
  cell: CellId,
) {
  require earlier.is_at(heap, cell), @has_plan(earlier, heap, cell)
  require identical(@subject, earlier.subject),
    identical(@builder.terms, earlier.builder.terms),
    identical(@builder.scope, earlier.builder.scope)
  claim @is_on_track(heap)

  heap.look_at(cell)
  size = earlier.tasks.size
  prove @tasks[..size] == earlier.tasks
  prove identical(
    @track(heap).wanted(@tasks[..size + 1], @builder.results),
    some(heap.meaning(cell)),
  )
  prove @is_tidy(heap)
}

proof fn Normalizer.goes_inside<C: Primitive>(
  self,
  earlier: Normalizer<C>,
  heap: Heap<C>,
  cell: CellId,
) {
  require earlier.is_at(heap, cell), @has_entered(earlier, heap, cell)
  require identical(@subject, earlier.subject)
  claim @is_on_track(heap)

  size = earlier.tasks.size
  if heap.meaning(cell) is :function(inside) and @tasks[size + 1] is :build(:function(name)) {
    prove every other: Text {
      if inside.given([:parameter(name)], 0).has_parameter(other) {
        other == name or inside.has_parameter(other)
      }
    } by {
      inside.adds_no_parameter(:parameter(name), 0, other)
    }

    heap.rules().reduces(:parameter(name))
    prove every _, term in @builder.terms {
      if term.value is :name(written) and written == name {
        is_normal(heap, :parameter(name), term.value)
      }
    }
  }

  prove @is_tidy(heap)
}
