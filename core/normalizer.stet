// Finds a cell's normal form. It has the machine evaluate the cell, and then each of its parts.

part proofs/normalizer

import ./builder { Builder, Shape }
import ./heap { CellId, Heap, Roots }
import ./job { Goal }
import ./machine { Machine }
import ./meaning { Plain }
import ./primitive { Primitive }
import ./term { Term }

type Task = normalize(CellId) | build(Shape) | remember(CellId)

pub type Normalizer<C: Owned> {
  tasks: List<Task>,
  builder: Builder<C> = Builder {},
  // The term that it's normalizing.
  pub readonly subject: ProofOnly<Plain<C>>,
}

pub fn Normalizer.new<C: Primitive>(machine: Machine<C>, root: CellId) -> Normalizer<C> {
  spec heap = machine.heap

  claim result.is_new() and identical(result.subject, heap.meaning(root))
  claim if heap.holds(root) and heap.meaning(root).has_no_parameters() { result.is_on_track(heap) }

  Normalizer { tasks: [:normalize(root)], subject: proof_only(heap.meaning(root)) }
}

pub Normalizer<C: Primitive> is Goal<C, Term<C>> {
  fn answer(self) -> Term<C>? {
    claim identical(result, @found())

    if @tasks.is_empty() { @builder.results[0].value } else { none }
  }

  fn step(edit self, edit machine: Machine<C>) {
    // Only a `:normalize` task sets the machine to work.
    claim machine.is_idle() == (old machine).is_idle() or (old @tasks).last() is some(:normalize(_))
    claim identical(@subject, old @subject) and machine.program.follows(old machine.program)
    claim if (old machine).is_idle()
        and (old machine).is_sound()
        and (old self).is_on_track(old machine.heap) {
      machine.is_sound() and not machine.is_loading() and @is_on_track(machine.heap)
    }

    spec is_ready = machine.is_idle() and machine.is_sound() and @is_on_track(machine.heap)
    match @tasks.pop() else panic("only a normalizer that has work is stepped") {
      :normalize(cell) => {
        value = machine.demand(cell) else return @tasks.push(:normalize(cell))
        proof if is_ready { @has_evaluated(old self, machine, cell, value) }
        @normalize_value(edit machine, value)
      }
      :build(shape) => {
        @builder.build(shape)
        proof if is_ready { @has_built(old self, machine.heap) }
      }
      :remember(cell) => {
        @builder.remember(cell)
        proof if is_ready { @has_remembered(old self, machine.heap, cell) }
      }
    }
  }

  fn roots(self) -> Roots {
    claim every task in @tasks {
      if task is :normalize(cell) | :remember(cell) { result.cells.has(cell) }
    }

    var roots = Roots {}
    for task in @tasks {
      match task {
        :normalize(cell) | :remember(cell) => roots.cells.push(cell)
        :build(_) => {}
      }
    }

    roots
  }

  fn forget_freed(edit self, heap: Heap<C>) {
    claim if heap.has_all((old self).roots()) { @is_within(heap) }
    claim identical(@subject, old @subject)
      and @tasks == old @tasks
      and identical(@builder.results, old @builder.results)
      and (@is_new() or not (old self).is_new())
    claim every before: Heap<C> {
      if (old self).is_on_track(before)
          and heap.keeps(before)
          and identical(heap.program, before.program)
          and heap.has_all((old self).roots()) {
        @is_on_track(heap)
      }
    } by {
      @track(heap).still_leads_on(@track(before), @tasks, @builder.results)
    }

    @builder.forget_freed(heap)
  }

  fn collection_work(self) -> Int { @tasks.size + @builder.terms.size }
}

// Writes a value's normal form if that's known or has no parts, and otherwise plans its parts.
fn Normalizer.normalize_value<C: Primitive>(edit self, edit machine: Machine<C>, cell: CellId) {
  claim identical(@subject, old @subject) and machine.program.follows(old machine.program)
  claim machine.is_idle() == (old machine).is_idle()
  claim if (old self).can_write(old machine, cell) {
    machine.is_sound() and @is_on_track(machine.heap)
  } by {
    @has_written(old self, old machine.heap, machine.heap, cell)
  }

  proof if @can_write(machine, cell) { machine.heap.look_at(cell) }
  if @builder.terms.get(cell) is some(term) { return @builder.results.push(term) }

  @tasks.push(:remember(cell))
  match machine.heap.cell(cell) {
    :constant(constant) => @builder.add(:constant(constant))
    :unknown(code) | :waiting(code, _, _) => @builder.add(:name(machine.program.global(code)))
    :function(function, env) => {
      (name, parameter) = @builder.enter(edit machine, function)
      @tasks.push(:build(:function(name)))
      @tasks.push(:normalize(machine.open(function, env, parameter)))
    }
    :pair(left, right) => @plan(:pair, [:normalize(left), :normalize(right)])
    :applied(callee, argument, _) => @plan(:apply, [:normalize(callee), :normalize(argument)])
    :first_of(whole) => @plan(:first, [:normalize(whole)])
    :second_of(whole) => @plan(:second, [:normalize(whole)])
    :parameter(_) => panic("a parameter gets its term when it's made")
    :free | :suspended(_, _) | :suspended_call(_, _) | :running | :same_as(_) | :definition(_, _) =>
      panic("a cell is evaluated before it's normalized")
  }
}

// Has the parts normalized from left to right, and then put together.
fn Normalizer.plan(edit self, take shape: Shape, parts: [Task]) {
  claim @tasks == old @tasks + [:build(shape)] + parts.reversed()

  @tasks.push(:build(shape))
  for part in reverse parts { @tasks.push(part) }
}

// The rest is only for proofs.

// Whether every cell that it will look at, or remembers, is in use.
pub spec fn Normalizer.is_within<C: Primitive>(self, heap: Heap<C>) -> Bool {
  @builder.is_within(heap) and every task in @tasks {
    if task is :normalize(cell) | :remember(cell) { heap.has_cell(cell) }
  }
}

// Whether it's on its way to its subject's normal form.
pub spec fn Normalizer.is_on_track<C: Primitive>(self, heap: Heap<C>) -> Bool {
  @is_tidy(heap) and @track(heap).leads_on(@tasks, @builder.results)
}

pub spec fn Normalizer.is_new(self) -> Bool {
  @tasks.size == 1
    and @tasks[0] is :normalize(_)
    and @builder.results.size == 0
    and @builder.terms.size == 0
}

pub spec fn Normalizer.found(self) -> Term<C>? {
  if @tasks.size == 0 { (try @builder.results.first()).value } else { none }
}

pub proof fn Normalizer.is_right<C: Primitive>(self, heap: Heap<C>) {
  claim if @is_on_track(heap) and @found() is some(answer) {
    heap.rules().has_normal_form(@subject, answer, heap.program.globals())
  }
}
