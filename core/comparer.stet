// Compares two cells piece by piece, from the outside in and from left to right. It evaluates a
// piece only when it gets there, and stops at the first difference.

part proofs/comparer

import ./heap { CellId, Heap, Roots }
import ./job { Goal }
import ./machine { Machine }
import ./meaning { Limit, Plain, unused_name }
import ./primitive { Primitive }
import ./program { CodeId }

pub type Verdict = same | different

// Two pieces to compare, which are inside `depth` functions.
type Task {
  left: CellId,
  right: CellId,
  depth: u32,
  // The whole applications, if these pieces are being applied to arguments.
  applications: (CellId, CellId)? = none,
}

pub type Comparer<C: Owned> {
  pending: List<Task>,
  // Values whose parts have been compared or are pending. Skipping those keeps shared parts from
  // costing exponential time.
  seen: Set<(CellId, CellId)> = Set(),
  // The left term's functions around the values that were compared last, with the outermost first.
  pub readonly functions: List<CodeId> = [],
  // The two values at which it stopped, with any arguments that they're applied to.
  pub readonly difference: (CellId, CellId)? = none,
  // The terms that it's comparing.
  pub readonly terms: ProofOnly<(Plain<C>, Plain<C>)>,
}

pub fn Comparer.new<C: Primitive>(machine: Machine<C>, left: CellId, right: CellId) -> Comparer<C> {
  spec heap = machine.heap

  claim identical(result.terms, (heap.meaning(left), heap.meaning(right)))
  claim if heap.holds(left) and heap.holds(right) { result.is_on_track(heap) }
  claim result.has_only_one_cell() == (left == right) and result.found() is none

  Comparer {
    pending: [Task { left, right, depth: 0 }],
    terms: proof_only((heap.meaning(left), heap.meaning(right))),
  }
}

pub Comparer<C: Primitive> is Goal<C, Verdict> {
  fn answer(self) -> Verdict? {
    claim result == @found()

    if @difference is not none { :different } else if @pending.is_empty() { :same } else { none }
  }

  fn step(edit self, edit machine: Machine<C>) {
    // Two pieces that have one cell, as a definition's name does, are passed with no work.
    claim if (old @pending).last() is some(last) and last.left == last.right {
      identical(machine, old machine)
        and @difference == old @difference
        and @pending == (old @pending)[..old @pending.size - 1]
    }

    claim identical(@terms, old @terms) and machine.program.follows(old machine.program)
    claim if (old machine).is_idle()
        and (old machine).is_sound()
        and (old self).is_on_track(old machine.heap) {
      machine.is_sound() and not machine.is_loading() and @is_on_track(machine.heap)
    }

    spec is_ready = machine.is_idle()
      and machine.is_sound()
      and @is_on_track(machine.heap)
      and @difference is none
    task = @pending.pop() else panic("only a comparer that has work is stepped")
    Task { left, right, .. } = task
    proof if is_ready and left == right { @passes_one_cell(old self, machine.heap, task) }
    if left == right { return }

    left_value = machine.demand(left) else return @pending.push(task)
    right_value = machine.demand(right) else return @pending.push(task)
    if left_value != right_value and @seen.add((left_value, right_value)) {
      @compare(edit machine, task, left_value, right_value)
    }

    proof if is_ready and @difference is none {
      @passes(old self, old machine.heap, machine.heap, left_value, right_value)
    }
  }

  fn roots(self) -> Roots {
    claim every task in @pending { result.cells.has(task.left) and result.cells.has(task.right) }
    claim every task in @pending { are_among(task.applications, result) }
    claim are_among(@difference, result)

    var roots = Roots {}
    for task in @pending {
      roots.cells.extend([task.left, task.right])
      if task.applications is some((left, right)) { roots.cells.extend([left, right]) }
    }

    if @difference is some((left, right)) { roots.cells.extend([left, right]) }
    roots
  }

  fn forget_freed(edit self, heap: Heap<C>) {
    claim if heap.has_all((old self).roots()) { @is_within(heap) }
    claim identical(@terms, old @terms) and @found() == (old self).found()
    claim every before: Heap<C> {
      if (old self).is_on_track(before)
          and heap.keeps(before)
          and identical(heap.program, before.program)
          and heap.has_all((old self).roots()) {
        @is_on_track(heap)
      }
    } by {
      if @difference is none { @stays_so(old self, before, heap) }
    }

    @seen.retain(((left, right)) => not heap.is_free(left) and not heap.is_free(right))
  }

  fn collection_work(self) -> Int { @pending.size + @seen.size }
}

// Compares the outermost forms of a task's values, which are in different cells, and plans to
// compare their parts.
fn Comparer.compare<C: Primitive>(
  edit self,
  edit machine: Machine<C>,
  task: Task,
  left: CellId,
  right: CellId,
) {
  spec is_ready = (old machine).is_idle()
    and (old machine).is_sound()
    and (old machine).heap.holds_value(left)
    and (old machine).heap.holds_value(right)

  claim machine.heap.extends(old machine.heap) and machine.program.follows(old machine.program)
  claim (old @pending).is_prefix_of(@pending)
    and (@difference is not none or (old @difference) is none)
  claim if is_ready and (old self).is_held(old machine.heap) {
    machine.is_idle()
      and machine.is_sound()
      and @is_held(machine.heap)
      and (@difference is not none or @covers(machine.heap, left, right))
  }

  proof if is_ready {
    machine.heap.look_at(left)
    machine.heap.look_at(right)
  }

  depth = task.depth
  pieces = task.applications else (left, right)
  @functions.truncate(depth)
  match (machine.heap.cell(left), machine.heap.cell(right)) {
    (:constant(a), :constant(b)) => if a != b { @difference = pieces }
    (:function(a, a_env), :function(b, b_env)) => {
      parameter =
        machine.add_parameter(depth, proof_only(parameter_name(machine.heap, left, right)))
      @functions.push(a)
      @pending.push(Task {
        left: machine.open(a, a_env, parameter),
        right: machine.open(b, b_env, parameter),
        depth: depth + 1,
      })
    }
    (:pair(a1, a2), :pair(b1, b2)) => {
      @pending.append([Task { left: a2, right: b2, depth }, Task { left: a1, right: b1, depth }])
    }
    (:applied(f, a, _), :applied(g, b, _)) => {
      @pending.push(Task { left: a, right: b, depth })
      @pending.push(Task { left: f, right: g, depth, applications: pieces })
    }
    (:first_of(a), :first_of(b)) | (:second_of(a), :second_of(b)) =>
      @pending.push(Task { left: a, right: b, depth })
    // Each unknown and each parameter has just one cell, so those differ too.
    else => @difference = pieces
  }
}

// The rest is only for proofs.

// Whether every cell that it will look at, or remembers, is in use.
pub spec fn Comparer.is_within<C: Primitive>(self, heap: Heap<C>) -> Bool {
  (every task in @pending { heap.has_cell(task.left) and heap.has_cell(task.right) })
    and (every task in @pending { are_in_use(task.applications, heap) })
    and are_in_use(@difference, heap)
    and every (left, right) in @seen { heap.has_cell(left) and heap.has_cell(right) }
}

spec fn are_among(pieces: (CellId, CellId)?, roots: Roots) -> Bool {
  if pieces is some((left, right)) { roots.cells.has(left) and roots.cells.has(right) }
}

spec fn are_in_use<C: Primitive>(pieces: (CellId, CellId)?, heap: Heap<C>) -> Bool {
  if pieces is some((left, right)) { heap.has_cell(left) and heap.has_cell(right) }
}

pub spec fn Comparer.is_on_track<C: Primitive>(self, heap: Heap<C>) -> Bool {
  @is_held(heap) and (@difference is not none or @misses_nothing(heap))
}

pub spec fn Comparer.found(self) -> Verdict? {
  if @difference is not none { :different } else if @pending.size == 0 { :same } else { none }
}

pub spec fn Comparer.has_only_one_cell(self) -> Bool {
  @pending.size == 1 and @pending[0].left == @pending[0].right and @difference is none
}

pub proof fn Comparer.is_right<C: Primitive>(self, heap: Heap<C>) {
  claim if @is_on_track(heap) and @found() is some(:same) {
    not heap.rules().differ(@terms.0, @terms.1)
  }
}
