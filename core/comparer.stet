// Compares two cells piece by piece, from the outside in and from left to right. It evaluates a
// piece only when it gets there, and stops at the first difference.

part proofs/comparer

import ./heap { CellId, Heap, Roots }
import ./job { Goal }
import ./machine { Machine }
import ./meaning { Limit, Plain, unused_name }
import ./primitive { Primitive }

pub type Verdict = same | different

pub type Comparer<C: Owned> {
  pending: List<(CellId, CellId)>,
  // Values whose parts have been compared or are pending. Skipping those keeps shared parts from
  // costing exponential time.
  seen: Set<(CellId, CellId)> = Set(),
  has_difference: Bool = false,
  // The terms that it's comparing.
  pub readonly terms: ProofOnly<(Plain<C>, Plain<C>)>,
}

pub fn Comparer.new<C: Primitive>(machine: Machine<C>, left: CellId, right: CellId) -> Comparer<C> {
  spec heap = machine.heap

  claim identical(result.terms, (heap.meaning(left), heap.meaning(right)))
  claim if heap.holds(left) and heap.holds(right) { result.is_on_track(heap) }
  claim result.has_only_one_cell() == (left == right)

  Comparer {
    pending: [(left, right)],
    terms: proof_only((heap.meaning(left), heap.meaning(right))),
  }
}

pub Comparer<C: Primitive> is Goal<C, Verdict> {
  fn answer(self) -> Verdict? {
    claim result == @found()

    if @has_difference { :different } else if @pending.is_empty() { :same } else { none }
  }

  fn step(edit self, edit machine: Machine<C>) {
    // Two pieces that have one cell, as a definition's name does, are passed with no work.
    claim if (old @pending).last() is some((left, right)) and left == right {
      identical(machine, old machine)
        and @has_difference == old @has_difference
        and @pending == (old @pending)[..old @pending.size - 1]
    }

    claim identical(@terms, old @terms) and machine.program.follows(old machine.program)
    claim if (old machine).is_idle()
        and (old machine).is_sound()
        and (old self).is_on_track(old machine.heap) {
      machine.is_sound() and not machine.is_loading() and @is_on_track(machine.heap)
    }

    spec is_ready = machine.is_idle()
      and machine.is_sound()
      and @is_on_track(machine.heap)
      and not @has_difference
    (left, right) = @pending.pop() else panic("only a comparer that has work is stepped")
    proof if is_ready and left == right { @passes_one_cell(old self, machine.heap, left) }
    if left == right { return }

    left_value = machine.demand(left) else return @pending.push((left, right))
    right_value = machine.demand(right) else return @pending.push((left, right))
    if left_value != right_value and @seen.add((left_value, right_value)) {
      @compare(edit machine, left_value, right_value)
    }

    proof if is_ready and not @has_difference {
      @passes(old self, old machine.heap, machine.heap, left_value, right_value)
    }
  }

  fn roots(self) -> Roots {
    claim every (left, right) in @pending { result.cells.has(left) and result.cells.has(right) }

    var roots = Roots {}
    for (left, right) in @pending { roots.cells.extend([left, right]) }
    roots
  }

  fn forget_freed(edit self, heap: Heap<C>) {
    claim if heap.has_all((old self).roots()) { @is_within(heap) }
    claim identical(@terms, old @terms) and @found() == (old self).found()
    claim every before: Heap<C> {
      if (old self).is_on_track(before)
          and heap.keeps(before)
          and identical(heap.program, before.program)
          and heap.has_all((old self).roots()) {
        @is_on_track(heap)
      }
    } by {
      if not @has_difference { @stays_so(old self, before, heap) }
    }

    @seen.retain(((left, right)) => not heap.is_free(left) and not heap.is_free(right))
  }

  fn remembered(self) -> Size { @seen.size }
}

// Compares the outermost forms of two values in different cells, and plans to compare their parts.
fn Comparer.compare<C: Primitive>(
  edit self,
  edit machine: Machine<C>,
  left: CellId,
  right: CellId,
) {
  spec is_ready = (old machine).is_idle()
    and (old machine).is_sound()
    and (old machine).heap.holds_value(left)
    and (old machine).heap.holds_value(right)

  claim machine.heap.extends(old machine.heap) and machine.program.follows(old machine.program)
  claim (old @pending).is_prefix_of(@pending) and (@has_difference or not old @has_difference)
  claim if is_ready and (old self).is_held(old machine.heap) {
    machine.is_idle()
      and machine.is_sound()
      and @is_held(machine.heap)
      and (@has_difference or @covers(machine.heap, left, right))
  }

  proof if is_ready {
    machine.heap.look_at(left)
    machine.heap.look_at(right)
  }

  match (machine.heap.cell(left), machine.heap.cell(right)) {
    (:constant(a), :constant(b)) => if a != b { @has_difference = true }
    (:function(a, a_env), :function(b, b_env)) => {
      parameter = machine.add_parameter(proof_only(parameter_name(machine.heap, left, right)))
      @pending.push((machine.open(a, a_env, parameter), machine.open(b, b_env, parameter)))
    }
    (:pair(a1, a2), :pair(b1, b2)) | (:applied(a1, a2, _), :applied(b1, b2, _)) => {
      @pending.append([(a2, b2), (a1, b1)])
    }
    (:first_of(a), :first_of(b)) | (:second_of(a), :second_of(b)) => @pending.push((a, b))
    // Each unknown and each parameter has just one cell, so those differ too.
    else => @has_difference = true
  }
}

// The rest is only for proofs.

// Whether every cell that it will look at, or remembers, is in use.
pub spec fn Comparer.is_within<C: Primitive>(self, heap: Heap<C>) -> Bool {
  (every (left, right) in @pending { heap.has_cell(left) and heap.has_cell(right) })
    and every (left, right) in @seen { heap.has_cell(left) and heap.has_cell(right) }
}

pub spec fn Comparer.is_on_track<C: Primitive>(self, heap: Heap<C>) -> Bool {
  @is_held(heap) and (@has_difference or @misses_nothing(heap))
}

pub spec fn Comparer.found(self) -> Verdict? {
  if @has_difference { :different } else if @pending.size == 0 { :same } else { none }
}

pub spec fn Comparer.has_only_one_cell(self) -> Bool {
  @pending.size == 1 and @pending[0].0 == @pending[0].1 and not @has_difference
}

pub proof fn Comparer.is_right<C: Primitive>(self, heap: Heap<C>) {
  claim if @is_on_track(heap) and @found() is some(:same) {
    not heap.rules().differ(@terms.0, @terms.1)
  }
}
