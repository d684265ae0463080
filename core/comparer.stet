// Compares two cells piece by piece, from the outside in and from left to right. It evaluates a
// piece only when it gets there, and stops at the first difference.

import ./heap { CellId, Heap, Roots }
import ./job { Goal }
import ./machine { Machine }
import ./meaning { Plain }
import ./primitive { Primitive }

pub type Verdict = same | different

pub type Comparer<C> {
  pending: List<(CellId, CellId)>,
  // Values whose parts have been compared or are pending. Skipping those keeps shared parts from
  // costing exponential time.
  seen: Set<(CellId, CellId)> = Set(),
  has_difference: Bool = false,
}

pub fn Comparer.new(left: CellId, right: CellId) -> Comparer<C> {
  Comparer { pending: [(left, right)] }
}

pub Comparer<C: Primitive> is Goal<C, Verdict> {
  fn answer(self) -> Verdict? {
    if @has_difference { :different } else if @pending.is_empty() { :same } else { none }
  }

  fn step(edit self, edit machine: Machine<C>) {
    // Two pieces that have one cell, as a definition's name does, are passed with no work.
    claim if (old @pending).last() is some((left, right)) and left == right {
      identical(machine, old machine)
        and @has_difference == old @has_difference
        and @pending == (old @pending)[..old @pending.size - 1]
    }

    (left, right) = @pending.pop() else panic("only a comparer that has work is stepped")
    if left == right { return }

    left_value = machine.demand(left) else return @pending.push((left, right))
    right_value = machine.demand(right) else return @pending.push((left, right))
    if left_value != right_value and @seen.add((left_value, right_value)) {
      @compare(edit machine, left_value, right_value)
    }
  }

  fn roots(self) -> Roots {
    claim every (left, right) in @pending { result.cells.has(left) and result.cells.has(right) }

    var roots = Roots {}
    for at, (left, right) in @pending {
      invariant every (a, b) in @pending[..at] { roots.cells.has(a) and roots.cells.has(b) }

      roots.cells.extend([left, right])
    }

    roots
  }

  fn forget_freed(edit self, heap: Heap<C>) {
    @seen.retain(((left, right)) => not heap.is_free(left) and not heap.is_free(right))
  }

  spec fn subjects(self) -> [Plain<C>] { [] }

  spec fn found(self) -> Verdict? {
    if @has_difference { :different } else if @pending.size == 0 { :same } else { none }
  }

  spec fn is_on_track(self, _heap: Heap<C>) -> Bool { false }
  spec fn is_new(self) -> Bool { true }
  fn stays_on_track(self, _before: ProofOnly<Heap<C>>, _after: ProofOnly<Heap<C>>) {}

  spec fn is_within(self, heap: Heap<C>) -> Bool {
    (every (left, right) in @pending { heap.has_cell(left) and heap.has_cell(right) })
      and every (left, right) in @seen { heap.has_cell(left) and heap.has_cell(right) }
  }
}

// Compares the outermost forms of two values in different cells, and plans to compare their parts.
fn Comparer.compare<C: Primitive>(
  edit self,
  edit machine: Machine<C>,
  left: CellId,
  right: CellId,
) {
  match (machine.heap.cell(left), machine.heap.cell(right)) {
    (:constant(a), :constant(b)) => @has_difference = a != b
    (:function(a, a_env), :function(b, b_env)) => {
      parameter = machine.add_parameter(proof_only(""))
      @pending.push((machine.open(a, a_env, parameter), machine.open(b, b_env, parameter)))
    }
    (:pair(a1, a2), :pair(b1, b2)) | (:applied(a1, a2, _), :applied(b1, b2, _)) => {
      @pending.append([(a2, b2), (a1, b1)])
    }
    (:first_of(a), :first_of(b)) | (:second_of(a), :second_of(b)) => @pending.push((a, b))
    // Each unknown and each parameter has just one cell, so those differ too.
    else => @has_difference = true
  }
}

pub spec fn Comparer.has_only_one_cell(self) -> Bool {
  @pending.size == 1 and @pending[0].0 == @pending[0].1 and not @has_difference
}
