// Shows an operation its arguments, and turns its reply into cells.

part proofs/call

import ./heap { CellId, Heap }
import ./meaning { Plain, Rules, is_strict_in, replied, reply }
import ./primitive { Operand, Primitive, Reduction }

// Has an operation reduce an application whose strict arguments all have values. Returns the cell
// that the application comes to, or none if it's stuck.
pub fn reduce<C: Primitive>(edit heap: Heap<C>, operation: C, application: CellId) -> CellId? {
  spec call = (old heap).meaning(application)
  spec is_ready = (old heap).is_sound()
    and (old heap).has_call(application)
    and identical(call.operation(), some(operation))

  claim heap.follows(old heap) and heap.keeps_envs_of(old heap) and heap.starts_only(old heap, none)
  claim heap.extends(old heap) and identical(heap.program, old heap.program)
  claim if is_ready {
    heap.is_sound() and match result {
      some(cell) => heap.holds(cell) and heap.rules().are_alike(call, heap.meaning(cell))
      none => heap.rules().is_value(call)
    }
  }

  var operands = List<Operand<C>>()
  spec var values: List<Plain<C>> = []
  operands.reserve(operation.arity())
  for position in 0..operation.arity() {
    invariant if is_ready {
      are_told(heap.rules(), operation, call.arguments()[..position], values, operands)
    }

    if operation.is_strict(position) {
      argument = heap.argument(application, position)
      value = heap.value_of(argument) else panic("strict arguments are evaluated first")
      operands.push(operand_for(heap, value))
      spec values = values + [heap.meaning(value)]
    } else {
      operands.push(:unevaluated)
      spec values = values + [call.arguments().get(position) else call]
    }
  }

  proof if is_ready { is_answered(heap, operation, application, values, operands) }
  reduction = try operation.reduce(operands)
  build(edit heap, reduction, application, operands, proof_only(values))
}

fn operand_for<C: Primitive>(heap: Heap<C>, value: CellId) -> Operand<C> {
  claim if heap.is_sound() and heap.holds_value(value) {
    identical(result, heap.meaning(value).operand())
  }

  proof if heap.is_sound() and heap.holds_value(value) { heap.has_true_spine(value) }
  spine = heap.spine(value)
  :constant(constant) = heap.cell(spine.head) else return :other
  if spine.size == 0 { :constant(constant) } else { :applied(constant, spine.size) }
}

// This doesn't recurse, since an operation may reply with a long list of nested pairs.
fn build<C: Primitive>(
  edit heap: Heap<C>,
  reduction: Reduction<C>,
  application: CellId,
  operands: [Operand<C>],
  values: ProofOnly<List<Plain<C>>>,
) -> CellId {
  spec arguments = (old heap).meaning(application).arguments()
  spec is_ready = (old heap).is_sound()
    and (old heap).has_call(application)
    and have_values((old heap).rules(), arguments, values, operands)

  claim heap.follows(old heap) and heap.keeps_envs_of(old heap) and heap.starts_only(old heap, none)
  claim heap.extends(old heap) and identical(heap.program, old heap.program)
  claim if is_ready {
    heap.is_sound() and stands_for(heap, result, reduction, arguments, values)
  }

  // Each part comes after the one that holds it.
  var parts: List<read Reduction<C>> = [reduction], at = 0
  while at < parts.size {
    invariant at <= parts.size and are_laid_out(parts, at) and identical(parts[0], reduction)

    if parts[at] is :apply(left, right) | :pair(left, right) { parts.append([right, left]) }
    at += 1
  }

  var cells = Deque<CellId>()
  for done, part in reverse parts {
    invariant heap.extends(old heap) and identical(heap.program, old heap.program)
    invariant if is_ready {
      heap.is_sound() and are_queued(heap, cells.items(), parts, done, arguments, values)
    }

    spec (before, queue) = (heap, cells.items())
    proof if is_ready {
      has_parts_queued(heap, queue, parts, done, arguments, values)
    }

    cell = match part {
      :constant(constant) => heap.add(:constant(constant))
      :argument(position) => heap.argument(application, position)
      :inner(position, inner_position) => {
        if operands[position] is not :applied(_, _) { panic(":inner needs an :applied operand") }
        outer = heap.value_of(heap.argument(application, position)) else panic("it's strict")
        proof if is_ready {
          heap.rules().has_one_value(arguments[position], heap.meaning(outer), values[position])
        }

        heap.argument(outer, inner_position)
      }
      :apply(_, _) => heap.add(:suspended_call(next_cell(edit cells), next_cell(edit cells)))
      :pair(_, _) => heap.add(:pair(next_cell(edit cells), next_cell(edit cells)))
    }

    prove if is_ready {
      heap.is_sound() and stands_for(heap, cell, part, arguments, values)
    }

    cells.push_back(cell)

    // The new cell takes the place of its parts in the queue.
    proof if is_ready {
      stay_queued(before, heap, queue, cells.items(), parts, done, arguments, values)
    }
  }

  next_cell(edit cells)
}

fn next_cell(edit cells: Deque<CellId>) -> CellId {
  cells.pop_front() else panic("a part is built before the one that holds it")
}
