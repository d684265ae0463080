// Shows an operation its arguments, and turns its reply into cells.

import ./heap { CellId, Heap }
import ./primitive { Operand, Primitive, Reduction }

// Has an operation reduce an application whose strict arguments all have values. Returns the cell
// that the application comes to, or none if it's stuck.
pub fn reduce<C: Primitive>(edit heap: Heap<C>, operation: C, application: CellId) -> CellId? {
  claim heap.follows(old heap) and heap.keeps_envs_of(old heap) and heap.starts_only(old heap, none)

  operands = List.filled_by(operation.arity(), position => {
    if not operation.is_strict(position) { return Operand<C>.unevaluated }
    operand_for(heap, heap.argument(application, position))
  })

  reduction = try operation.reduce(operands)
  build(edit heap, reduction, application, operands)
}

fn operand_for<C: Primitive>(heap: Heap<C>, argument: CellId) -> Operand<C> {
  spine = heap.spine(heap.value_of(argument) else panic("strict arguments are evaluated first"))
  :constant(constant) = heap.cell(spine.head) else return :other
  if spine.size == 0 { :constant(constant) } else { :applied(constant, spine.size) }
}

// This doesn't recurse, since an operation may reply with a long list of nested pairs.
fn build<C: Primitive>(
  edit heap: Heap<C>,
  reduction: Reduction<C>,
  application: CellId,
  operands: [Operand<C>],
) -> CellId {
  // Each part comes after the one that holds it.
  var parts: List<read Reduction<C>> = [reduction], at = 0
  while at < parts.size {
    if parts[at] is :apply(left, right) | :pair(left, right) { parts.append([right, left]) }
    at += 1
  }

  var cells = Deque<CellId>()
  for part in reverse parts {
    cell = match part {
      :constant(constant) => heap.add(:constant(constant))
      :argument(position) => heap.argument(application, position)
      :inner(position, inner_position) => {
        if operands[position] is not :applied(_, _) { panic(":inner needs an :applied operand") }
        outer = heap.value_of(heap.argument(application, position)) else panic("it's strict")
        heap.argument(outer, inner_position)
      }
      :apply(_, _) => heap.add(:suspended_call(next_cell(edit cells), next_cell(edit cells)))
      :pair(_, _) => heap.add(:pair(next_cell(edit cells), next_cell(edit cells)))
    }

    cells.push_back(cell)
  }

  next_cell(edit cells)
}

fn next_cell(edit cells: Deque<CellId>) -> CellId {
  cells.pop_front() else panic("a part is built before the one that holds it")
}
