// Why an operation's reply is turned into the cells that it stands for.

part of call

// Whether the operands are what an operation should be told about these arguments.
spec fn are_told<C: Primitive>(
  rules: Rules<C>,
  operation: C,
  arguments: [Plain<C>],
  values: [Plain<C>],
  operands: [Operand<C>],
) -> Bool {
  rules.has_strict_values(operation, arguments, values)
    and operands.size == values.size
    and every at, operand in operands {
      identical(
        operand,
        if is_strict_in(operation, at) { values[at].operand() } else { :unevaluated },
      )
    }
}

spec fn have_values<C: Primitive>(
  rules: Rules<C>,
  arguments: [Plain<C>],
  values: [Plain<C>],
  operands: [Operand<C>],
) -> Bool {
  values.size == arguments.size
    and operands.size == arguments.size
    and every at, operand in operands {
      operand is :unevaluated or rules.has_value(arguments[at], values[at])
    }
}

proof fn is_answered<C: Primitive>(
  heap: Heap<C>,
  operation: C,
  application: CellId,
  values: [Plain<C>],
  operands: [Operand<C>],
) {
  spec call = heap.meaning(application)

  require heap.is_sound(), heap.has_call(application), identical(call.operation(), some(operation))
  require are_told(heap.rules(), operation, call.arguments(), values, operands),
    operands.size <= Size.max_items()

  claim identical(reply(operation, values), operation.reduce(operands))
  claim heap.rules().follows_reply(call, operation, values)
  claim have_values(heap.rules(), call.arguments(), values, operands)

  if call is :apply(callee, argument) { heap.rules().operates(callee, argument, operation, values) }
}

spec fn stands_for<C: Primitive>(
  heap: Heap<C>,
  cell: CellId,
  part: Reduction<C>,
  arguments: [Plain<C>],
  values: [Plain<C>],
) -> Bool {
  heap.holds(cell) and identical(replied(part, arguments, values), some(heap.meaning(cell)))
}

// Where the parts of `parts[at]` are put, which is after those of each earlier one.
spec fn first_part<C: Owned>(parts: [Reduction<C>], at: Int) -> Int {
  1 + 2 * parts[..at.clamp(0, parts.size)].count(part => part is :apply(_, _) | :pair(_, _))
}

// Whether the first `count` parts have had their own parts added.
spec fn are_laid_out<C: Owned>(parts: [Reduction<C>], count: Int) -> Bool {
  count <= parts.size and parts.size == first_part(parts, count) and every at in 0..count {
    first = first_part(parts, at)
    at < first
      and if parts[at] is :apply(left, right) | :pair(left, right) {
        first + 2 <= parts.size
          and identical(parts[first], right)
          and identical(parts[first + 1], left)
      }
  }
}

// Whether the queue has a cell for each part that's built and not yet used, with the last first.
spec fn are_queued<C: Primitive>(
  heap: Heap<C>,
  queue: [CellId],
  parts: [Reduction<C>],
  done: Int,
  arguments: [Plain<C>],
  values: [Plain<C>],
) -> Bool {
  opaque

  end = first_part(parts, done)
  0 <= done and end <= parts.size and queue.size == end - done and every at, cell in queue {
    stands_for(heap, cell, parts[end - 1 - at], arguments, values)
  }
}

proof fn has_parts_queued<C: Primitive>(
  heap: Heap<C>,
  queue: [CellId],
  parts: [Reduction<C>],
  at: Int,
  arguments: [Plain<C>],
  values: [Plain<C>],
) {
  require 0 <= at < parts.size, are_laid_out(parts, parts.size)
  require are_queued(heap, queue, parts, at + 1, arguments, values)
  claim if parts[at] is :apply(left, right) | :pair(left, right) {
    queue.size >= 2
      and stands_for(heap, queue[0], left, arguments, values)
      and stands_for(heap, queue[1], right, arguments, values)
  }
}

spec fn part_count<C: Owned>(part: Reduction<C>) -> Int {
  if part is :apply(_, _) | :pair(_, _) { 2 } else { 0 }
}

proof fn stay_queued<C: Primitive>(
  before: Heap<C>,
  heap: Heap<C>,
  was: [CellId],
  queue: [CellId],
  parts: [Reduction<C>],
  at: Int,
  arguments: [Plain<C>],
  values: [Plain<C>],
) {
  require 0 <= at < parts.size, are_laid_out(parts, parts.size), heap.extends(before)
  require are_queued(before, was, parts, at + 1, arguments, values)
  require was.size >= part_count(parts[at]),
    queue.size > 0,
    queue[..queue.size - 1] == was[part_count(parts[at])..]
  require stands_for(heap, queue[queue.size - 1], parts[at], arguments, values)
  claim are_queued(heap, queue, parts, at, arguments, values)
}
