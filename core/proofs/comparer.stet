// Why two terms that differ are never called the same.

part of comparer

spec fn Comparer.is_held<C: Primitive>(self, heap: Heap<C>) -> Bool {
  (every task in @pending { heap.holds(task.left) and heap.holds(task.right) })
    and every (left, right) in @seen { heap.holds(left) and heap.holds(right) }
}

// Whether none of the tasks has a difference within the limit.
spec fn agree<C: Primitive>(heap: Heap<C>, tasks: [Task], limit: Limit) -> Bool {
  every task in tasks {
    (left, right) = (heap.meaning(task.left), heap.meaning(task.right))
    every levels in 0..=limit.levels {
      not heap.rules().differ_within(left, right, levels, limit.depth)
    }
  }
}

spec fn values_agree<C: Primitive>(
  heap: Heap<C>,
  left: CellId,
  right: CellId,
  limit: Limit,
) -> Bool {
  every levels in 0..=limit.levels {
    not heap.rules().values_differ(heap.meaning(left), heap.meaning(right), levels, limit.depth)
  }
}

// Whether the subjects, and the values that have been seen, have no difference within the limit.
spec fn Comparer.is_clear<C: Primitive>(self, heap: Heap<C>, limit: Limit) -> Bool {
  not heap.rules().differ_within(@terms.0, @terms.1, limit.levels, limit.depth)
    and every (left, right) in @seen { values_agree(heap, left, right, limit) }
}

// Whether any difference would also show in a pending pair. One in a pair that has been seen would
// show further in, which is why a value that contains itself can be skipped.
spec fn Comparer.misses_nothing<C: Primitive>(self, heap: Heap<C>) -> Bool {
  opaque

  every limit: Limit {
    if agree(heap, @pending, limit) { @is_clear(heap, limit) }
  }
}

proof fn Comparer.stays_so<C: Primitive>(
  self,
  earlier: Comparer<C>,
  before: Heap<C>,
  after: Heap<C>,
) {
  require earlier.misses_nothing(before), identical(after.rules(), before.rules())
  require @pending == earlier.pending, identical(@terms, earlier.terms)
  require every task in @pending { have_kept_meanings(before, after, task.left, task.right) }
  require every (left, right) in @seen {
    earlier.seen.has((left, right)) and have_kept_meanings(before, after, left, right)
  }

  claim @misses_nothing(after)
}

spec fn have_kept_meanings<C: Primitive>(
  before: Heap<C>,
  after: Heap<C>,
  left: CellId,
  right: CellId,
) -> Bool {
  identical(after.meaning(left), before.meaning(left))
    and identical(after.meaning(right), before.meaning(right))
}

// Whether any difference between two values would show in a pending pair.
spec fn Comparer.covers<C: Primitive>(self, heap: Heap<C>, left: CellId, right: CellId) -> Bool {
  every limit: Limit {
    if agree(heap, @pending, limit) { values_agree(heap, left, right, limit) }
  }
}

// Whether it's `earlier` without its last pair, whose values are `left` and `right`.
spec fn Comparer.has_passed<C: Primitive>(
  self,
  earlier: Comparer<C>,
  heap: Heap<C>,
  left: CellId,
  right: CellId,
) -> Bool {
  Task { left: a, right: b, .. } = earlier.pending.last() else return false
  identical(@terms, earlier.terms)
    and earlier.pending[..earlier.pending.size - 1].is_prefix_of(@pending)
    and heap.rules().has_value(heap.meaning(a), heap.meaning(left))
    and heap.rules().has_value(heap.meaning(b), heap.meaning(right))
    and (every pair in @seen { earlier.seen.has(pair) or pair == (left, right) })
    and (left == right or earlier.seen.has((left, right)) or @covers(heap, left, right))
}

proof fn Comparer.passes_within<C: Primitive>(
  self,
  earlier: Comparer<C>,
  heap: Heap<C>,
  left: CellId,
  right: CellId,
  limit: Limit,
) {
  require earlier.misses_nothing(heap),
    @has_passed(earlier, heap, left, right),
    agree(heap, @pending, limit)
  decreases limit.levels + 1
  claim earlier.is_clear(heap, limit) and values_agree(heap, left, right, limit)

  Task { left: a, right: b, .. } = earlier.pending[earlier.pending.size - 1]
  shorter = Limit { ..limit, levels: limit.levels - 1 }
  if limit.levels >= 0 { @passes_within(earlier, heap, left, right, shorter) }
  prove every levels in 0..=limit.levels {
    not heap.rules().differ_within(heap.meaning(a), heap.meaning(b), levels, limit.depth)
  } by {
    heap.rules().differ_as_values(
      heap.meaning(a),
      heap.meaning(b),
      heap.meaning(left),
      heap.meaning(right),
      levels,
      limit.depth,
    )
  }

  // So the pair that was dropped hid nothing, and all that was pending before agrees.
  prove agree(heap, earlier.pending, limit)
}

proof fn Comparer.passes<C: Primitive>(
  self,
  earlier: Comparer<C>,
  before: Heap<C>,
  heap: Heap<C>,
  left: CellId,
  right: CellId,
) {
  require earlier.is_held(before), earlier.misses_nothing(before), heap.preserves(before)
  require @has_passed(earlier, heap, left, right)
  claim @misses_nothing(heap)

  earlier.stays_so(earlier, before, heap)
  prove every limit: Limit {
    if agree(heap, @pending, limit) { @is_clear(heap, limit) }
  } by {
    @passes_within(earlier, heap, left, right, limit)
  }
}

proof fn Comparer.passes_one_cell<C: Primitive>(
  self,
  earlier: Comparer<C>,
  heap: Heap<C>,
  task: Task,
) {
  require earlier.misses_nothing(heap),
    earlier.pending == @pending + [task],
    task.left == task.right
  require identical(@terms, earlier.terms), identical(@seen, earlier.seen)
  claim @misses_nothing(heap)
}

// What a parameter is called in proofs, when these two functions are compared.
spec fn parameter_name<C: Primitive>(heap: Heap<C>, left: CellId, right: CellId) -> Text {
  if (heap.meaning(left), heap.meaning(right)) is (:function(a), :function(b)) {
    unused_name(a, b)
  } else {
    ""
  }
}

// The machine's own steps don't put a comparer off its track.
pub proof fn Comparer.follows_heap<C: Primitive>(self, before: Heap<C>, after: Heap<C>) {
  require @is_on_track(before), after.preserves(before)
  claim @is_on_track(after)
}
