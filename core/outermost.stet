// Finds a cell's outermost form. It has the machine evaluate the cell, and then quotes its value.

import ./heap { CellId, Heap, Roots }
import ./job { Goal }
import ./machine { Machine }
import ./primitive { Primitive }
import ./quoter { Quoter }
import ./scope { Scope }
import ./term { Term }

pub type Outermost<C: Owned> = evaluating(root: CellId) | quoting(Quoter<C>)

pub Outermost<C: Primitive> is Goal<C, Term<C>> {
  fn answer(self) -> Term<C>? {
    match self {
      :evaluating(_) => none
      :quoting(quoter) => quoter.answer()
    }
  }

  fn step(edit self, edit machine: Machine<C>) {
    // It asks the machine for nothing but its root.
    claim if (old self) is :quoting(_) {
      self is :quoting(_) and machine.is_idle() == (old machine).is_idle()
    }

    claim self is :quoting(_) or identical(self, old self)
    claim machine.program.follows(old machine.program)

    match edit self {
      :evaluating(root) => if machine.demand(root) is some(value) {
        self = :quoting(Quoter.new(value, Scope.new()))
      }
      :quoting(quoter) => quoter.step(edit machine)
    }
  }

  fn roots(self) -> Roots {
    match self {
      :evaluating(root) => Roots { cells: [root] }
      :quoting(quoter) => quoter.roots()
    }
  }

  fn forget_freed(edit self, heap: Heap<C>) {
    claim if heap.has_all((old self).roots()) {
      match self {
        :evaluating(root) => heap.has_cell(root)
        :quoting(quoter) => quoter.is_within(heap)
      }
    }

    if edit self is :quoting(quoter) { quoter.forget_freed(heap) }
  }

  fn collection_work(self) -> Int {
    match self {
      :evaluating(_) => 1
      :quoting(quoter) => quoter.collection_work()
    }
  }
}
