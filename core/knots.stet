// With recursive definitions, values can contain themselves and each other. Writing those out would
// never end, so each group of them becomes one knot, `(\self. self self) (\self. values)`, in which
// `self self` stands for the values.

import ./heap { CellId }
import ./term { Term }

// Cells that all lead to each other. Each way around them passes through one of the repeats.
pub data Group { cells: List<CellId>, repeats: List<CellId> }

// Finds the groups during a depth-first walk, by Gabow's algorithm for strongly connected
// components.
pub type GroupFinder {
  // The cells whose groups may still grow, in the order that they were entered.
  cells: List<CellId> = [],
  positions: Map<CellId, Size> = Map(),
  // Where each of those groups starts in `cells`.
  starts: List<Size> = [],
  repeats: Set<CellId> = Set(),
}

pub fn GroupFinder.new() -> GroupFinder { GroupFinder {} }

pub fn GroupFinder.enter(edit self, cell: CellId) {
  @positions[cell] = @cells.size
  @starts.push(@cells.size)
  @cells.push(cell)
}

// Notes that the walk has come to a cell. Returns whether that leads back into an unfinished group,
// which then takes in all that was entered since.
pub fn GroupFinder.meet(edit self, cell: CellId) -> Bool {
  position = @positions.get(cell) else return false
  while @starts[@starts.size - 1] > position { _ = @starts.pop() }
  true
}

// Notes that a cell was met inside itself.
pub fn GroupFinder.add_repeat(edit self, cell: CellId) { _ = @repeats.add(cell) }

// Returns the group that's finished once this cell's parts are, if it needs a knot.
pub fn GroupFinder.leave(edit self, cell: CellId) -> Group? {
  start = @positions[cell]
  if @starts.last() != start { return none }

  _ = @starts.pop()
  cells = @cells.split_off(start)
  repeats = cells.filter(member => @repeats.has(member))
  for member in cells {
    @positions.swap_remove(member)
    @repeats.swap_remove(member)
  }

  if repeats.is_empty() { none } else { Group { cells, repeats } }
}

pub fn self_applied<C: Owned>(name: Str) -> Frozen<Term<C>> {
  Frozen.of(:apply(Frozen.of(:name(name)), Frozen.of(:name(name))))
}

// A term that reduces to the packed values, with itself in place of each `name name` in them.
pub fn knot<C: Owned>(name: Str, values: [Frozen<Term<C>>]) -> Frozen<Term<C>> {
  callee = Frozen.of(Term<C>.function(name, self_applied(name)))
  Frozen.of(:apply(callee, Frozen.of(:function(name, packed(values)))))
}

// Puts values in a balanced tree of pairs, so that the path to each is short.
fn packed<C: Owned>(values: [Frozen<Term<C>>]) -> Frozen<Term<C>> {
  if values.size <= 1 { return values[0] }
  half = values.size / 2
  Frozen.of(:pair(packed(values[..half]), packed(values[half..])))
}

// The terms that pick each of `count` packed values out of `whole`.
pub fn unpacked<C: Owned>(take whole: Frozen<Term<C>>, count: Size) -> List<Frozen<Term<C>>> {
  decreases count

  if count <= 1 { return [whole] }
  half = count / 2

  // allow(deep-input): each level halves the count.
  unpacked(Frozen.of(:first(whole)), half) + unpacked(Frozen.of(:second(whole)), count - half)
}
