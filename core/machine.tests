import ../tests/constants { Constant, parsed }

fn Machine.settle(edit self) {
  for _ in 0..1000 {
    if not @is_idle() { @step() }
  }
}

// Returns a machine that has just started to evaluate a term, and that term's cell.
fn started(text: Str, library: Library<Constant> = Library.new()) -> (Machine<Constant>, CellId) {
  var machine = Machine<Constant>.new(library, Folding {})
  root = machine.load(parsed(text))
  machine.settle()
  expect machine.demand(root) is none
  (machine, root)
}

fn number_from(text: Str) -> Int? {
  var (machine, root) = started(text)
  machine.settle()
  if not machine.is_idle() { return none }
  :constant(:number(number)) = machine.heap.cell(try machine.demand(root)) else return none
  number
}

test number_from {
  `(\x. \y. x) 1 2`                       => 1
  `let id = \x. x; id id (id 3)`          => 3
  `let p = (1, (2, 3)); p.2.1`            => 2
  `(\x. 4) ((\w. w w) (\w. w w))`         => 4
  `(5, (\w. w w) (\w. w w)).1`            => 5
  `let x = 6; let f = \y. x; (\x. f 0) 7` => 6
  `f 1`                                   => none
}

test "a loop that goes through a new argument each time doesn't grow the stack" {
  var (machine, _) = started(`(\w. w w) (\w. (\next. next) (w w))`)
  for _ in 0..1000 {
    machine.step()
    expect machine.stack.size <= 3
  }
}

test "a loop through a waiting definition doesn't grow the stack" {
  var library = Library<Constant>.new()
  library.define("count", parsed(`\n. count (add n 1)`), 100, [0])
  var (machine, _) = started("count 0", library)
  for _ in 0..1000 {
    machine.step()
    expect machine.stack.size <= 5
  }
}

test "fuel limits the stack, however many arguments each call shares with the last" {
  var library = Library<Constant>.new()
  library.define("wide", parsed(`\x. partial 0`), 100, [200])
  library.define("partial", parsed("wide" + " 0".repeat(200)), 1000)
  var (machine, _) = started("partial 0", library)
  for steps in 1..=5000 {
    machine.step()
    expect machine.stack.size <= steps
  }
}
