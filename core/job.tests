import ../tests/constants { Constant, parsed }
import ./comparer { Comparer, Verdict }
import ./program { Library }

type ComparisonJob = Job<Constant, Verdict, Comparer<Constant>>

fn comparing(take library: Library<Constant>, left: Str, right: Str) -> ComparisonJob {
  var machine = Machine.new(Frozen.of(library), :all)
  (left_cell, right_cell) = (machine.load(parsed(left)), machine.load(parsed(right)))
  goal = Comparer.new(machine, left_cell, right_cell)
  Job.new(machine, goal)
}

test "comparing two endless streams doesn't fill the heap" {
  var library = Library<Constant>.new()
  library.define("from", parsed(`\n. (n, from (add n 1))`))
  var job = comparing(library, "from 2", "(from 1).2")

  expect job.run(1_000_000) == :undecided
  expect job.machine.heap.size() < 40_000
}

// Compares two rings of definitions. If their sizes share no factor, each piece of one meets each
// piece of the other.
fn comparing_rings(left: Int, right: Int) -> ComparisonJob {
  var library = Library<Constant>.new()
  for (ring, size) in [("a", left), ("b", right)] {
    for n in 0..size {
      library.define("{ring}{n}", parsed("(\\x. x, {ring}{(n + 1) % size})"))
    }
  }

  comparing(library, "a0", "b0")
}

// Takes a step, and returns whether that began with a collection.
fn Job.steps_with_collection(edit self) -> Bool {
  was_due = @machine.heap.is_collection_due()
  @step()
  was_due and not @machine.heap.is_collection_due()
}

test "a comparison that remembers many pairs of a few values is seldom collected" {
  var job = comparing_rings(700, 701), collections = 0
  while job.answer is none {
    if job.steps_with_collection() { collections += 1 }
  }

  expect job.answer == :same
  expect collections < 20
}
