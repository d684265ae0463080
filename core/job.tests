import ../tests/constants { Constant, parsed }
import ./comparer { Comparer, Verdict }
import ./program { Choice, Library }
import ./reader { Reader }
import ./term { Term }

type ComparisonJob = Job<Constant, Verdict, Comparer<Constant>>

fn comparing(take library: Library<Constant>, left: Str, right: Str) -> ComparisonJob {
  var machine = Machine.new(library, Choice {})
  (left_cell, right_cell) = (machine.load(parsed(left)), machine.load(parsed(right)))
  goal = Comparer.new(machine, left_cell, right_cell)
  Job.new(machine, goal)
}

test "comparing two endless streams doesn't fill the heap" {
  var library = Library<Constant>.new()
  library.define("from", parsed(`\n. (n, from (add n 1))`), 100)
  var job = comparing(library, "from 2", "(from 1).2")

  expect job.run(1_000_000) == :undecided
  expect job.machine.heap.size() < 40_000
}

// Compares two rings of definitions. If their sizes share no factor, each piece of one meets each
// piece of the other.
fn comparing_rings(left: Int, right: Int) -> ComparisonJob {
  var library = Library<Constant>.new()
  for (ring, size) in [("a", left), ("b", right)] {
    for n in 0..size {
      library.define("{ring}{n}", parsed("(\\x. x, {ring}{(n + 1) % size})"), 100)
    }
  }

  comparing(library, "a0", "b0")
}

// Takes a step, and returns whether that began with a collection.
fn Job.steps_with_collection(edit self) -> Bool {
  was_due = @machine.heap.is_collection_due()
  @step()
  was_due and not @machine.heap.is_collection_due()
}

test "a comparison that remembers many pairs of a few values is seldom collected" {
  var job = comparing_rings(700, 701), collections = 0
  while job.answer is none {
    if job.steps_with_collection() { collections += 1 }
  }

  expect job.answer == :same
  expect collections < 20
}

// Whatever a job holds, its collections look at only a few things for each step that it takes.
fn Job.expect_cheap_collections(edit self) {
  var work = 0
  while @answer is none and @steps < 1_000_000 {
    size = @machine.heap.size() + @goal.remembered()
    if @steps_with_collection() { work += size }
  }

  expect work <= 5 * @steps
}

test "fuel limits the work of a comparison's collections" {
  var job = comparing_rings(each(1, 30, 1000), each(701, 5003))
  job.expect_cheap_collections()
}

test "fuel limits the work of a normal form's collections" {
  var library = Library<Constant>.new()
  library.define(
    "endless",
    parsed(each(`\n. (n, endless (add n 1))`, `\n. \x. endless (x, n)`)),
    100,
  )
  var machine = Machine.new(library, Choice {})
  root = machine.load(parsed("endless 0"))
  goal = Reader<Constant>.new(root, :everywhere, proof_only(machine.heap.meaning(root)))
  var job = Job<Constant, Term<Constant>, Reader<Constant>>.new(machine, goal)
  job.expect_cheap_collections()
}
