import sim
import ../tests/constants { Constant, parsed }
import ./comparer { Comparer, Verdict }
import ./folding { Folding }
import ./library { Library }
import ./normalizer { Normalizer }
import ./outermost { Outermost }
import ./term { Term }

type ComparisonJob = Job<Constant, Verdict, Comparer<Constant>>

fn comparing(take library: Library<Constant>, left: Str, right: Str) -> ComparisonJob {
  var machine = Machine.new(library, Folding {})
  (left_cell, right_cell) = (machine.load(parsed(left)), machine.load(parsed(right)))
  goal = Comparer.new(machine, left_cell, right_cell)
  Job.new(machine, goal)
}

type NormalJob = Job<Constant, Term<Constant>, Normalizer<Constant>>

fn normalizing(take library: Library<Constant>, text: Str) -> NormalJob {
  var machine = Machine.new(library, Folding {})
  root = machine.load(parsed(text))
  goal = Normalizer.new(machine, root)
  Job.new(machine, goal)
}

type OutermostJob = Job<Constant, Term<Constant>, Outermost<Constant>>

fn finding_outermost(take library: Library<Constant>, text: Str) -> OutermostJob {
  var machine = Machine.new(library, Folding {})
  root = machine.load(parsed(text))
  Job.new(machine, Outermost<Constant>.evaluating(root))
}

test "comparing two endless streams doesn't fill the heap" {
  var library = Library<Constant>.new()
  library.define("from", parsed(`\n. (n, from (add n 1))`), 100)
  var job = comparing(library, "from 2", "(from 1).2")

  expect job.run(1_000_000) == :undecided
  expect job.machine.heap.size() < 40_000
}

// Compares two rings of definitions. If their sizes share no factor, each piece of one meets each
// piece of the other.
fn comparing_rings(left: Int, right: Int) -> ComparisonJob {
  var library = Library<Constant>.new()
  for (ring, size) in [("a", left), ("b", right)] {
    for n in 0..size {
      library.define("{ring}{n}", parsed("(\\x. x, {ring}{(n + 1) % size})"), 100)
    }
  }

  comparing(library, "a0", "b0")
}

// Takes a step, and returns whether that began with a collection.
fn Job.steps_with_collection(edit self) -> Bool {
  was_due = @machine.heap.is_collection_due()
  @step()
  was_due and not @machine.heap.is_collection_due()
}

test "a comparison that remembers many pairs of a few values is seldom collected" {
  var job = comparing_rings(700, 701), collections = 0
  while job.answer is none {
    if job.steps_with_collection() { collections += 1 }
  }

  expect job.answer == :same
  expect collections < 20
}

// Whatever a job holds, its collections look at only a few things for each step that it takes.
fn Job.expect_cheap_collections(edit self) {
  var work = 0
  while @answer is none and @steps < 1_000_000 {
    size = @machine.heap.size() + @goal.collection_work() + @machine.collection_work()
    if @steps_with_collection() { work += size }
  }

  expect work <= 5 * @steps
}

test "fuel limits the work of a comparison's collections" {
  var job = comparing_rings(each(1, 30, 1000), each(701, 5003))
  job.expect_cheap_collections()
}

test "fuel limits the work of a normal form's collections" {
  var library = Library<Constant>.new()
  library.define(
    "endless",
    parsed(each(`\n. (n, endless (add n 1))`, `\n. \x. endless (x, n)`)),
    100,
  )
  var job = normalizing(library, "endless 0")
  job.expect_cheap_collections()
}

// Every place where a term can be inside another, and so leave work pending.
type Place = first | second | callee | argument | operand | awaited | left | right | body

fn Place.around(self, take term: Term<Constant>) -> Term<Constant> {
  (inner, zero) = (Frozen.of(term), Frozen.of(Term<Constant>.constant(:number(0))))
  match self {
    :first => :first(inner)
    :second => :second(inner)
    :callee => :apply(inner, zero)
    :argument => :apply(Frozen.of(:name("unknown")), inner)
    :operand => :apply(Frozen.of(:constant(:countdown)), inner)
    :awaited => :apply(Frozen.of(:name("wait")), inner)
    :left => :pair(inner, zero)
    :right => :pair(zero, inner)
    :body => :function("y", inner)
  }
}

// The steps that it takes before it collects again, if each adds one cell.
fn Job.steps_to_collection(self) -> Int {
  var heap = copy @machine.heap, additions = 0
  while not heap.is_collection_due() {
    _ = heap.add(:parameter(none))
    additions += 1
  }

  max(additions, @earliest_collection - @steps)
}

// A collection might look at all that a job holds, which is measured here by copying it. That
// doesn't depend on the job's own count of the work.
fn Job.expect_to_wait_by_what_it_holds(edit self, fuel: Fuel) {
  expect @run(fuel) is :undecided
  @collect()
  var copies = List<Job<C, Answer, G>>()
  held = sim.bytes_allocated(() => copies.push(self))
  expect held < 150 * @steps_to_collection()
}

test "whatever work is pending, the next collection waits in proportion to it" {
  set_time_limit(120s)

  (place, depth) = (each(Place.all), 150_000)
  var body = parsed("f x"), library = Library<Constant>.new()
  for _ in 0..depth { body = place.around(body) }
  library.define("f", :function("x", Frozen.of(body)), 3 * depth)
  library.define("wait", parsed(`\x. x`), 100, [0])

  var normal_form = normalizing(library, "f 0")
  normal_form.expect_to_wait_by_what_it_holds(3 * depth)
  var outermost_form = finding_outermost(library, "f")
  outermost_form.expect_to_wait_by_what_it_holds(depth)
  var comparison = comparing(library, "f 0", "f 1")
  comparison.expect_to_wait_by_what_it_holds(3 * depth)
}
