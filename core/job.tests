import ../tests/constants { Constant, parsed }
import ./comparer { Comparer, Verdict }
import ./program { Library }

test "comparing two endless streams doesn't fill the heap" {
  var library = Library<Constant>.new()
  library.define("from", parsed(`\n. (n, from (add n 1))`))
  var machine = Machine.new(Frozen.of(library), :all)
  (left, right) = (machine.load(parsed("from 2")), machine.load(parsed("(from 1).2")))
  goal = Comparer.new(machine, left, right)
  var job = Job<Constant, Verdict, Comparer<Constant>>.new(machine, goal)

  expect job.run(1_000_000) == :undecided
  expect job.machine.heap.size() < 40_000
}
