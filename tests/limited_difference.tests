// Asking for the pieces that differ, with a limit on their parts.

import normalize { Comparison, Definitions, PiecesTooLarge, Term }
import sim
import ./constants { Constant, parsed, ticks }
import ./helpers { compared, defined, doubled, forever, listed, parts }
import ./samples { Sampler }

test "the limit is on both pieces together, and a larger one can be tried next" {
  job = compared("Vec T n", "List T")
  expect job.difference_within(7) fails PiecesTooLarge { limit: 7 }
  expect listed(job.difference_within(8)) == ["Vec T n", "List T"]
  expect job.difference_within(Int.max_value()) == job.difference()
  expect "{PiecesTooLarge { limit: 7 }}" == "the pieces that differ have more than 7 parts"
}

test "the list of parameters doesn't count" {
  job = compared(`\x. \y. f x y`, `\u. \v. f u u`)
  expect job.difference_within(each(0, 1)) fails PiecesTooLarge { .. }
  expect listed(job.difference_within(2)) == ["y", "x", "x", "y"]
}

test "terms that are the same, or undecided, have no pieces to be too large" {
  expect compared(each("1", forever), "1").difference_within(0) is none
}

test "a shared part counts at each use" {
  job = compared(doubled(3), "0")
  expect job.difference_within(15) fails PiecesTooLarge { .. }
  expect listed(job.difference_within(16)) == ["(((x, x), (x, x)), ((x, x), (x, x)))", "0"]
  expect compared(doubled(200), "0").difference_within(1_000_000) fails PiecesTooLarge { .. }
}

test "a piece that contains itself counts as it's written" {
  job = compared("ring.2.2", "0", defined(["ring = (0, (1, ring.2))"]))
  expect job.difference_within(13) fails PiecesTooLarge { .. }
  expect listed(job.difference_within(14))
    == [`(1, (\self. self self) (\self. (1, self self)))`, "0"]
}

test "a function inside a piece keeps a name that a parameter around it can't" {
  job = compared(`\n. \n. n`, `\k. 0`, defined(["n = 5"]))
  expect job.difference_within(2) fails PiecesTooLarge { .. }
  expect listed(job.difference_within(3)) == [`\n. n`, "0", "n1"]
}

test "asking evaluates nothing, and leaves the verdict and the steps" {
  var job = compared("(tick1 1, 2)", "tick2 3")
  steps = job.steps()
  expect job.difference_within(5) fails PiecesTooLarge { .. }
  expect listed(job.difference_within(6)) == ["(tick1 1, 2)", "3"]
  expect ticks() == [2] and job.run(0) == :done(:different) and job.steps() == steps
}

fn expect_pieces_just_within(
  definitions: Definitions<Constant>,
  left: Term<Constant>,
  right: Term<Constant>,
) {
  var job = definitions.compare(left, right)
  _ = job.run(2000)
  found = job.difference() else {
    expect job.difference_within(0) is none
    return
  }

  count = parts(found.left) + parts(found.right)
  expect job.difference_within(count) == found
  for limit in [0, count / 2, count - 1] {
    expect job.difference_within(limit) fails PiecesTooLarge { .. }
  }
}

test "the pieces are given just when they're within the limit" (seed: u32) {
  var sampler = Sampler.new(seed, has_waiting: each(false, true))
  for _ in 0..20 {
    left = sampler.function_of(sampler.term())
    right = if sampler.below(2) == 0 { sampler.nearly(left) } else { sampler.term() }
    expect_pieces_just_within(sampler.world().definitions, left, right)
  }
}

test "pieces that contain themselves are given just when they're within the limit" (seed: u32) {
  var sampler = Sampler.new(seed)
  for _ in 0..5 {
    knotted = parsed(sampler.knotted_text())
    expect_pieces_just_within(sampler.knotted_world().definitions, knotted, parsed("0"))

    (world, text) = sampler.linked_world(1 + sampler.below(3))
    expect_pieces_just_within(world.definitions, parsed("0"), parsed(text))
  }
}

test "a large part of a value that contains itself counts once" {
  large = "(1, ".repeat(100) + "1" + ")".repeat(100)
  definitions = defined(["ring = (0, let back = ring.2; (back, \\x. (back, {large})))"])
  expect_pieces_just_within(definitions, parsed("add ring.2.1 0"), parsed("0"))
}

test "refusing pieces that hold many unevaluated tables doesn't write them all" {
  table = "(n, ".repeat(400) + "n" + ")".repeat(400)
  gather = "gather = \\n. \\acc. if n (gather (add n -1) ({table}, acc)) acc"
  job = compared("gather 400 0", "0", defined([gather]))
  bytes = sim.bytes_allocated(() => {
    expect job.difference_within(1000) fails PiecesTooLarge { .. }
  })

  expect bytes < 500_000
}

// A term in which `acc` is deep inside, wrapped in one or two kinds of part.
fn Sampler.bulk(edit self, levels: Int) -> Text {
  wrappings = [
    ("(n, ", ")"),
    ("(", ", unknown)"),
    ("(f ", ")"),
    ("(", " 1)"),
    (`(\y. `, ")"),
    ("", ".1.2"),
  ]

  (a, b) = (wrappings[@below(wrappings.size)], wrappings[@below(wrappings.size)])
  "{a.0}{b.0}".repeat(levels) + "acc" + "{b.1}{a.1}".repeat(levels)
}

// A comparison in which a loop has piled up large terms that it never evaluated. They may be in
// either piece, and in a value that contains itself.
fn Sampler.gathered(edit self) -> Comparison<Constant> {
  bulk = @bulk(100 + @below(50))
  held = match @below(4) {
    0 => "(gather (add n -1) {bulk})"
    1 => "(let rest = ({bulk}, 0); if rest.2 0 (gather (add n -1) rest))"
    2 => "(let rest = succ {bulk}; if (fold 1 (\\x. 1) rest) (gather (add n -1) rest) 0)"
    else => "(gather (add n -1) (\\y. {bulk}))"
  }

  turns = 200 + @below(200)
  lines = [
    "gather = \\n. \\acc. if n {held} (0, acc)",
    "ring = (0, let back = ring.2; (back, gather {turns} back))",
  ]

  large = if @below(2) == 0 { "gather {turns} 0" } else { "add ring.2.1 ring.2.2" }
  (left, right) = if @below(2) == 0 { (large, "0") } else { ("0", large) }
  compared(left, right, defined(lines.map(line => line[..])))
}

test "what asking allocates goes by the limit and by what the job holds" (seed: u32) {
  var sampler = Sampler.new(seed), copies = List<Comparison<Constant>>()
  (job, limit) = (sampler.gathered(), sampler.below(3000))
  held = sim.bytes_allocated(() => copies.push(job))
  bytes = sim.bytes_allocated(() => {
    expect job.difference_within(limit) fails PiecesTooLarge { .. }
  })

  expect bytes < 5 * held + 500 * limit
}
