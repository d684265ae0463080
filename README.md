# normalize
Reduces terms made of functions, pairs, named definitions and your own constants, for type checkers and configuration tools. It can stop at a term's outermost form, normalize it fully, or compare two terms piece by piece. Evaluation is lazy and shared, and runs on fuel, so a term that never ends can't hang your program.

Add it with `stet add DIR scope/normalize`, where DIR is this folder.

```stet
import scope/normalize { Definitions, Operand, Primitive, Reduction, Term }
import scope/normalize { apply, constant, function, name }

type Arithmetic = number(Int) | add

Arithmetic is Primitive {
  fn arity(self) -> Size { if self is :add { 2 } else { 0 } }
  fn is_strict(self, _position: Size) -> Bool { true }

  fn reduce(self, operands: [Operand<Arithmetic>]) -> Reduction<Arithmetic>? {
    [:constant(:number(a)), :constant(:number(b))] = operands else return none
    :constant(:number(try a.checked_add(b)))
  }
}

fn main() {
  // double = \n. add n n
  var definitions = Definitions<Arithmetic>.new()
  definitions.define("double", function("n", apply(apply(constant(:add), name("n")), name("n"))))

  term: Term<Arithmetic> = apply(name("double"), constant(:number(21)))
  var job = definitions.normal_form(term)
  match job.run(1000) {
    :done(result) => Console.print("{result}")  // number(42)
    :undecided => Console.print("undecided")  // Another run would carry on from here.
  }

  var comparison = definitions.compare(term, constant(:number(42)))
  if comparison.run(1000) == :done(:same) { Console.print("the same") }

  var mismatch = definitions.compare(constant(:number(7)), term)
  _ = mismatch.run(1000)
  pieces = mismatch.difference_within(1000) catch _ {
    return Console.print("they differ, in pieces that are too large to show")
  }

  if pieces is some(found) {
    Console.print("expected {found.left}, found {found.right}")  // number(7) and number(42)
  }
}
```

demo/ is a longer tour, with an `if`, recursion and a parser for terms such as `\f. (f x, p.1)`. Build it with `stet build demo/main.stet -o tmp/demo`, and run `tmp/demo`.

## The calls
| Call | What it does |
|-|-|
| `name`, `constant`, `function`, `apply`, `pair`, `first`, `second` | Build a Term. To take one apart, match on the cases with the same names. |
| `definitions.define(name, body)` | Adds a definition. They may be recursive and come in any order, but a name is defined only once. It fails with `AlreadyDefined` if the name is taken, or else with `TooManyParts` if the body is over the limit. |
| `definitions.define(name, body, waits_for: [0, 2])` | The same, for a definition that waits for the arguments at those positions. See Recursion, below. |
| `definitions.outermost_form(term)` | Starts a job that stops at a function, a pair, a constant or something that's stuck (weak head normal form). |
| `definitions.normal_form(term)` | Starts a job that reduces everywhere. |
| `definitions.compare(left, right)` | Starts a job whose answer is `:same` or `:different`. It works from the outside in and from left to right, and stops at the first difference. Two pieces that are both written as one definition's name are the same, without evaluating it. |
| `job.run(fuel)` | Takes at most that many steps, and returns `:done(answer)` or `:undecided`. Call it again to resume. |
| `job.steps()` | The fuel that it has used. |
| `comparison.difference_within(limit)` | The two pieces that differ, once a run has said `:different`, and otherwise none. It fails with `PiecesTooLarge` if they have more parts than the limit. See below. |
| `comparison.difference()` | The same with no limit, for terms that you trust. |

- **Names.** A name means the nearest parameter that has it, or else the definition, or else an unknown, so terms may be open. A result renames a parameter that would capture another name, as in `\y1. y`. If the definitions have numbered names like it, it may get any number that's free.
- **Unfolding.** Each of the three jobs can keep some definitions folded. One that's kept folded is treated as an unknown, so it's `:different` from its own body. See below.
- **Primitives.** Your constants meet the trait `Primitive`. An operation says which arguments to evaluate, sees which constants they came to, and replies with a constant, one of its arguments, or applications and pairs of those. See core/primitive.stet. Constants are compared by `==`, so a NaN differs from another NaN. They're copied at each use, so keep a large text in a `Frozen`.
- **Size.** A job takes some 30 to 100 million steps a second, or a few million once it holds millions of parts, and frees what it can't reach any more. Terms may be millions of levels deep, but `==` on those overflows the stack, so use `compare`.
- **Shared results.** A result holds each shared part once, or a few times if the part contains itself. Printing it, defining it or passing it to another job goes through a part at each use, which can take exponentially longer than finding it did. The job is limited by its fuel and `define` by its limit. Nothing limits printing, though pieces from `difference_within` have no more parts than you allowed.
- **Defining** takes time and memory by the size of the body and of `waits_for`, and by the logarithm of what's already defined, whatever jobs or copies of the definitions exist. They all share what they have in common, and none of them sees a later definition.
- **The limit on a body** is 10,000,000 parts, unless you pass another as `define`'s third argument, `limit`. Each name, constant, function, application, pair, `.1` and `.2` is one part, and a shared part counts at each use. A refusal reads `big has more than 10000000 parts`, and takes time and memory at most in proportion to the limit. A body that's accepted takes about 40 bytes for each part, and a copy of each name at each use. So if your users write the terms, limit the length of their names too.

## Keeping definitions folded
Import `Names`, and pass one to any of the three jobs as `except` or as `only`:

```
var lemmas = Names.new()
lemmas.add("lemma1")
var job = definitions.compare(left, right, except: lemmas)  // Keeps these folded.
var other = definitions.normal_form(term, only: lemmas)  // Unfolds nothing else.
lemmas.add("lemma2")  // This changes neither job.
```

- **Jobs and copies share a Names,** so starting a job costs the same however many it has. `add` and `has` take time by the logarithm of their number, whatever jobs or copies exist.
- **For a few names,** you can pass `:only(set)` or `:except(set)` after the terms, with a Set. Each job gets its own copy of that. The default is `:all`.
- **If you give more than one of these,** a definition unfolds only if they all allow it.

## Which pieces differ
`comparison.difference_within(limit)` returns a `Difference { left, right, parameters }` for the first difference. Asking takes no fuel, evaluates nothing and changes nothing, so you can ask at any time, and as often as you like.

| Left term | Right term | `left` | `right` | `parameters` |
|-|-|-|-|-|
| `(1, (add 1 1, 3))` | `(1, (5, 4))` | `2` | `5` | |
| `g (f a) 1` | `g (h a) 2` | `f a` | `h a` | |
| `p.1 a` | `q.1 a` | `p` | `q` | |
| `\x. \y. f x y` | `\u. \v. f u u` | `y` | `x` | `x`, `y` |

- **The pieces** are written as outermost forms are, with their parts as they stand. If they're being applied to arguments, you get the whole applications.
- **The parameters** are those of the functions around the pieces, with the outermost first, whether they're used or not. Each has the left term's name in both pieces, with a number after it if that's also an earlier parameter's, a global name that a term or a body uses, or the name of anything that was defined when the comparison started.
- **The limit** is on the parts of both pieces together, counted as for a body, so a shared part counts at each use. The list of parameters doesn't count. Over the limit, the call fails with `PiecesTooLarge`, and you can ask again with a larger one. Either way, it takes time and memory at most in proportion to the limit plus what the job already holds.
- **`difference()` has no limit.** It always ends, and shared parts stay shared. But each unevaluated argument is written in full, so at worst it takes time and memory by the job's steps times the size of the largest term or definition.

## Recursion
An ordinary recursive definition that's applied to an unknown unfolds for ever. So have it wait for the arguments that it recurses on, as the demo does:

```
definitions.define("Vec", parse(`\A. \n. if n (Prod A (Vec A (add n -1))) Unit`), waits_for: [1])
```

`(Vec T 2, Vec T n)` then normalizes to `(Prod T (Prod T Unit), Vec T n)`. Positions count from 0, and may repeat or come in any order. With none, the definition is an ordinary one.

- **Deciding.** The name doesn't unfold alone, or with too few arguments to reach its highest position. Once a call has that many and is needed, the arguments that it waits for are reduced to their outermost forms, from left to right, as far as the first that's stuck. If all are known, the call is the body applied to all of its arguments. Otherwise it stays, and doesn't evaluate the body.
- **Known** means a function, a pair, or a constant whose `arity` is 0, with or without arguments, such as `3` or `succ n`. Anything else is stuck, such as `n`, `p.1`, `add n 1`, `add 1` or a call that stays.
- **A call that stays** is like an unknown with arguments, to all three jobs and to your operations. It's the same only as another with the same name and arguments, and differs from its own body written out.
- **Keeping it folded wins.** It's then an unknown, and waits for nothing.
- **Waiting doesn't promise that a job ends.** Normalizing `Vec T -1` never does, and nor does a call that waits for an argument that loops. Those stay `:undecided`.

## What's proved
The proofs are checked for any type of constants, and suppose that `arity`, `is_strict` and `reduce` return, and depend only on their arguments. They're about the answers that a job gives, so they don't show that it ever finishes, or that it doesn't panic. Time and memory are only tested, including how long a step takes.

"By hand" means substituting each argument unevaluated and sharing nothing, as core/meaning.stet does. proved.stet states the first three rules, and their lemmas are in core/proofs/.
- **A normal form is the one that reducing by hand gives,** with no variable captured and no folded definition unfolded. That covers all that happens between the term that you pass and the term that you get, including your operations' replies and waiting definitions.
- **Two terms are called the same only if reducing both by hand, piece by piece, would never find a difference.** A piece that loops shows no difference, so it's only tested that `loop` against `1` stays undecided. That `:different` is right is only tested too.
- **A comparison has pieces just when it has said `:different`,** and asking for them evaluates nothing. That they're the right pieces, with the right parameters and nothing captured, is only tested.
- **With a limit, you never get pieces that are over it,** and you get either pieces or `PiecesTooLarge` just when the comparison has said `:different`. That it refuses only pieces that are over the limit is only tested.
- **No name in a difference's `parameters` was defined when the comparison started.**
- **By hand, a waiting definition never unfolds while an argument that it waits for is missing or stuck.** Unless it's kept folded, it always unfolds when all of those are known. So normal forms and `:same` follow that rule too. See core/proofs/waiting.stet.
- **Every job treats a folded name as an unknown,** whether it's given a Set or a Names. The rest of what an outermost form promises is only tested: that it's right, captures nothing and leaves its parts as they stand.
- **A run never takes more steps than its fuel,** and is undecided only when it has used all of it. A finished job keeps its answer. Two runs leave the same job, and give the same outcome, as one run with all of their fuel.
- **A stored argument is evaluated at most once.** Every use of a parameter leads to the argument that its function was given, and every use of a definition to one body for the whole job. That nothing stores a second copy of an argument is only tested.
- **An argument is evaluated only when its value is asked for.** An operation asks only for those that it's strict in, and deciding a call only for those that its definition waits for. That a job as a whole never asks for an unused argument is only tested.
- **A comparison skips two pieces that are one stored definition,** without evaluating it. That this covers every piece that's written as the definition's name is only tested.
- **Freeing memory never loses or changes anything that the job can still reach.** That all the rest is freed is only tested.
- **`define`** fails with `AlreadyDefined` just when the name is taken, and with `TooManyParts` just when the name is free and the body has more parts than the limit. A failure leaves the definitions exactly as they were. A success keeps just the body and the positions that you gave, and changes no other definition.

## What's only tested
Random terms are run against two plain reducers, with some definitions folded and some waiting.
- tests/model.tests substitutes by hand and shares nothing. It checks the answers of all three jobs, that the first two evaluate just the arguments that they need, and that a comparison evaluates no more than it does. It skips a term that it gives up on.
- tests/sharing_model.tests remembers what each argument came to, and no term is skipped. All three jobs have to give its answer and evaluate just what it does, in the same order, so nothing twice. Where it gives up, a job with less fuel has to be undecided, and on the same path. An outermost form has to match it part for part, and one that contains itself is unrolled a few times. Values that contain themselves are drawn on purpose, for outermost forms and comparisons, and however they're linked, an outermost form has to take fuel in proportion to their number.

The pieces that differ, and how many parameters are around them, have to be those that each reducer finds, and match the second's part for part. The rest of what the parameters are called is checked by examples. Random pieces, including ones that contain themselves, have to be given with a limit of just their parts, and refused with one less. What a refusal allocates has to go by the limit and by what the job holds.

Random jobs are also collected after every step, and random heaps are checked to keep just what their roots lead to. The work of a job's collections has to be in proportion to its steps, and each has to wait in proportion to all that the job holds, whatever kind of work is pending. tests/wide.tests runs operations with 200,000 arguments, test/large.stet runs terms and pieces that are a million levels deep and calls that wait for a million arguments, test/costs.stet times large refusals, 50,000 folded or numbered names and long recursions under `.1` and `.2`, and test/importer.sh releases the first example as a user would. Printing a term, and the functions that build one, are checked by examples.

Random histories define names in copies of the definitions while jobs are paused. Each job has to give the answer and take the steps of one whose definitions were left alone. What `define` allocates has to go by its body, or by the limit if it refuses. Others add to a Names between jobs. Each job has to allocate no more than one that's given a Set of just the few names that it could meet, and to give that one's answer and steps. However the definitions' names are numbered, renaming a parameter has to allocate about as much as with none.

The machine's indexes are checked at run time, and so is that it doesn't evaluate a freed cell or add to a freed environment. An operation that names an argument that it doesn't have causes a panic.
