# normalize
This package finds out what an expression with functions in it comes to, and whether two expressions come to the same thing. A type checker needs that to compare types such as `Vec T (add 1 1)` and `Vec T 2`, and a configuration tool needs it to simplify what its users write.

You give it *terms*, which are made of functions, applications, pairs, names and your own constants. It evaluates an argument only if that's needed, and then only once. It works in steps, and you say how many it may take, so a term that never ends can't hang your program.

## A first example
Add the package to your program with `stet add DIR scope/normalize`, where DIR is this folder. Then put this in src/main.stet, and run it with `stet run src/main.stet`. It defines `double`, reduces `double 21`, and compares that with two numbers.

```stet
import scope/normalize { Definitions, Operand, Primitive, Reduction, Term }
import scope/normalize { apply, constant, function, name }

type Arithmetic = number(Int) | add

Arithmetic is Primitive {
  fn arity(self) -> Size { if self is :add { 2 } else { 0 } }
  fn is_strict(self, _position: Size) -> Bool { true }

  fn reduce(self, operands: [Operand<Arithmetic>]) -> Reduction<Arithmetic>? {
    [:constant(:number(a)), :constant(:number(b))] = operands else return none
    :constant(:number(try a.checked_add(b)))
  }
}

fn main() {
  // double = \n. add n n
  var definitions = Definitions<Arithmetic>.new()
  definitions.define("double", function("n", apply(apply(constant(:add), name("n")), name("n"))))

  term: Term<Arithmetic> = apply(name("double"), constant(:number(21)))
  var job = definitions.normal_form(term)
  match job.run(1000) {
    :done(result) => Console.print("{result}")  // number(42)
    :undecided => Console.print("undecided")  // Another run would carry on from here.
  }

  var comparison = definitions.compare(term, constant(:number(42)))
  if comparison.run(1000) == :done(:same) { Console.print("the same") }

  var mismatch = definitions.compare(constant(:number(7)), term)
  _ = mismatch.run(1000)
  pieces = mismatch.difference_within(1000) catch _ {
    return Console.print("they differ, in pieces that are too large to show")
  }

  if pieces is some(found) {
    Console.print("expected {found.left}, found {found.right}")  // number(7) and number(42)
  }
}
```

It prints:

```
number(42)
the same
expected number(7), found number(42)
```

The folder demo/ has a longer tour, with an `if`, recursion and a parser for terms. Build it with `stet build demo/main.stet -o tmp/demo`, and run `tmp/demo`.

## Words used here
Terms are shown as the package prints them. `\x. body` is a function, `f a` is an application, `(a, b)` is a pair, and `p.1` and `p.2` are the parts of a pair.

- A **job** reduces one term or compares two. Its **fuel** is the number of steps that you let it take. If that runs out, the job is *undecided*, and you can resume it with more.
- An **unknown** is a name that's neither a parameter nor a definition. Terms may have unknowns in them. Definitions and unknowns are both *global* names.
- To **unfold** a definition is to replace its name with its body. A definition that you keep **folded** is never replaced, and is treated as an unknown.
- A term is **stuck** if nothing more can be done to its outside, though it isn't a function, a pair or plain data. If `n` is an unknown, then `n`, `n.1` and `add n 1` are all stuck.
- A term's **outermost form** is what it comes to when it's reduced just until it's a function, a pair, a constant or something that's stuck. That's also called its weak head normal form. Its **normal form** is what it comes to when it's reduced everywhere.

## The calls
| Call | What it does |
|-|-|
| `name`, `constant`, `function`, `apply`, `pair`, `first`, `second` | Build a Term. To take one apart, match on the cases with the same names. |
| `definitions.define(name, body)` | Adds a definition. They may be recursive and come in any order, but a name is defined only once. It fails with `AlreadyDefined` if the name is taken, or else with `TooManyParts` if the body is over the limit. |
| `definitions.define(name, body, waits_for: [0, 2])` | Does the same, for a definition that waits for the arguments at those positions. See Recursion, below. |
| `definitions.outermost_form(term)` | Starts a job that finds the term's outermost form. |
| `definitions.normal_form(term)` | Starts a job that finds the term's normal form. |
| `definitions.compare(left, right)` | Starts a job whose answer is `:same` or `:different`. It works from the outside in and from left to right, and stops at the first difference. Two pieces that are both written as one definition's name are the same, without evaluating it. |
| `job.run(fuel)` | Takes at most that many steps, and returns `:done(answer)` or `:undecided`. Call it again to resume. |
| `job.steps()` | Returns the fuel that the job has used. |
| `comparison.difference_within(limit)` | Returns the two pieces that differ, once a run has said `:different`, and otherwise none. It fails with `PiecesTooLarge` if they have more parts than the limit. See below. |
| `comparison.difference()` | Does the same with no limit, for terms that you trust. |

- **Names.** A name means the nearest parameter that has it, or else the definition, or else an unknown. A result renames a parameter that would capture another name, as in `\y1. y`. If the definitions have numbered names like it, it may get any number that's free.
- **Primitives.** Your constants meet the trait `Primitive`. An operation says which arguments to evaluate, sees which constants they came to, and replies with a constant, one of its arguments, or applications and pairs of those. See core/primitive.stet. Constants are compared by `==`, so a NaN differs from another NaN. They're copied at each use, so keep a large text in a `Frozen`.
- **Depth.** Terms may be millions of levels deep, but `==` on those overflows the stack, so use `compare`.
- **Shared results.** A result holds each shared part once, or a few times if the part contains itself. Printing it, defining it or passing it to another job goes through a part at each use, which can take exponentially longer than finding it did. The job is limited by its fuel and `define` by its limit. Nothing limits printing, though pieces from `difference_within` have no more parts than you allowed.
- **Defining** takes time and memory by the size of the body and of `waits_for`, and by the logarithm of what's already defined, whatever jobs or copies of the definitions exist. They all share what they have in common, and none of them sees a later definition.
- **The limit on a body** is 10,000,000 parts, unless you pass another as `define`'s third argument, `limit`. Each name, constant, function, application, pair, `.1` and `.2` is one part, and a shared part counts at each use. A refusal reads `big has more than 10000000 parts`, and takes time and memory at most in proportion to the limit. A body that's accepted takes about 40 bytes for each part, and a copy of each name at each use. So if your users write the terms, limit the length of their names too.

## Choosing fuel
Fuel is the only limit on a job's time and memory, so choose it by how much of each you can spare. The figures here are measurements from one machine, and not promises.

A job takes some 30 to 100 million steps a second, or a few million once it holds millions of parts.

A job frees what it can't reach any more, but some terms hold more with every step. With `a` defined as `\x. a`, normalizing `a` on 10 million fuel took about 2 GB, or some 200 bytes a step. At that rate, a million fuel buys about 200 MB. What counts is the fuel of all of a job's runs together, and long names or large constants can take more.

An argument that's passed on unevaluated keeps its surroundings alive, which are all the arguments that were in scope where it was written. With `go` defined as `\n. \k. if n (go (add n -1) 0) k`, normalizing `go 10000000 0` took 1.6 GB, because each new `0` keeps the `k` before it. With `k` in place of the inner `0`, it took under 30 MB.

## Keeping definitions folded
A job unfolds every definition that it needs, unless you say otherwise. One that you keep folded is treated as an unknown, so it's `:different` from its own body. To choose them, import `Names`, and pass one to any of the three jobs as `except` or as `only`:

```
var lemmas = Names.new()
lemmas.add("lemma1")
var job = definitions.compare(left, right, except: lemmas)  // Keeps these folded.
var other = definitions.normal_form(term, only: lemmas)  // Unfolds nothing else.
lemmas.add("lemma2")  // This changes neither job.
```

- **Jobs and copies share a Names,** so starting a job costs the same however many it has. `add` and `has` take time by the logarithm of their number, whatever jobs or copies exist.
- **For a few names,** you can pass `:only(set)` or `:except(set)` after the terms, with a Set. Each job gets its own copy of that. The default is `:all`.
- **If you give more than one of these,** a definition unfolds only if they all allow it.

## Which pieces differ
`comparison.difference_within(limit)` returns a `Difference { left, right, parameters }` for the first difference. Asking takes no fuel, evaluates nothing and changes nothing, so you can ask at any time, and as often as you like.

| Left term | Right term | `left` | `right` | `parameters` |
|-|-|-|-|-|
| `(1, (add 1 1, 3))` | `(1, (5, 4))` | `2` | `5` | |
| `g (f a) 1` | `g (h a) 2` | `f a` | `h a` | |
| `p.1 a` | `q.1 a` | `p` | `q` | |
| `\x. \y. f x y` | `\u. \v. f u u` | `y` | `x` | `x`, `y` |
| `\x. x` | `\y. x` | `x1` | `x` | `x1` |

- **The pieces** are written as outermost forms are, with their parts as they stand. If they're being applied to arguments, you get the whole applications.
- **The parameters** are those of the functions around the pieces, with the outermost first, whether they're used or not. Each has the left term's name in both pieces, with a number after it if that's also an earlier parameter's, a global name that a term or a body uses, or the name of anything that was defined when the comparison started.
- **The limit** is on the parts of both pieces together, counted as for a body, so a shared part counts at each use. The list of parameters doesn't count. Over the limit, the call fails with `PiecesTooLarge`, and you can ask again with a larger one. Either way, it takes time and memory at most in proportion to the limit plus what the job already holds.
- **`difference()` has no limit.** It always ends, and shared parts stay shared. But each unevaluated argument is written in full, so at worst it takes time and memory by the job's steps times the size of the largest term or definition.

## Recursion
An ordinary recursive definition that's applied to an unknown unfolds for ever. So have it wait for the arguments that it recurses on, as the demo does:

```
definitions.define("Vec", parse(`\A. \n. if n (Prod A (Vec A (add n -1))) Unit`), waits_for: [1])
```

`(Vec T 2, Vec T n)` then normalizes to `(Prod T (Prod T Unit), Vec T n)`. Positions count from 0, and may repeat or come in any order. With none, the definition is an ordinary one.

- **Deciding.** The name doesn't unfold alone, or with too few arguments to reach its highest position. Once a call has that many and is needed, the arguments that it waits for are reduced to their outermost forms, from left to right, as far as the first that's stuck. If all are known, the call is the body applied to all of its arguments. Otherwise it stays, and doesn't evaluate the body.
- **Known** means a function, a pair, or a constant whose `arity` is 0, with or without arguments, such as `3` or `succ n`. Anything else is stuck, such as `n`, `p.1`, `add n 1`, `add 1` or a call that stays.
- **A call that stays** is like an unknown with arguments, to all three jobs and to your operations. It's the same only as another with the same name and arguments, and differs from its own body written out.
- **Keeping it folded wins.** It's then an unknown, and waits for nothing.
- **Waiting doesn't promise that a job ends.** Normalizing `Vec T -1` never does, and nor does a call that waits for an argument that loops. Those stay `:undecided`.

## What's proved
The compiler proves these rules for all terms and any type of constants. It supposes that your `arity`, `is_strict` and `reduce` return, and depend only on their arguments. The rules are about the answers that a job gives, so they don't show that it ever finishes, or that it doesn't panic. To reduce a term "by hand" is to substitute each argument unevaluated, and share nothing.

- **A normal form is the one that reducing by hand gives,** with no variable captured and no folded definition unfolded. That covers all that happens between the term that you pass and the term that you get, including your operations' replies and waiting definitions.
- **Two terms are called the same only if reducing both by hand, piece by piece, would never find a difference.**
- **A comparison has pieces just when it has said `:different`,** and asking for them evaluates nothing. With a limit, you then get either pieces that are within it or `PiecesTooLarge`.
- **No name in a difference's `parameters` was defined when the comparison started.**
- **By hand, a waiting definition never unfolds while an argument that it waits for is missing or stuck.** Unless it's kept folded, it always unfolds when all of those are known. So normal forms and `:same` follow that rule too.
- **Every job treats a folded name as an unknown,** whether it's given a Set or a Names.
- **A run never takes more steps than its fuel,** and is undecided only when it has used all of it. A finished job keeps its answer. Two runs leave the same job, and give the same outcome, as one run with all of their fuel.
- **A stored argument is evaluated at most once.** Every use of a parameter leads to the argument that its function was given, and every use of a definition to one body for the whole job.
- **An argument is evaluated only when its value is asked for.** An operation asks only for those that it's strict in, and deciding a call only for those that its definition waits for.
- **A comparison skips two pieces that are one stored definition,** without evaluating it.
- **Freeing memory never loses or changes anything that the job can still reach.**
- **`define` refuses just what it should.** It fails with `AlreadyDefined` just when the name is taken, and with `TooManyParts` just when the name is free and the body has more parts than the limit. A failure leaves the definitions exactly as they were. A success keeps just the body and the positions that you gave, and changes no other definition.

To check the proofs, run `stet prove --thorough`. To read them, start with proved.stet, and with core/meaning.stet for what "by hand" means.

## What's only tested
These are tested and not proved. Most are checked on random terms, against two slow, plain reducers, and the rest by examples.

- An outermost form is right, captures nothing and leaves its parts as they stand.
- Terms that are called `:different` really do differ.
- A comparison that needs a piece that loops, such as `loop` against `1`, stays undecided. The proof would allow `:same` there, since a loop shows no difference.
- A comparison skips any two pieces that are both written as one definition's name.
- The pieces that you get are those of the first difference, with the right parameters and nothing captured. A limit refuses only pieces that are over it.
- A job as a whole never asks for an unused argument, and never stores a second copy of one. So it evaluates just what it needs, and nothing twice.
- A job's answer and steps don't depend on what's defined, or added to its Names, after it starts.
- Parameters are numbered as this page says, and terms are built and printed correctly.
- A job frees all that it can't reach.
- Terms that are a million levels deep work, and so do calls with a million arguments.
- Time and memory grow as this page says. In particular, a job's time goes by its fuel, a refusal's cost goes by its limit, and a job doesn't pay for names that it never meets.

To run the tests, use `stet test --thorough --scripts`.

A few things are checked as a job runs, and cause a panic if they fail. One is that your operation names only arguments that it has. The others could fail only through a bug in the package: that its indexes are in range, and that it doesn't evaluate or add to anything that it has freed.
