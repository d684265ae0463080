# normalize
Reduces terms made of functions, pairs, named definitions and your own constants, for type checkers and configuration tools. It can stop at a term's outermost form, normalize it fully, or compare two terms piece by piece. Evaluation is lazy and shared, and runs on fuel, so a term that never ends can't hang your program.

Add it with `stet add DIR scope/normalize`, where DIR is this folder.

```stet
import scope/normalize { Definitions, Operand, Primitive, Reduction, Term }
import scope/normalize { apply, constant, function, name }

type Arithmetic = number(Int) | add

Arithmetic is Primitive {
  fn arity(self) -> Size { if self is :add { 2 } else { 0 } }
  fn is_strict(self, _position: Size) -> Bool { true }

  fn reduce(self, operands: [Operand<Arithmetic>]) -> Reduction<Arithmetic>? {
    [:constant(:number(a)), :constant(:number(b))] = operands else return none
    :constant(:number(try a.checked_add(b)))
  }
}

fn main() {
  // double = \n. add n n
  var definitions = Definitions<Arithmetic>.new()
  definitions.define("double", function("n", apply(apply(constant(:add), name("n")), name("n"))))

  term: Term<Arithmetic> = apply(name("double"), constant(:number(21)))
  var job = definitions.normal_form(term)
  match job.run(1000) {
    :done(result) => Console.print("{result}")  // number(42)
    :undecided => Console.print("undecided")  // Another run would carry on from here.
  }

  var comparison = definitions.compare(term, constant(:number(42)))
  if comparison.run(1000) == :done(:same) { Console.print("the same") }
}
```

demo/ is a longer tour, with an `if`, recursion and a parser for terms such as `\f. (f x, p.1)`. Build it with `stet build demo/main.stet -o tmp/demo`, and run `tmp/demo`.

## The calls
| Call | What it does |
|-|-|
| `name`, `constant`, `function`, `apply`, `pair`, `first`, `second` | Build a Term. To take one apart, match on the cases with the same names. |
| `definitions.define(name, body)` | Adds a definition. They may be recursive and come in any order, but a name is defined only once. |
| `definitions.outermost_form(term)` | Starts a job that stops at a function, a pair, a constant or something that's stuck (weak head normal form). |
| `definitions.normal_form(term)` | Starts a job that reduces everywhere. |
| `definitions.compare(left, right)` | Starts a job whose answer is `:same` or `:different`. It works from the outside in and from left to right, and stops at the first difference. Two pieces that are both written as one definition's name are the same, without evaluating it. |
| `job.run(fuel)` | Takes at most that many steps, and returns `:done(answer)` or `:undecided`. Call it again to resume. |
| `job.steps()` | The fuel that it has used. |

- **Names.** A name means the nearest parameter that has it, or else the definition, or else an unknown, so terms may be open. A result renames a parameter that would capture another name, as in `\y1. y`.
- **Unfolding.** Each of the three jobs takes a last argument, which is `:all` (the default), `:only(names)` or `:except(names)`, with a Set of names. A definition that's kept folded is treated as an unknown. Keep a recursive one folded if it may be applied to an unknown, since unfolding it then never ends.
- **Primitives.** Your constants meet the trait `Primitive`. An operation says which arguments to evaluate, sees which constants they came to, and replies with a constant, one of its arguments, or applications and pairs of those. See core/primitive.stet.
- **Size.** A job takes some 30 to 100 million steps a second, and frees what it can't reach any more. Terms may be millions of levels deep, but `==` on them recurses, so use `compare` for those. A result holds each shared part once, so printing it, or passing it to `define`, can take exponentially longer than finding it did.

## What's proved
The proofs are checked for the demo's constants or for a sample type, and suppose that an operation's reply depends only on its operands.
- A run never takes more steps than its fuel, and is undecided only when it has used all of it. A finished job keeps its answer.
- Two runs leave the same job, and give the same outcome, as one run with all of their fuel.
- No step of the machine makes an argument that it has started unevaluated again, or changes a value. A collection leaves each cell as it was, or frees it. That every use of an argument gets the same cell, and that only unreachable cells are freed, is only tested.
- The name that's chosen for a result's parameter differs from those in its list of enclosing parameters and its list of global names. That those lists are complete, so that nothing is captured, is only tested.

## What's only tested
Random terms are run against a plain reducer that substitutes by hand (tests/model.tests). They check the answers of all three jobs, with some definitions folded, and that the first two evaluate just the arguments that they need, and none twice. A comparison is checked to evaluate nothing that the plain reducer's doesn't, which includes a definition that's compared with itself. That it evaluates nothing twice is checked by examples. test/large.stet runs terms that are a million levels deep.

The machine's indexes are checked at run time. An operation that names an argument that it doesn't have causes a panic.
