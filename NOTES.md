# Notes

## Open questions
None.

## Rules that must always hold
1. The answer that I get is the one that substituting by hand would give. So no variable is ever captured, and two terms with different normal forms are never called the same.
2. An argument that isn't needed is never evaluated. One that's waited for counts as needed.
3. An argument is evaluated at most once, however often it's used.
4. A run never takes more steps than its fuel, and running out says "undecided" and nothing else.
5. However I split the fuel, I get the answer of one uninterrupted run.
6. A definition that I keep folded is never unfolded.
7. Comparing a definition with itself never evaluates it.
8. A job gives the same answer, in the same steps, whatever is defined, or added to the names that it was given, after it starts.
9. A `define` that fails leaves no trace.
10. A waiting definition never unfolds on a stuck argument that it waits for. Unless it's kept folded, a needed call always unfolds when all of those are known.
11. A comparison gives two pieces just when its verdict is "different" and they're within the limit, if I give one. They're those of the first difference.
12. Asking for the pieces evaluates nothing, and leaves the comparison as it was. With a limit, it takes time and memory at most in proportion to the limit plus what the job already holds.
13. No parameter around a difference has the name of anything that was defined when the comparison started.
14. Twice the fuel takes about twice the time, whatever the term.
15. A job doesn't pay for names that it never meets, whether they're in a Names that it's given or are those of numbered definitions.

## Other rules

### Evaluating
- A definition's body is evaluated at most once in a job, and both sides of a comparison share it. Jobs share no work with each other.
- A definition that needs its own value, such as `a = a`, is a loop like any other, and stays undecided.
- A term that makes no sense, such as `(1, 2) 3`, isn't an error. It stays as it is, as does an application that `reduce` declines.
- An operation's strict arguments are all evaluated, from left to right, once it has all of its arguments and not before.
- Fuel pays for reading a job's terms in, even their unused arguments, and for writing its result out, as well as for evaluation. An operation's `reduce` is one step, however long it takes. Each argument that a call waits for takes fuel, and so does each one that it passes to the body. `define` takes none.

### Waiting
- A definition may wait for any position, whatever its body is. A call is decided as soon as it reaches the highest one, however the name and the arguments got there. One that stays goes on staying when it's given more arguments.
- Calls that share their first arguments, as in `(\v. (v 1, v 2)) (Vec T)`, share those arguments and the body, but each applies the body to them again.

### Writing results and pieces
- A parameter gets a number after its name if the name is taken, even where nothing would be captured. It's taken if the job's terms or any body use it as a global name, or if an enclosing parameter has it where the function is first written. Rule 13 is only for the parameters around a difference, so one inside a result or a piece may have an unused definition's name. Within a job, the numbers count up from 1, past any that are taken, though neither of two pieces affects the names in the other. Where a definition has or uses such a numbered name, the count may leap to any free number, which depends on all the names that are defined or used, and on their order.
- A shared part keeps its parameters' names where it's used again, so one can repeat the name of an enclosing parameter that it doesn't use. `(\f. (f, \x. f)) (\x. x)` normalizes to `(\x. x, \x. \x. x)`.
- In an outermost form, an argument that was evaluated on the way appears as its value, and a definition that's passed as an argument keeps its name.
- A value that contains itself appears in an outermost form as `(\self. self self) (\self. …)`, with `self self` for each repeat, and all of that counts toward a limit on the pieces. Values that contain each other share one such term, whose `…` has them in nested pairs, and each is picked out by `.1` and `.2`. The outermost form itself is never written that way.

### Comparing
- Terms are the same when they reduce to the same form, apart from the names of parameters. There's no eta rule, so `\x. f x` differs from `f`, and `(p.1, p.2)` from `p`.
- Rule 7 applies wherever a comparison comes to two pieces that are both written as the definition's name alone: the whole terms, the bodies of functions, the parts of pairs or the arguments of an unknown or of a call that stays. A parameter with that name is still a parameter. A piece that has to be reduced before it comes to the name, such as `(\x. x) big`, may evaluate the definition. A call isn't skipped, so `factorial n` against itself stays undecided unless `factorial` waits for its argument or is kept folded. If it waits, the call is decided before it's compared, so `factorial big` against itself evaluates `big`.
- A comparison may say "the same" of terms that have no normal form. Values that contain themselves are the same if no piece of them differs, and their first difference is the first that's met without going around again. With `a = (a, 1)` and `b = (b, 2)`, `a` against `b` gives `1` and `2`.
- Two applications are compared by their heads and their numbers of arguments before any argument, so `f 1 2` against `f 3` gives those two, and not `1` and `3`.
- Pieces are widened to their own applications wherever they stand, so `(f a).1` against `(g a).1` gives `f a` and `g a`. The parts of a pair aren't applied when the pair is, so `(1, 2) a` against `(1, 3) a` gives `2` and `3`.
- Comparing one function with two others calls it twice, so its body is evaluated twice.
