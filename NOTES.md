# Notes

## Open questions
None.

## Rules that must always hold
1. The answer that I get is the one that substituting by hand would give.
2. An argument that isn't needed is never evaluated. One that's waited for counts as needed.
3. An argument is evaluated at most once, however often it's used.
4. No variable is ever captured.
5. A run never takes more steps than its fuel, and running out says "undecided" and nothing else.
6. However I split the fuel, I get the answer of one uninterrupted run.
7. A definition that I keep folded is never unfolded.
8. Comparing a definition with itself never evaluates it.
9. Two terms with different normal forms are never called the same.
10. A job gives the same answer, in the same steps, whatever is defined, or added to the names that it was given, after it starts.
11. A `define` that fails leaves no trace.
12. A waiting definition never unfolds on a stuck argument that it waits for. Unless it's kept folded, a needed call always unfolds when all of those are known.
13. Where no definition waits, waiting adds no step to a job.
14. A comparison gives two pieces just when its verdict is "different" and they're within the limit, if I give one. They're those of the first difference.
15. Keeping track of the pieces changes no verdict and adds no step. Asking for them evaluates nothing, and leaves the comparison as it was.
16. Asking for the pieces with a limit takes time and memory at most in proportion to the limit plus what the job already holds.
17. A job that's given a Names doesn't pay for those that it never meets.
18. Twice the fuel takes about twice the time, whatever the term.
19. No parameter around a difference has the name of anything that was defined when the comparison started.
20. Numbered definitions don't slow a job that never uses them.

## Other rules
- A definition's body is evaluated at most once in a job, and both sides of a comparison share it. Jobs share no work with each other.
- Fuel pays for reading a job's terms in and its result out, as well as for evaluation. An operation's `reduce` is one step, however long it takes. `define` takes no fuel, and nor does asking for the pieces that differ.
- A result that's passed to another job is read at each use of a shared part, even inside an unused argument, since fuel limits that.
- Sharing a large constant is up to the caller, and so is limiting the length of names. A name is one part however long it is.
- A definition that needs its own value, such as `a = a`, is a loop like any other, and stays undecided.
- A term that makes no sense, such as `(1, 2) 3`, isn't an error. It stays as it is, as does an application that `reduce` declines.
- An operation's strict arguments are all evaluated, from left to right, once it has all of its arguments and not before.
- A parameter in a result gets a number after its name if the job's term or any definition uses that as a global name, or if an enclosing parameter has it where the function is first written, even where nothing would be captured. A shared part keeps those names where it's used again, so a parameter can repeat the name of an enclosing one that it doesn't use: `(\f. (f, \x. f)) (\x. x)` normalizes to `(\x. x, \x. \x. x)`.
- Within a job, the numbers after a name count up from 1, past any that are taken. But where a definition has or uses such a numbered name, the count may leap to any free number. Which one depends on all the names that are defined or used, and on their order.
- In an outermost form, an argument that was evaluated on the way appears as its value, and a definition that's passed as an argument keeps its name. A value that contains itself appears as `(\self. self self) (\self. …)`, with `self self` for each repeat. Values that contain each other share one such term, whose `…` has them in nested pairs, and each is picked out by `.1` and `.2`. The outermost form itself is never written that way.
- Terms are the same when they reduce to the same form, apart from the names of parameters. There's no eta rule, so `\x. f x` differs from `f`, and `(p.1, p.2)` from `p`.
- There are two verdicts. A definition that's kept folded is the same only as itself, and not as its body. So "different" means "different unless more is unfolded".
- Rule 8 covers a definition's name alone, so `factorial n` against itself stays undecided unless `factorial` waits for its argument or is kept folded. A call of a waiting definition is decided before it's compared, so `factorial big` against itself evaluates `big`.
- A definition is compared with itself wherever a comparison comes to two pieces that are both written as its name: the whole terms, the bodies of functions, the parts of pairs or the arguments of an unknown or of a call that stays. A parameter with that name is still a parameter. A piece that has to be reduced before it comes to the name, such as `(\x. x) big`, may evaluate the definition.
- A comparison may say "the same" of terms that have no normal form. Values that contain themselves are the same if no piece of them differs.
- Two applications are compared by their heads and their numbers of arguments before any argument, so `f 1 2` against `f 3` gives those two, and not `1` and `3`.
- Pieces are widened to their own applications wherever they stand, so `(f a).1` against `(g a).1` gives `f a` and `g a`. The parts of a pair aren't applied when the pair is, so `(1, 2) a` against `(1, 3) a` gives `2` and `3`.
- The parameters around a difference get numbers as those in a result do, so no two have one name, and none has a global name that either term or any body uses. Rule 19 is for those parameters alone, so a function inside a piece may still have an unused definition's name for its own. `\x. x` against `\y. x` gives `x1` and `x`, with the parameter `x1`. They enclose both pieces, and neither piece affects the names in the other.
- A piece that contains itself counts toward the limit as it's written, with its `(\self. self self) (\self. …)`.
- In values that contain themselves, the first difference is the first that's met without going around again. With `a = (a, 1)` and `b = (b, 2)`, `a` against `b` gives `1` and `2`.
- Comparing one function with two others calls it twice, so its body is evaluated twice.
- A definition may wait for any position, whatever its body is. If no call ever reaches its highest one, it never unfolds.
- A call of a waiting definition is decided as soon as it reaches its highest position, however the name and the arguments got there. One that stays goes on staying when it's given more arguments.
- Calls that share their first arguments, as in `(\v. (v 1, v 2)) (Vec T)`, share those arguments and the body, but each applies the body to them again.
- A call that stays is like an unknown with arguments. A normal form normalizes all of them, an outermost form shows them as they stand, and an operation is told `:other`.
- Each argument that a call waits for takes fuel, and so does each one that it passes to the body.
