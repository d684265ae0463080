# Notes

## Open questions
SPEC.md is silent on these. Each has the answer that the package gives today.
- **Is `\x. f x` the same as `f`, or `(first p, second p)` the same as `p`?** No. Terms are the same when they reduce to the same form, apart from the names of parameters. There's no eta rule.
- **Is a definition that's kept folded the same as its body?** No. It's an unknown, which is the same only as itself, so "different" means "different unless more is unfolded".

## Rules that must always hold
1. The answer that I get is the one that substituting by hand would give.
2. An argument that isn't needed is never evaluated.
3. An argument is evaluated at most once, however often it's used.
4. No variable is ever captured.
5. A run never takes more steps than its fuel, and running out says "undecided" and nothing else.
6. However I split the fuel, I get the answer of one uninterrupted run.
7. A definition that I keep folded is never unfolded.

## Other rules
- A definition's body is evaluated at most once in a job, and both sides of a comparison share it. Jobs share no work with each other.
- A job keeps the definitions that it started with. Defining another while a job exists copies them all.
- Fuel pays for reading a job's terms in and its result out, as well as for evaluation. An operation's `reduce` is one step, however long it takes. `define` takes no fuel.
- A definition that needs its own value, such as `a = a`, is a loop like any other, and stays undecided.
- A term that makes no sense, such as `(1, 2) 3`, isn't an error. It stays as it is, as does an application that `reduce` declines.
- An operation's strict arguments are all evaluated, from left to right, once it has all of its arguments and not before.
- A parameter in a result gets a number after its name if an enclosing parameter has that name, or if the job's term or any definition uses it as a global name, even where nothing would be captured.
- In an outermost form, an argument that was evaluated on the way appears as its value, and a definition that's passed as an argument keeps its name. A value that contains itself appears as `(\self. self self) (\self. …)`.
- A comparison may say "the same" of terms that have no normal form. It doesn't evaluate a definition that's compared with itself, and values that contain themselves are the same if no piece of them differs.
- Comparing one function with two others calls it twice, so its body is evaluated twice.
