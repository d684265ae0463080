# Notes

## Open questions
SPEC.md is silent on these. Each has the answer that the package gives today.
- **Is `\x. f x` the same as `f`, or `(first p, second p)` the same as `p`?** No. Terms are the same when they reduce to the same form, apart from the names of parameters. There's no eta rule.
- **Is a definition that's kept folded the same as its body?** No. It's an unknown, which is the same only as itself, so "different" means "different unless more is unfolded".

## Rules that must always hold
1. The answer that I get is the one that substituting by hand would give.
2. An argument that isn't needed is never evaluated.
3. An argument is evaluated at most once, however often it's used.
4. No variable is ever captured.
5. A run never takes more steps than its fuel, and running out says "undecided" and nothing else.
6. However I split the fuel, I get the answer of one uninterrupted run.
7. A definition that I keep folded is never unfolded.
