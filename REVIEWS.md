# Reviews

## 2027-01-07, at 448e7ed
No verdict or normal form was wrong. Two bugs take minutes where seconds would do, and a small one is in the names of the pieces. Times are from `stet build`, on a noisy machine.

### Bugs, worst first
1. **Each job is slowed by every name that's kept folded, even if it uses none of them.**
   - **Input:** Define `lemma0` to `lemma99999` as numbers, and build one `:except(names)` of them all, once, as a type checker would for its opaque lemmas. Compare `add 1 1` with `2` 100,000 times, passing that same value each time.
   - **Right:** `:same` each time, in a second or so in all. Each job takes 30 steps, and with `:all` the same loop takes 0.12 s. The ticket on defining (c6338d3) has this many definitions and jobs, and says "Starting a job stays cheap".
   - **Seen:** 116 s. With 20,000 names and jobs it takes 3.8 s, or 3.0 s with `:only(names)`.
2. **Renaming one parameter is slowed by every numbered global name like it.**
   - **Input:** Define `const` as `\a. \x. a`, and `x0` as `0`. For i from 1 to 50,000, define `x<i>` as `add 1 x<i-1>`, and then normalize `\x. const x` with a fuel of 100.
   - **Right:** Under a second in all. Each job takes 29 steps and uses no `x<i>`, and README.md says that steps are short, so that fuel limits time. With the definitions called `d<i>` it takes 0.15 s.
   - **Seen:** 386 s, or 26 s for 20,000. The last job gives `\x. \x50000. x`, and one of its steps takes 15 ms.
3. **A parameter around a difference can have the name of a definition.**
   - **Input:** Define only `n`, as `5`. Compare `\n. Vec T n` with `\k. Vec T 5`, and ask for the difference.
   - **Right:** `n1` and `5`, with the parameter `n1`. README.md says that a parameter gets a number if its name is "also a global name", and NOTES.md that none has "a global name of either term or of a definition".
   - **Seen:** `n` and `5`, with the parameter `n`. Given those two pieces, `compare` says `:same`. Against `\k. List T` the left piece is `Vec T n`, which then normalizes to `Vec T 5`. After defining an unrelated `other` as `n`, the parameter is `n1`.
   - NOTES.md's rule for results counts only the names that are used, which is harmless where the result holds the function. If the owner wants that for pieces too, it's the two sentences above that are wrong.

### Known gaps, for the owner to decide
README.md names both. In each, little fuel still lets a user's terms use up a type checker's memory as it reports a mismatch.
- **Should `difference()` have a limit?** Define `go` as `\n. \acc. if n (go (add n -1) (f acc BIG)) (acc, 0)`, where BIG is 1,000 nested pairs of `n`. `go 50000 nil` against `0` is `:different` in 1.6 million steps, 0.05 s and 11 MB. Asking for the pieces then takes 5 s and 2.5 GB, and the caller can't tell beforehand.
- **Should printing have one?** `let x = (x, x);` written 24 times before `x`, against `0`, is `:different` in 207 steps. Printing its left piece, as README.md's example does, gives 84 MB, and each further `let` doubles that.

### What was tried, and held
- The ticket's terms, with a loop under `.1`, names that look like generated ones (`x1`, `x11`, `self`, `draft`), and a definition that waits for position 2^56.
- 180,000 random jobs of all three kinds, with recursive, folded and waiting definitions, against a new reducer that substitutes by hand. It gave up on 39,000, and agreed on all the rest, among them 32,000 differences and 3,400 answers that contain themselves. Outermost forms and pieces were checked by their heads, and by what they reduce to, six levels deep. Each comparison was also copied and run seven steps at a time, with the same verdict, steps and pieces.
- Seven shapes of term, each a million deep, through all three jobs, `difference()` and printing. A ring of 30,000 values, written out and evaluated again. Comparisons of up to 750 million steps.
