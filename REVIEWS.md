# Reviews

## 2027-01-07, at 448e7ed
No verdict or normal form was wrong. Two bugs take minutes where seconds would do, and a small one is in the names of the pieces. Times are from `stet build`, on a noisy machine.

### Bugs, worst first
1. **Each job is slowed by every name that's kept folded, even if it uses none of them.**
   - **Input:** Define `lemma0` to `lemma99999` as numbers, and build one `:except(names)` of them all, once, as a type checker would for its opaque lemmas. Compare `add 1 1` with `2` 100,000 times, passing that same value each time.
   - **Right:** `:same` each time, in a second or so in all. Each job takes 30 steps, and with `:all` the same loop takes 0.12 s. The ticket on defining (c6338d3) has this many definitions and jobs, and says "Starting a job stays cheap".
   - **Seen:** 116 s. With 20,000 names and jobs it takes 3.8 s, or 3.0 s with `:only(names)`.
2. **Renaming one parameter is slowed by every numbered global name like it.**
   - **Input:** Define `const` as `\a. \x. a`, and `x0` as `0`. For i from 1 to 50,000, define `x<i>` as `add 1 x<i-1>`, and then normalize `\x. const x` with a fuel of 100.
   - **Right:** Under a second in all. Each job takes 29 steps and uses no `x<i>`, and README.md says that steps are short, so that fuel limits time. With the definitions called `d<i>` it takes 0.15 s.
   - **Seen:** 386 s, or 26 s for 20,000. The last job gives `\x. \x50000. x`, and one of its steps takes 15 ms.
3. **A parameter around a difference can have the name of a definition.**
   - **Input:** Define only `n`, as `5`. Compare `\n. Vec T n` with `\k. Vec T 5`, and ask for the difference.
   - **Right:** `n1` and `5`, with the parameter `n1`. README.md says that a parameter gets a number if its name is "also a global name", and NOTES.md that none has "a global name of either term or of a definition".
   - **Seen:** `n` and `5`, with the parameter `n`. Given those two pieces, `compare` says `:same`. Against `\k. List T` the left piece is `Vec T n`, which then normalizes to `Vec T 5`. After defining an unrelated `other` as `n`, the parameter is `n1`.
   - NOTES.md's rule for results counts only the names that are used, which is harmless where the result holds the function. If the owner wants that for pieces too, it's the two sentences above that are wrong.

### Known gaps, for the owner to decide
README.md names both. In each, little fuel still lets a user's terms use up a type checker's memory as it reports a mismatch.
- **Should `difference()` have a limit?** Define `go` as `\n. \acc. if n (go (add n -1) (f acc BIG)) (acc, 0)`, where BIG is 1,000 nested pairs of `n`. `go 50000 nil` against `0` is `:different` in 1.6 million steps, 0.05 s and 11 MB. Asking for the pieces then takes 5 s and 2.5 GB, and the caller can't tell beforehand.
- **Should printing have one?** `let x = (x, x);` written 24 times before `x`, against `0`, is `:different` in 207 steps. Printing its left piece, as README.md's example does, gives 84 MB, and each further `let` doubles that.

### What was tried, and held
- The ticket's terms, with a loop under `.1`, names that look like generated ones (`x1`, `x11`, `self`, `draft`), and a definition that waits for position 2^56.
- 180,000 random jobs of all three kinds, with recursive, folded and waiting definitions, against a new reducer that substitutes by hand. It gave up on 39,000, and agreed on all the rest, among them 32,000 differences and 3,400 answers that contain themselves. Outermost forms and pieces were checked by their heads, and by what they reduce to, six levels deep. Each comparison was also copied and run seven steps at a time, with the same verdict, steps and pieces.
- Seven shapes of term, each a million deep, through all three jobs, `difference()` and printing. A ring of 30,000 values, written out and evaluated again. Comparisons of up to 750 million steps.

## 2027-01-07, a second look, at 71ad640
No answer was wrong. One more bug takes minutes where seconds would do. The code hasn't changed since the review above, so its bugs and gaps are still open. Times are from `stet build`, on a noisy machine.

### Bug
1. **A recursion under `.1` or `.2` takes time by the square of its steps, so fuel is a poor limit on time.**
   - **Input:** Define `f` as `\x. (f x).1`, and normalize `f 0` with a fuel of 500 million.
   - **Right:** `:undecided` in seconds. README.md lets a large job take slower steps, but says that the work of its collections has to be in proportion to its steps, so twice the fuel should take about twice the time. With `f` as `\x. f x x`, which holds more memory, it takes 3 s.
   - **Seen:** 162 s. A fuel of 50 million takes 1.8 s, 100 million 6 s, and 200 million 23 s. With 1,000 million, which test/large.stet gives its jobs, I stopped it after 400 s. Outermost forms and comparisons are slow too: with `.2` and 200 million, they take 14 s and 32 s.
   - **A term that ends has it too.** Define `ones` as `(1, ones)`, and `drop` as `\n. if n (\s. (drop (add n -1)).2) (\s. s) ones`. `(drop 20000000).1` normalizes to `1` in 780 million steps and 183 s. With `(\p. p.2) (drop (add n -1))` in place of `(drop (add n -1)).2`, it takes more steps, and 12 s.

### Known gaps, for the owner to decide
README.md says that memory is only tested, and names the last two.
- **Should a loop run in constant memory when it passes on a new argument that it doesn't look at?** Define `go` as `\n. \k. if n (go (add n -1) 0) k`. `go 10000000 0` normalizes to `0` in 1.6 GB, though only the last `0` can ever be used. With `k` in place of the inner `0`, it takes the same steps and 13 MB.
- **Should README.md say how much memory a step can take?** It's the only way to choose a fuel that's safe for a user's terms. With `a` defined as `\x. a`, normalizing `a` with a fuel of 30 million, which is usually under a second's work, takes 16 s and 5 GB. With `(a, 1)` it takes 2.7 GB.
- **Should a term that holds a NaN be the same as itself?** With `d` defined as `\x. NaN`, `d` against `d` is `:same`, but `d 1` against `d 1` is `:different`, and a user would read "expected NaN, found NaN". A caller can avoid that by keeping a float's bits in the constant.
- **Should `==` work on any result?** `job.run(fuel) == :done(term)` is right for nested pairs a million deep, and panics at two million, which `compare` handles.

### What was tried, and held
All of it was from a separate program, which added the package as README.md says.
- 40,000 random comparisons, with operations that reply with other operations, with applications and pairs of lazy arguments, and with the parts of data. The names included an empty one and `é`, and 7,700 of the jobs took over 50,000 steps, so that collections came by themselves.
  - Each had the same verdict and steps as before the ticket (cab10df), and no verdict changed when the terms were swapped.
  - 36,500 had both normal forms. Their verdicts agreed with a separate test of those for sameness, and normalizing the left term's normal or outermost form again gave its normal form. The 26,000 differences normalized to those between the normal forms.
- Two long comparisons, before and after the ticket. They now take 7 to 21% longer.
- Ten shapes of term at sizes of 500,000 and 2 million, through all three jobs, `difference()` and `define`, with each comparison run one step at a time. They included lists of functions, long chains of `let` and of `.1`, and names that all differ or that clash. None took over 5 s.
- 32 concurrent tasks, each of which resumed a copy of one paused comparison, and defined the same name in its own copy of the definitions.
- The largest Int as fuel, a reply of 5 million pairs, operations with too many arguments, and walking 10 million items of an endless list, which took 13 MB.
