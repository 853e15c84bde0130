# Reviews

## 2027-01-08, at 57de4b6
**No bug found.** I read the code and its claims, and tried these through the built server:
- README.md's walkthrough, and about 2,000 releases of random grammars and names. Verdicts, changes,
  warnings, no-longer-parse lists and spoken pages, with and without `?names=latest`, all agreed with
  a model that I wrote apart from the project's.
- Odd text (a dozen scripts, emoji, ligatures, invisible characters, empty code and open strings), bad
  bodies, edition numbers and cursors, and lists of 2,000-byte examples in several parts.
- A stranger, each role reaching above itself, a repeated release, six releases at once, edits and reads
  during a 14-second report, kills during a release, and a data file cut short, which stops it starting.
- The largest inputs: a full manual regrouped (8 s), a clash of 5,000 examples, a C-like grammar with
  long and deep examples, and the largest page by the latest names. That page took up to 0.8 s with
  non-ASCII names, which is within the ticket's second, but over README.md's quarter.

### For the owner to decide
Each follows from what README.md or NOTES.md says, but could hurt a user. I saw them all. Worst first:

1. **The latest names can make different examples sound alike, and nobody is told.** This is NOTES.md's
   open question. Edition 1 has valid `a - (b - c)` and `a - b - c`, and invalid `a - b - c )`. Edition 2
   silences the brackets and keeps only `a - b - c`. With `?names=latest`, edition 1's three are all
   "a minus b minus c", twice as valid and once as invalid. It doesn't take silence: if edition 2 drops
   `<` and gives its name "less" to `-`, then `a < b` and `a - b` are both "a less b". Should the
   listener or the maintainer be told?
2. **Homophones don't clash.** `for x`, `4 x` and `four x`, with three structures, are released with no
   exception, though a listener can't tell them apart. SPEC.md holds a release if examples "are spoken
   identically". Is comparing written words enough?
3. **A word can take another meaning with no warning.** Edition 2 swaps the names of `+` and `-`, so
   "a plus b" is now a subtraction. Its changes say "No changes." Should a reused name be listed, or
   allow a warning?
4. **Some different code counts as one structure, so it never clashes.** The strings `"1+2"` and
   `"1 plus 2"` are released as valid in the same words, and so are `max_size` and `maxSize` if `_` is
   silent. So are the invalid `a +` and `a plus`. Should listeners be told of those?
5. **An example that's too complex can be regrouped with no warning.** Edition 1 has `a-a-…-a`, with 901
   names, under `program '-' NAME`. Edition 2 takes it off its page and has `NAME '-' program`. It's
   listed only as `too_complex`, also in the no-longer-parse list, and a maintainer who sends a warning
   gets 409 `warning_not_needed`. Should a warning be allowed there?
6. **A long history can rule out a grammar for good.** After four editions of 5,000 examples, each with 94
   signs of 80 spoken bytes, a grammar that parses none of them is reported as releasable, and its release
   gets 413. No route retires an older example. It takes extreme names. Should there be one?
7. **A regrouping can be announced with nothing to hear.** With silent brackets, regrouping `f()` is read
   as "Regrouped: f. End of example. New group: ." A warning of just a soft hyphen (U+00AD) is accepted
   for it, too. Should either need words?
