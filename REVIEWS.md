# Reviews

## 2027-01-08, at 57de4b6
**No bug found.** I read the code and its claims, and tried these through the built server:
- README.md's walkthrough, and about 2,000 releases of random grammars and names. Verdicts, changes,
  warnings, no-longer-parse lists and spoken pages, with and without `?names=latest`, all agreed with
  a model that I wrote apart from the project's.
- Odd text (a dozen scripts, emoji, ligatures, invisible characters, empty code and open strings), bad
  bodies, edition numbers and cursors, and lists of 2,000-byte examples in several parts.
- A stranger, each role reaching above itself, a repeated release, six releases at once, edits and reads
  during a 14-second report, kills during a release, and a data file cut short, which stops it starting.
- The largest inputs: a full manual regrouped (8 s), a clash of 5,000 examples, a C-like grammar with
  long and deep examples, and the largest page by the latest names. That page took up to 0.8 s with
  non-ASCII names, which is within the ticket's second, but over README.md's quarter.

### For the owner to decide
Each follows from what README.md or NOTES.md says, but could hurt a user. I saw them all. Worst first:

1. **The latest names can make different examples sound alike, and nobody is told.** This is NOTES.md's
   open question. Edition 1 has valid `a - (b - c)` and `a - b - c`, and invalid `a - b - c )`. Edition 2
   silences the brackets and keeps only `a - b - c`. With `?names=latest`, edition 1's three are all
   "a minus b minus c", twice as valid and once as invalid. It doesn't take silence: if edition 2 drops
   `<` and gives its name "less" to `-`, then `a < b` and `a - b` are both "a less b". Should the
   listener or the maintainer be told?
2. **Homophones don't clash.** `for x`, `4 x` and `four x`, with three structures, are released with no
   exception, though a listener can't tell them apart. SPEC.md holds a release if examples "are spoken
   identically". Is comparing written words enough?
3. **A word can take another meaning with no warning.** Edition 2 swaps the names of `+` and `-`, so
   "a plus b" is now a subtraction. Its changes say "No changes." Should a reused name be listed, or
   allow a warning?
4. **Some different code counts as one structure, so it never clashes.** The strings `"1+2"` and
   `"1 plus 2"` are released as valid in the same words, and so are `max_size` and `maxSize` if `_` is
   silent. So are the invalid `a +` and `a plus`. Should listeners be told of those?
5. **An example that's too complex can be regrouped with no warning.** Edition 1 has `a-a-…-a`, with 901
   names, under `program '-' NAME`. Edition 2 takes it off its page and has `NAME '-' program`. It's
   listed only as `too_complex`, also in the no-longer-parse list, and a maintainer who sends a warning
   gets 409 `warning_not_needed`. Should a warning be allowed there?
6. **A long history can rule out a grammar for good.** After four editions of 5,000 examples, each with 94
   signs of 80 spoken bytes, a grammar that parses none of them is reported as releasable, and its release
   gets 413. No route retires an older example. It takes extreme names. Should there be one?
7. **A regrouping can be announced with nothing to hear.** With silent brackets, regrouping `f()` is read
   as "Regrouped: f. End of example. New group: ." A warning of just a soft hyphen (U+00AD) is accepted
   for it, too. Should either need words?

## 2027-01-08, at e388f58
**One bug found.** I read the code, and tried what the review above didn't, through the built server:
- Accounts: odd names, demoting oneself, a deleted member's name taken again, and replacing the owner.
- 2,400 random steps of edits, exceptions, withdrawals and releases, which agreed with my own model.
- Data from three older builds, a file that can't grow, a linked data folder, one replaced while in use,
  two servers on one folder, and 12 restarts among four writers. Nothing that was saved was lost.
- Naming and unnaming every Latin-1 sign, odd slugs and queries, and retries with an idempotency key.
- 1,201 editions, the largest draft read by 24 callers at once, 2,500 clashes, and an exception for 5,000
  examples. The slowest reply was a report on 500,000 bytes of ambiguous code, at 15 s.

### Bug: someone who joins with an email address as their name can never be appointed
**Input,** on fresh data:
1. `POST /join` with `{"name":"ann@example.com","password":"another long pw"}`. It gets 200 and a token,
   and she can log in.
2. As the owner, `PUT /members/ann@example.com/role` with `{"role":"contributor"}`.

**The right answer** is 204, and then 200 for her `GET /draft`. NOTES.md says that anyone may sign up, and
that those whom a maintainer appoints may see and edit the draft. README.md has that route appoint a member
by name, and neither rules out any name. If such a name can't be used, step 1 should have been refused.

**The program** answers step 2 with 404 `not_found`, as if she had no account, and her `GET /draft` gets 403.
It's the same with `%40` for the `@`, with her id for her name, and after a restart. Her sign-up's reply has
`"unconfirmed":true`, but no route confirms or renames an account, so she has to join again by another name.
`bo@home` and `ann@` fail too, while `@ann` and `ann+x` work.

### For the owner to decide
These are besides the seven above. Each follows from README.md or NOTES.md, and I saw them all. Worst first:

1. **One contributor's save can undo another's, and neither is told.** Ann and Bo both fetch a page. Ann
   saves it with a new paragraph, and Bo with a new title. Both get 200, and Ann's paragraph is gone, with
   no history to get it from. Should a save be able to say which version it started from?
2. **A keyword's spoken name also rewrites names and strings.** With `end` silent and `print` named "say",
   `endIndex` is released as "index", the string `"the end"` as "quote the quote", and `"print this"` as
   "quote say this quote". `print endIndex end` and `print index end` don't clash. Should a keyword's name
   apply only to the keyword?
3. **Roles that a thief granted outlast the remedy for a stolen password.** The owner's account appoints a
   maintainer, and is then deleted and replaced as README.md says. That maintainer can still release an
   edition, which can't be undone. Demoting them takes their name, and no route lists who has a role.
   Should there be one?
4. **Two competing readings can be spoken in the same words.** `program` is `stmt` or `stmt ';'`, `stmt` is
   `NAME` or `NAME ';'`, and `;` is silent. Both readings of `a;` are "begin program begin stmt a end stmt end
   program", and only their trees differ. Should a reading say its silent symbols?
5. **A spoken page doesn't mention an allowed clash.** With an exception for the keyword `go` and the name
   `Go`, both are read as "Valid example: go. End of example." The reason is only in the JSON of
   `GET /editions/N`. Should the page's listener hear it?
