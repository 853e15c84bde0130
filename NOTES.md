# Notes

## Open questions
SPEC.md is silent on these. Each has the answer that the service gives today.

- **How far back do older examples go?** To the first edition, with no limit, so a long history can
  stop a release. One got 503 with ten full manuals of examples that were all `too_complex`, and 413
  with 60,000 that no longer parsed. The alternative is to look back only so many editions.
- **Is an older example listed if the parser gives up on it?** Yes, as `too_complex`, though it may
  still parse. The alternatives are to leave it out, or to hold the release.
- **Can an owner be removed?** Only by deleting their own account. A new `OWNER_NAME` has the same
  rank, so it can't demote an owner whose password was stolen. The alternative is that it replaces them.
- **Can an invalid example clash with a valid one?** It has no structure, but a listener who hears
  the same words called right and wrong is misled. So that holds a release. Two invalid examples
  never clash.
- **Is the spelling of a name part of a structure?** Only as far as it can be heard. `Total + 1` and
  `total + 1` have one structure. `f(a_b, c)` and `f(a, b_c)` have two.
- **Are homophones "spoken identically"?** No. Spoken forms are compared as written words, so `4`,
  `four` and `for` differ until a contributor gives them one spoken name. So do `STRASSE` and `straße`.
- **Which are the "older examples"?** Those that any earlier edition published as valid. One that
  has become ambiguous still parses, so it isn't listed.
- **Who is a contributor?** Anyone may sign up, but only those whom a maintainer appoints may see or
  edit the draft. Editions are public.
- **May readers know how many edits an edition took?** Yes. The list of editions has each one's
  revision, which counts the changes to the draft until then, even those that were undone.

## Rules that must always hold
1. Every example published as valid has exactly one parse under that edition's grammar, and every
   invalid one has none.
2. No edition has two examples with different structures that are spoken identically, unless a
   maintainer recorded an exception for those very examples.
3. An edition is the draft that its maintainer reviewed, and it never changes afterward.
4. An edition lists every older example that no longer parses, and none that's known to parse.
5. Only contributors edit the draft. Only maintainers record exceptions and release editions.
6. Every published example has a spoken version, and no symbol is left out of it unless a
   contributor made that symbol silent.
7. Only contributors see the draft. No edit changes what anyone else is sent, until a release.
8. Splitting a word never drops, adds or reorders a letter.

## Other rules
- An example that's ambiguous holds a release, however it's marked.
- The parser may take a number of steps that grows with the example's size. Past that, the verdict
  is `too_complex`, which holds a release. It takes a long, very ambiguous example, or a
  right-recursive list of many hundreds of items, which can be written left-recursively instead.
  A very deep grammar can do it too: with 200 levels of precedence, a sum of 20 names is too much.
- An older example is listed once, as it last appeared, for as long as editions can't parse it.
- An ambiguous example is shown with two of its readings, though it may have more. A report stops
  explaining examples after about 1 MB, but still lists them all.
- An exception carries over to later editions, even if its maintainer leaves. It stops covering a
  clash once another example joins it, or an example's code, structure or spoken form changes.
  It still covers a clash that has only lost examples.
- A new exception replaces any other for the same spoken form, and withdrawing one leaves that
  spoken form with none.
- An edition shows each allowed clash with its maintainer's reason, but not their name.
- An invisible letter or mark inside a visible token isn't spoken. A spoken name that's made only of
  those, or has a mark that's on no letter, is refused. If one is already stored, it's spoken without
  them, which may make its symbol silent.
- A spoken name for several pieces, such as one for `maxSize` or `XMLFile`, applies only where they're
  a whole token. It isn't used in `parseXMLFile`, or inside a string.
- An `s` with an accent isn't a plural's `s`. A small letter whose accent can't be joined to it, as in
  `q̌Size`, doesn't end a word before a capital.
- A spoken name is refused if it's over 80 bytes once its ligatures are spelled out.
- Pages are in the order of their slugs. Prose is read as written, and isn't checked.
- If two contributors save the same rule, name or page, the later one replaces the earlier.
- Saving something unchanged doesn't make a new revision, and a revision is released at most once.
- What someone wrote stays when they delete their account. If the owner leaves, the operator can
  start the server with a new `OWNER_NAME`.
- A draft may have 500 rules of 4,000 bytes, 2,000 spoken names of 40 bytes, 5,000 exceptions, and
  500 pages of 64 KiB and 500 blocks. It may have 5,000 examples of 2,000 bytes, and 500,000 bytes of
  them in all.
