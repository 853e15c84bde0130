# Notes

## Rules that must always hold
1. Every example published as valid has exactly one parse under that edition's grammar, and every
   invalid one has none.
2. No edition has two examples with different structures that are spoken identically, unless a
   maintainer recorded an exception for those very examples. That holds with `?names=latest` too.
3. An edition is the draft that its maintainer reviewed, and it never changes afterward.
4. An edition lists every older example that no longer parses, and none that's known to parse.
5. Only contributors edit the draft. Only maintainers record exceptions and release editions.
6. Every published example has a spoken version, and no symbol is left out of it unless a
   contributor made that symbol silent.
7. Only contributors see the draft and its changes. No edit changes what anyone else is sent, until a
   release.
8. Splitting a word never drops, adds or reorders a letter.
9. No edition retokenizes or regroups an older example, unless it lists that example and carries a
   maintainer's warning. No other edition carries one.
10. An edition's list of changes is just what the draft's list showed before that release, and neither
    it nor the warning ever changes.
11. With `?names=latest`, a page's title, prose, code, marks and order are still the edition's own.
    Without it, so are its spoken forms.
12. No reader hears a name that's only in the draft.
13. A keyword's name never changes how a name or string is spoken, apart from `_`.
14. A save with a `version` never replaces a page that differs from that version.

## Other rules
- The older examples are those that any earlier edition published as valid, back to the first, with
  no limit. One that has become ambiguous still parses, so it isn't in the no-longer-parse list.
- A restored example is compared with the edition that last published it as valid, since that's the
  page a reader can look up. So if edition 2 regroups it and takes it off its page, and edition 3
  breaks it, edition 4 can bring back edition 1's groups with no warning.
- With `?names=latest`, a name that only an edition in between gave isn't used. Examples are spoken
  afresh by today's rules, so even the newest edition's can differ if an older build released it. If
  they'd then clash, it keeps its released forms and says why, like any other edition.
- An empty `names` gets 400, like any other value but `latest`.
- An older example that the parser gives up on is listed as `too_complex`, though it may still parse.
  Its groups aren't known, so it needs no warning until it has one parse again.
- A group is spoken token by token, by today's rules for splitting words. It may have a sign that the
  example's own edition only named as part of a longer one. Then it's spoken as that edition would
  split it, and a sign that still has no name stands for itself. A group of silent tokens is "". A word
  that's no longer a keyword is a name there, so it doesn't get the keyword's name.
- A warning is read as written, even an older one with no letter or digit. One that's `null` counts as
  none. A digit is 0 to 9 in any script, so `½` isn't one.
- The draft's changes are worked out afresh for each reply, and `next` goes on after the last entry
  that was sent, even if the draft has changed since.
- An owner is removed only by deleting their own account. One owner can't demote another.
- An invalid example that's spoken like a valid one is a clash. Two invalid examples never clash.
- The spelling of a name is part of a structure only as far as it can be heard. `Total + 1` and
  `total + 1` have one structure, as do `HTTPServer` and `httpServer`. `f(a_b, c)` and `f(a, b_c)`
  have two.
- Spoken forms are compared as written words, so homophones differ. `4`, `four` and `for` differ until
  a contributor gives them one spoken name. So do `STRASSE` and `straße`.
- Anyone may sign up, but only those whom a maintainer appoints may see or edit the draft. Editions
  are public.
- The list of editions has each one's revision, which counts the changes to the draft until then,
  even those that were undone.
- An example that's ambiguous holds a release, however it's marked.
- The parser may take a number of steps that grows with the example's size. Past that, the verdict
  is `too_complex`, which holds a release. It takes a long, very ambiguous example, or a
  right-recursive list of many hundreds of items, which can be written left-recursively instead.
  A very deep grammar can do it too: with 200 levels of precedence, a sum of 20 names is too much.
- An older example is in the no-longer-parse list once, as it last appeared and was spoken, for as long
  as editions can't parse it. Only the edition that changes it has it among its changes.
- An ambiguous example is shown with two of its readings, though it may have more. A report stops
  explaining examples after about 1 MB, but still lists them all.
- An exception carries over to later editions, even if its maintainer leaves. It stops covering a
  clash once another example joins it, or an example's code, structure or spoken form changes.
  It still covers a clash that has only lost examples.
- A new exception replaces any other for the same spoken form, and withdrawing one leaves that
  spoken form with none.
- An edition shows each allowed clash with its maintainer's reason, but not their name.
- An invisible letter or mark inside a visible token isn't spoken. A spoken name that's made only of
  those, or has a mark that's on no letter, is refused. If one is already stored, it's spoken without
  them, which may make its symbol silent.
- A spoken name for several pieces, such as one for `maxSize` or `XMLFile`, applies only where they're
  a whole token. It isn't used in `parseXMLFile`, or inside a string.
- An `s` with an accent isn't a plural's `s`. A small letter whose accent can't be joined to it, as in
  `q̌Size`, doesn't end a word before a capital.
- A spoken name is refused if it's over 80 bytes once its ligatures are spelled out.
- Pages are in the order of their slugs. Prose is read as written, and isn't checked.
- If two contributors save the same rule or name, or the same page with no `version`, the later one
  replaces the earlier.
- A page's version depends only on its title and blocks, so a page that's put back as it was has its old
  version again. A `version` that's `null` counts as none, and an empty one gets 409.
- A save with a `version` may be 100 bytes over a page's 64 KiB, to make room for it.
- Saving something unchanged doesn't make a new revision, and a revision is released at most once.
- What someone wrote stays when they delete their account.
- A draft may have 500 rules of 4,000 bytes, 2,000 spoken names of 40 bytes, 5,000 exceptions, and
  500 pages of 64 KiB and 500 blocks. It may have 5,000 examples of 2,000 bytes, and 500,000 bytes of
  them in all.
