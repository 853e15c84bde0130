# Notes

There are no open questions about the spec.

## Rules that must always hold
1. Every example published as valid has exactly one parse under that edition's grammar, and every
   invalid one has none.
2. No edition has two examples with different structures that are spoken identically, unless a
   maintainer recorded an exception for those very examples. That holds with `?names=latest` too.
3. Every published example has a spoken version. No symbol is left out of it unless a contributor made
   that symbol silent, and splitting a word never drops, adds or reorders a letter.
4. A keyword's name never changes how a name or string is spoken, apart from `_`.
5. An edition is the draft that its maintainer reviewed, with just the changes that the draft listed.
   Neither it nor its warning ever changes afterward. `?names=latest` alters nothing of a page but its
   spoken forms, and only for the listener who asks.
6. An edition lists every older example that no longer parses, and none that's known to parse.
7. No edition retokenizes or regroups an older example, unless it lists that example and carries a
   maintainer's warning. No other edition carries one.
8. Only contributors see or edit the draft, and see its changes. Until a release, no edit changes what
   anyone else is sent or hears. Only maintainers record exceptions and release editions.
9. A save with a `version` never replaces a page that differs from that version.

## Other rules
These are the ones that neither SPEC.md nor README.md gives.

### Drafting
- A page's version depends only on its title and blocks, and changes just when they do. So a page that's
  put back as it was has its old version again. A `version` that's `null` counts as none, and an empty
  one gets 409.
- The list of editions has each one's revision, which counts even the changes that were undone.

### Speaking
- An invisible letter or mark inside a visible token isn't spoken. A spoken name that's made only of
  those, or has a mark that's on no letter, is refused. If one is already stored, it's spoken without
  them, which may make its symbol silent.
- A spoken name for several pieces, such as one for `maxSize` or `XMLFile`, applies only where they're
  a whole token. It isn't used in `parseXMLFile`, or inside a string.
- An `s` with an accent isn't a plural's `s`. A small letter whose accent can't be joined to it, as in
  `q̌Size`, doesn't end a word before a capital.
- With `?names=latest`, a name that only an edition in between gave isn't used. Examples are spoken
  afresh by today's rules, so even the newest edition's can differ if an older build released it. If
  they'd then clash, it keeps its released forms and says why, like any other edition.

### Clashes
- Which words fall inside a token is part of a structure. So `HTTPServer` and `httpServer` have one
  structure, but `f(a_b, c)` and `f(a, b_c)` have two.
- A new exception replaces any other for the same spoken form, and withdrawing one leaves that
  spoken form with none.
- The list of exceptions names each one's maintainer in `recorded_by`, until they delete their account.

### Older examples and warnings
- An older example is in the no-longer-parse list once, as it last appeared and was spoken, for as long
  as editions can't parse it. Only the edition that changes it has it among its changes.
- A restored example isn't compared with the editions since it was last published, as a reader can't look
  it up in those. So if edition 2 regroups it and takes it off its page, and edition 3 breaks it, edition 4
  can bring back edition 1's groups with no warning.
- A group is spoken token by token, by today's rules for splitting words. It may have a sign that the
  example's own edition only named as part of a longer one. Then it's spoken as that edition would
  split it, and a sign that still has no name stands for itself. A word that's no longer a keyword is a
  name there, so it doesn't get the keyword's name.
- The draft's changes are worked out afresh for each reply, and `next` goes on after the last entry
  that was sent, even if the draft has changed since.
- A warning is read as written, even an older one with no letter or digit. One that's `null` counts as
  none. A digit is 0 to 9 in any script, so `½` isn't one.
