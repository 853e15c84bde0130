# A Manual That Parses

This HTTP service publishes an invented language's grammar and manual together, for a language that's
meant to be understood by ear. Contributors draft grammar rules, spoken names for symbols, and pages
whose examples are marked valid or invalid. The service parses every example, shows competing readings,
and finds different examples that sound alike. Maintainers then release the draft as an edition, which
anyone can read or have read aloud.

## A first manual
Build the server with `stet build`, and name its owner at the first start:

```sh
OWNER_NAME=olga OWNER_PASSWORD='a long password' tmp/main
```

It listens on `HOST` and `PORT` (127.0.0.1:8080), and keeps its data in the folder `DATA` (data/).
In another terminal, this drafts a small language, checks it, releases it and hears it:

```sh
site=127.0.0.1:8080
token=$(curl -s $site/login --json '{"name":"olga","password":"a long password"}' |
  sed 's/.*"token":"\([^"]*\)".*/\1/')
send() { curl -s -w '\n' -H "Authorization: Bearer $token" -X "$1" "$site$2" ${3:+--json} ${3:+"$3"}; }

# Draft a spoken name, a rule and a page.
send PUT /draft/names '{"symbol":"-","spoken":"minus"}'
send PUT /draft/rules/program "{\"alternatives\":[\"program '-' program\",\"NAME\"]}"
send PUT /draft/pages/subtraction '{"title":"Subtraction","blocks":[
  {"type":"prose","text":"Subtraction goes from left to right."},
  {"type":"example","code":"a - b - c","marked":"valid"},
  {"type":"example","code":"a -","marked":"invalid"}]}'

# Check the draft, and mend the rule.
send GET /draft/report    # held: a - b - c has two readings
send PUT /draft/rules/program "{\"alternatives\":[\"program '-' NAME\",\"NAME\"]}"
send GET /draft/report    # releasable, at revision 4

# Release it, and hear it.
send POST /editions '{"revision":4}'
curl -s $site/editions/1/pages/subtraction/spoken    # a minus b minus c

# Release another name for the sign, and hear the first edition by that.
send PUT /draft/names '{"symbol":"-","spoken":"less"}'
send POST /editions '{"revision":5}'
curl -s "$site/editions/1/pages/subtraction/spoken?names=latest"    # a less b less c
```

The next sections take those steps in turn. Bodies are JSON. A list that has a `next` came in parts, of
up to 100 entries, and goes on at `?from=NEXT`. [Limits](#limits) has what might trip you up, and
[NOTES.md](NOTES.md) has the finer rules.

## Accounts and roles
Anyone can read the editions, with no account. Anyone can also join, and is then a `reader`. A
`contributor` can see and edit the draft. A `maintainer` can also allow clashes, release editions and
appoint people. The owner can also demote a maintainer.

- `POST /join` and `POST /login` take a `name` and a `password`, and return a `token` to send as above.
- `POST /logout` ends that session, and leaves any others.
- `DELETE /me` deletes the account, but what its member wrote stays. It needs the `password` once the
  session is ten minutes old.
- `PUT /members/NAME/role` takes a `role` of `reader`, `contributor` or `maintainer`. Only the operator
  can make an owner, by `OWNER_NAME`.

## Drafting
All contributors work on one draft. `GET /draft` shows its grammar, spoken names and contents, and its
`revision`, which goes up with each change. Saving something unchanged doesn't make a new revision.

### The grammar
`PUT /draft/rules/NAME` saves a rule, and takes its `alternatives`. `DELETE` removes it. **A rule's name
is 1 to 40 of `a`-`z`, `0`-`9` and `_`, and begins with a letter.** Any other name gets 404.

Every example is parsed as the rule `program`. Any context-free grammar will do, including a
left-recursive one. An empty alternative matches where there's nothing, and any other is a row of
these, with spaces between:

- A rule's name, such as `sum`, matches what that rule does.
- A keyword or a run of signs in single quotes, such as `'while'` or `'<='`, matches itself.
- `NAME` matches any word that isn't a keyword, `NUMBER` matches digits, and `STRING` runs from one
  double quote to the next.

Whitespace only separates tokens, and the longest run of signs that the grammar has is one token.

### Spoken names
`PUT /draft/names` takes a `symbol` and its `spoken` name, and `DELETE /draft/names?symbol=S` removes
one. An empty name makes a symbol silent.

A token is spoken by its spoken name. One that has none is spoken piece by piece, so `maxSize2` is
"max size 2". A piece is spoken by its own name, if it has one. Every sign needs a name, including `_`
and `"`. So does a token that's all invisible characters, and a combining mark that's on no letter.

A keyword's name is used only where a whole token is that keyword. So if `end` is silent, `endIndex` is
still "end index", and `"the end"` keeps both its words. Names for other words, and for signs including
`_`, apply inside names and strings too.

A capital that comes straight after a capital, and straight before a small letter, also begins a new
piece, unless the small letters after it are just one `s`. So `parseXMLFile` is "parse xml file", and
`listURLs` is "list urls". That holds in any alphabet, in names, keywords and strings, and in the
words of a spoken name.

### Pages
`PUT /draft/pages/SLUG` takes a `title` and `blocks`, as above, and the page has `GET` and `DELETE` too.
**A slug is 1 to 80 of `a`-`z`, `0`-`9` and `-`.** Any other slug gets 404. Pages are in the order of
their slugs as text, so `10-calls` comes before `2-sums`. Prose is read as written, and isn't checked.

If two contributors save the same rule, name or page, the later save replaces the earlier. To avoid that
for a page, send back the `version` that you got when you fetched or saved it. If the page has since
changed or been deleted, the save then gets 409 `page_changed`, and changes nothing.

## Checking
`POST /draft/try` takes some `code`, and returns its spoken form and its verdict, which is `one_parse`,
`no_parse`, `ambiguous` or `too_complex`. It shows up to two readings, each as a tree and in words. If
there's no parse, it says at which token it got stuck.

`GET /draft/report` says whether the draft is `releasable`, and lists all that holds a release:

- `undefined_rules` are used and never defined.
- `unnamed_symbols` are in an example, and need a spoken name.
- `not_as_marked` has each valid example that doesn't have exactly one parse, and each invalid one that
  has any. An ambiguous or too complex example is here however it's marked.
- `clashes` are examples that sound alike. Each holds the release until a maintainer allows it.

### Clashes and exceptions
Examples clash if they have the same spoken form and different structures. A structure is a parse tree in
which a name, number or string counts only as it's spoken. With silent brackets, `a - (b - c)` clashes
with `a - b - c`, but `Total + 1` never clashes with `total + 1`. An invalid example has no tree, so it
clashes with a valid one that's spoken the same way.

A maintainer allows a clash by recording an exception. `PUT /draft/exceptions/ID` takes their `reason`,
where the id is the clash's in the report. Contributors can list the exceptions with
`GET /draft/exceptions`. A maintainer's `DELETE` withdraws one, by its id in the report or in that list.

An exception carries over to later editions, even if its maintainer leaves. It stops allowing a clash
once another example joins it, or an example's code, structure or spoken form changes. It still allows
a clash that has only lost examples.

### Changes to older examples
The older examples are those that any edition has published as valid, back to the first. A new grammar
can break one, or leave it valid and give it another meaning. If `+` and `*` swap their precedence,
`print a + b * c` is spoken in the same words, and a reader couldn't tell.

The report doesn't look at older examples, so read `GET /draft/changes` as well. It has the `revision`,
`needs_warning`, the `counts` of each kind and the `changes`, even if the draft is held. Each older
example is compared under the draft's grammar and the latest edition's, and gets the first of these
changes that fits. A group is a run of two or more tokens, at its place, that one rule matches. Rules'
names and spoken names don't count.

| `change` | When |
|-|-|
| `retokenized` | It has one parse in both, but other tokens, or a word became or stopped being a keyword. |
| `regrouped` | It has one parse in both, with different groups. |
| `ambiguous`, `no_parse`, `too_complex` | That's its verdict only under the draft. |
| `restored` | It has one parse only under the draft. |

If only the draft gives it one parse, the first two are tried against the edition that last published
it as valid. A regrouped example has `was`, the shortest group that's gone, and `now`, the shortest
that's new, if there are any. Each is the leftmost on a tie, and is spoken by the names of the example's
own edition. The list is in the table's order, then newest edition first, then by page and code.

## Releasing
A maintainer releases the draft with `POST /editions`, which takes the `revision` that they reviewed.
The edition keeps the draft's grammar, spoken names, pages and changes, and can never be edited.

**A release that retokenizes or regroups an example needs a `warning`,** which tells readers what has
changed, as in `{"revision":9,"warning":"Plus now binds tighter."}`. Any other release is refused if it
has one, so that nobody sends it from habit. A warning needs a visible letter or digit, in any alphabet,
or it gets 400. Otherwise a release that's refused gets 409, with the first of these that fits:

| `error` | When |
|-|-|
| `draft_changed` | The draft isn't at that revision. |
| `already_released` | That revision is already an edition. |
| `held` | The report lists something that holds it. |
| `warning_needed`, `warning_not_needed` | It needs a warning and has none, or the other way round. |

## Reading and hearing
- `GET /editions` lists the editions, newest first.
- `GET /editions/N` has the grammar, spoken names and contents. Its `sound_alikes` are the allowed
  clashes, each with its maintainer's reason, but not their name.
- `GET /editions/N/pages/SLUG` is a page, with each example's spoken form.
- `GET /editions/N/pages/SLUG/spoken` is the page as plain text to read aloud.
- `GET /editions/N/no-longer-parse` lists the older examples that this edition can't parse. One that has
  become ambiguous still parses, so it isn't there.
- `GET /editions/N/changes` has any `warning`, the `counts` of each kind, and the `changes`.
- `GET /editions/N/changes/spoken` is the warning and the first 100 changes as plain text. This route and
  the last get 404 for an edition that was released before the service listed changes.

In plain text, an example or group with no spoken words says so, as in "Invalid example, with nothing to
hear." Its spoken form in the JSON is "".

### An older page by the latest names
A page keeps the spoken forms that it was released with. Add `?names=latest` to either of its routes, and
its examples, valid and invalid, are spoken by the names of the newest released edition instead. Any
other `names` gets 400, even an empty one. The no-longer-parse list and the changes don't have this option.

- An example is still split into tokens by its own edition's grammar.
- A symbol that the newest edition doesn't name keeps any name that the page's edition gave it. One
  that the newest edition makes silent is silent.
- A name that either edition gave to one of its own keywords is used only for a token that's that
  keyword in the page's edition. Anywhere else it's as if that name hadn't been given.
- The JSON gains `names`, which is the newest edition's number. The plain text gains a paragraph after
  the title, such as "Spoken by the names of edition 2."
- If two of edition N's examples, on any of its pages, would clash by the latest names, then all its
  pages keep their released spoken forms. `names` is then N, and the paragraph is "Spoken by the names of
  edition N, because the latest names would make different examples sound alike." Two examples that
  edition N allowed to sound alike with each other don't count, whatever their new words.

## Limits

### What a listener isn't told
- **Homophones don't clash.** Spoken forms are compared as written words, so `for x`, `4 x` and `four x`
  differ until a contributor gives those symbols one spoken name. So do `STRASSE` and `straße`.
- **Examples with one structure don't clash, however they're spelled.** The strings `"1+2"` and
  `"1 plus 2"` can be released in the same words. So can any two invalid examples.
- **A spoken page doesn't mention an allowed clash.** Only `GET /editions/N` does.
- **A reused or swapped spoken name isn't among the changes, and allows no warning.** If `+` and `-` swap
  their names, "a plus b" is now a subtraction, and the edition says that it has no changes.
- **An older example that becomes `too_complex` allows no warning either,** until it has one parse again,
  since its groups aren't known. It's among the changes and in the no-longer-parse list with that verdict,
  though it may still parse.
- **Two readings that differ only in a silent symbol have the same words.** Only their trees differ.
- **Spelling can't always show where a word ends.** `XMLIsValid` is "xmlis valid" and `IPv6` is
  "i pv 6", until a contributor names them.

### Accounts
- **No route lists who has a role, and the roles that an account granted outlast it.** You need
  someone's name to demote them, so keep your own list.
- **An owner is removed only by deleting their own account.** A new `OWNER_NAME` adds an owner, and one
  owner can't demote another. If an owner's password is stolen, they delete their account, and the
  operator starts the server with a new name. Anyone whom the thief appointed keeps their role.
- **A name can't have an `@`,** since we can't check whose email address it is. Joining by one gets 400
  `bad_name`. If you joined by one earlier and can't be appointed, join again by another name. You can
  still log in to the old account, and delete it.

### Sizes
A body that's too large gets 413, a value that's too large gets 400, and a save to a full draft gets 409.

| What | The most |
|-|-|
| A request's body | 64 KiB, and 100 bytes more for a page that's sent with its `version` |
| The grammar | 500 rules of 4,000 bytes each |
| A keyword, a run of signs, or any symbol that's named | 40 bytes |
| Spoken names | 2,000 of 40 bytes each, or 80 once their ligatures are spelled out |
| Pages | 500, each with 500 blocks and a title of 200 bytes |
| Examples | 5,000 of 2,000 bytes each, and 500,000 bytes in all |
| Exceptions | 5,000 |
| A reason or a warning | 2,000 bytes |

The parser may take a number of steps that grows with the example's size. Past that, the verdict is
`too_complex`. It takes a long, very ambiguous example, or a right-recursive list of many hundreds of
items, which can be written left-recursively instead. A very deep grammar can do it too: with 200 levels
of precedence, a sum of 20 names is too much.

An ambiguous example is shown with two of its readings, though it may have more. A report stops explaining
examples after about 1 MB, but still lists them all.

### Time, and a long history
Each request for the latest names speaks the page's whole edition again. For the largest, that takes from
a tenth of a second with ordinary code, to about a second with the most awkward.

The older examples have no limit, and no route retires one. With 100,000 ordinary ones, the draft's changes
and a release each take from a few seconds to about 15, and so does each further part of the draft's list.
A release whose lists of them are too large to save, or too slow to check, is refused and publishes
nothing, though the report says that it's releasable.

- An edition, its changes and its no-longer-parse list may take 256 MiB to save, and past that the
  release gets 413. An example that has just stopped parsing is in both lists, and a regrouped one
  also has its groups. So 20,000 of those with very long spoken forms are too large.
- Checking may take 120 seconds, and past that a release gets 503, and the draft's changes 504. If
  the grammar has changed, each example is parsed under the latest edition's too. So five full
  manuals of `too_complex` or very ambiguous examples can be too slow.
- Checking is also limited to 1 GiB of memory, and on a busy server to 60 seconds of CPU time. Out of
  memory, a release gets 413 or 500, and the draft's changes 507.

A build from before the service listed changes can't open this one's data, so going back that far takes
a backup.

## What's proved, and what's only tested
What's proved holds for every grammar and draft. The proofs assume that the store keeps what it's given,
and say nothing of a request that crashes or runs out of time. They also leave out the work around them,
which is only tested: reading a request or a rule's notation, splitting code into tokens, handing the
stored draft and older examples to a release, and writing a reply.

### Drafting
It's proved that saving a page with a `version` succeeds just when the page exists and has that version,
and otherwise changes nothing. That the route saves this way, and that different pages have different
versions, are only tested, with two contributors in drawn orders and with six saves at once.

The draft's size is checked at every change to the data. So is the role of whoever edits the draft,
records an exception or releases. The compiler checks that the routes which show editions can read only
the editions, so no reader is sent or hears anything that's only in the draft.

It's only tested that every route refuses the roles that it isn't for, that nothing else an outsider is
sent changes with any kind of edit to the draft, and that whoever can join can be appointed, on over
1,400 odd names.

### Parsing
It's proved that each valid example in a release has exactly one parse under its grammar, and that each
invalid one has none. src/parses.stet defines a parse without the parser.

It's also proved that a draft isn't held without a reason: an undefined rule, an example whose verdict
doesn't fit its mark, an unnamed symbol, or a clash with no exception. That `ambiguous`, `too_complex`
and "unnamed" are never false alarms is only tested. The parser is compared with a plain, separate count
of parses, on 2,000 grammars of three rules for every input of up to five tokens, and on 1,000 of six
rules for code that's drawn from them. In those, no small example is `too_complex`.

### Speaking
It's proved that each sign in a released example, or else the token that it's in, has a spoken name, whose
words come at least once in the spoken form. It's proved that splitting a word into pieces never drops,
adds or reorders a letter. It's also proved that the names which a name or a string is spoken with leave
out those that a draft or edition gave to its own keywords, and no others.

The rest is only tested: the order of the words, that a repeated sign is said each time, that a token's own
name is the one used, how letters, digits and accents are said, how a name is turned into words, and which
words are keywords. Generated programs have to be spoken word for word, and each Unicode character has to
be heard or need a name. Where a word is cut, and that each piece is then spoken, are compared with a plain
model, on every row of four letters from 13 kinds and on longer ones that are drawn.

### Clashes
It's proved that if two of a release's examples have the same spoken form and different structures, then
one exception allows them both, with those very structures and that spoken form. Trees are compared by
their SHA-256, and each one is checked as it's built for any character that its fingerprint uses as a
separator.

That a clash is allowed just as a maintainer last decided, and with their reason, is only tested.

### Releasing
It's proved that a release has the draft's own grammar, spoken names and pages, that publishing stores those
with the release's changes and warning, and that no route changes any of them afterward. Every release is
checked to be of the draft's current revision, and every new warning to have a visible letter or digit.

It's only tested that the route which releases passes on the stored draft, the editions and all the older
examples, and that each edit makes a new revision. Runs of edits, releases and power cuts are compared with
a model. Other tests have releases race with edits or each other, or meet a crash or a bad disk.

### Older examples
It's proved that each example that's published as valid becomes an older example, that no other does, and
that none is ever forgotten. An edition's no-longer-parse list is proved to have every older example that
has no parse, and any other on that list is marked `too_complex`.

It's also proved that a release lists each older example with the first change that fits, and lists nothing
else. So if the parser finds one parse under both the latest edition and the draft, and the tokens or groups
differ, the example is listed. One that's ambiguous in both, or `too_complex` in both, isn't. An edition is
proved to have a warning just when it lists a retokenized or regrouped example.

Finding a parse's tokens and groups, `was` and `now`, and the order of the changes are only tested. They're
compared with a plain model, which doesn't use the parser, on 1,000 drawn histories. That an edition's list
is the one that its draft showed is only tested too. One function works out both, and runs of releases and
power cuts compare them.

### Hearing a page
It's proved that a reader's page has the title, prose, code, marks and order that it was released with, and
without `?names=latest`, the released spoken forms too. With it, unless there would be a clash, each example
is proved to be split by its own edition's grammar, and spoken with the newest edition's names, or its own
edition's for a symbol that has none there.

If the latest names are used, it's proved that any two of the edition's examples that sound alike by them
are both invalid, or are both valid with tokens of the same kinds and spoken forms, or are in one clash that
the edition allowed. It's also proved that the names are refused only if two examples sound alike and differ
in that way, and no allowed clash has all that sound like them. Sounds are compared by their SHA-256.

That those tokens settle a valid example's structure is only tested, by comparing with a release's own
judgment on 2,000 drawn editions. So is how the latest names are said. That's compared with a plain model on
drawn code, names and keywords, and tried on an older build's data, and during a release and an edit.

### Everything else
The plain text, and what reports and other replies say, are only tested. That includes an edition's contents
and its allowed clashes. So are the largest draft, the longest changes, and 100,000 older examples.

## Finding your way in the code
[NOTES.md](NOTES.md) has the rules that must always hold. `stet prove --thorough` proves the claims, and
`stet test --thorough --scripts` runs every test.

| For | Look in src/ at |
|-|-|
| The server and its routes | main, accounts, roles, route_limits and the four `_routes` modules |
| What's stored | state, with draft and manual for the draft, and archive and edition for the editions |
| Parsing | grammar, characters, tokens, layout and earley, with parses and earley_proof/ for the proof |
| Speaking | naming for what may be named, spelling for where words begin, speech for one token, and voice for a row of them |
| Checking a draft | language, which joins parsing and speaking, then explanation, shape, clashes, review and report |
| Releasing | release, with meaning, comparison and changes for the older examples |
| Hearing an edition | hearing for which names are used, respeaking for the latest ones, and plain_text |

A module's own tests are beside it, in a .tests file. The tests in src/scenes/ run the whole server on a
simulated network and disk, with a file for each subject and their shared helpers in src/scenes/support/.
The scripts in test/ run the built server, mostly on the largest inputs.
