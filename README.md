# A Manual That Parses

An HTTP service that publishes an invented language's grammar and manual together. Contributors
draft grammar rules, spoken names for symbols, and pages whose examples are marked valid or invalid.
The service parses every example, shows competing readings, and finds examples that sound alike.
Maintainers release editions, which anyone can read or have read aloud.

## Running it
Build it with `stet build`, and name its owner at the first start:

```sh
OWNER_NAME=olga OWNER_PASSWORD='a long password' tmp/main
```

It listens on `HOST` and `PORT` (127.0.0.1:8080), and keeps its data in the folder `DATA` (data/).
This drafts a small language, and releases it:

```sh
site=127.0.0.1:8080
token=$(curl -s $site/login --json '{"name":"olga","password":"a long password"}' |
  sed 's/.*"token":"\([^"]*\)".*/\1/')
send() { curl -s -w '\n' -H "Authorization: Bearer $token" -X "$1" "$site$2" ${3:+--json} ${3:+"$3"}; }

send PUT /draft/names '{"symbol":"-","spoken":"minus"}'
send PUT /draft/rules/program "{\"alternatives\":[\"program '-' program\",\"NAME\"]}"
send PUT /draft/pages/subtraction '{"title":"Subtraction","blocks":[
  {"type":"prose","text":"Subtraction goes from left to right."},
  {"type":"example","code":"a - b - c","marked":"valid"},
  {"type":"example","code":"a -","marked":"invalid"}]}'
send GET /draft/report    # held: a - b - c has two readings

send PUT /draft/rules/program "{\"alternatives\":[\"program '-' NAME\",\"NAME\"]}"
send GET /draft/report    # releasable, at revision 4
send POST /editions '{"revision":4}'
curl -s $site/editions/1/pages/subtraction/spoken    # a minus b minus c

send PUT /draft/names '{"symbol":"-","spoken":"less"}'
send POST /editions '{"revision":5}'
curl -s "$site/editions/1/pages/subtraction/spoken?names=latest"    # a less b less c
```

Three things for the operator to know:
- **Older examples go back to the first edition.** With 100,000 ordinary ones, the draft's changes and
  a release each take from a few seconds to about 15, and so does each further part of the draft's
  list. A release whose lists of them are too large to save, or too slow to check, is refused and
  publishes nothing, though the report says that it's releasable.
  - An edition, its changes and its no-longer-parse list may take 256 MiB to save, and past that the
    release gets 413. An example that has just stopped parsing is in both lists, and a regrouped one
    also has its groups. So 20,000 of those with very long spoken forms are too large.
  - Checking may take 120 seconds, and past that a release gets 503, and the draft's changes 504. If
    the grammar has changed, each example is parsed under the latest edition's too. So five full
    manuals of `too_complex` or very ambiguous examples can be too slow.
  - Checking is also limited to 1 GiB of memory, and on a busy server to 60 seconds of CPU time. Out of
    memory, a release gets 413 or 500, and the draft's changes 507.
- **A new `OWNER_NAME` doesn't remove an owner.** If an owner's password is stolen, they delete their
  account with `DELETE /me`, and the operator starts the server with a new name.
- **A build from before changes were listed can't open this one's data.** Going back takes a backup.

## Grammar and speech
A rule is a list of alternatives, and every example is parsed as the rule `program`. An alternative
is a row of these, with spaces between. An empty one matches where there's nothing.

- A rule's name, such as `sum`. Any context-free grammar will do, including a left-recursive one.
- A keyword or a run of signs in single quotes, such as `'while'` or `'<='`.
- `NAME`, which is any word that isn't a keyword, `NUMBER`, which is digits, or `STRING`, which runs
  from one double quote to the next.

Whitespace only separates tokens, and the longest run of signs that the grammar has is one token.

A token is spoken by its spoken name. One that has none is spoken piece by piece, so `maxSize2` is
"max size 2", and each sign in it needs a name, including `_` and `"`. So does a token that's all
invisible characters, and a combining mark that's on no letter. An empty name makes a symbol silent.

A keyword's name is used only where a whole token is that keyword. So if `end` is silent, `endIndex` is
still "end index", and `"the end"` keeps both its words. Names for other words, and for signs including
`_`, apply inside names and strings too.

A capital that comes straight after a capital, and straight before a small letter, begins a new
piece, unless the small letters after it are just one `s`. So `parseXMLFile` is "parse xml file", and
`listURLs` is "list urls". That holds in any alphabet, in names, keywords and strings, and in the
words of a spoken name. A piece is spoken by its own spoken name, if it has one. Spelling can't
always show where a word ends: `XMLIsValid` is "xmlis valid" and `IPv6` is "i pv 6", until a
contributor names them.

## An older page by the latest names
A page keeps the spoken forms that it was released with. With `?names=latest`, its examples, valid and
invalid, are spoken by the names of the newest released edition instead.

- An example is still split into tokens by its own edition's grammar.
- A symbol that the newest edition doesn't name keeps any name that the page's edition gave it. One
  that the newest edition makes silent is silent.
- A name that either edition gave to one of its own keywords is used only for a token that's that
  keyword in the page's edition. Anywhere else it's as if that name hadn't been given.
- The JSON gains `names`, which is the newest edition's number. The plain text gains a paragraph after
  the title, such as "Spoken by the names of edition 2."
- If two of edition N's examples, on any of its pages, would clash by the latest names, then all its
  pages keep their released spoken forms. `names` is then N, and the paragraph is "Spoken by the names of
  edition N, because the latest names would make different examples sound alike." Two examples that
  edition N allowed to sound alike with each other don't count, whatever their new words.

Each request speaks the whole edition again. For the largest, that takes from a tenth of a second with
ordinary code, to about a second with the most awkward. The no-longer-parse list and the changes don't
have this option.

## Changes and warnings
A new grammar can leave an example valid, and give it another meaning. If `+` and `*` swap their
precedence, `print a + b * c` is spoken in the same words, and a reader couldn't tell. So each older
example is compared under the draft's grammar and the latest edition's, and gets the first of these
changes that fits. A group is a run of two or more tokens, at its place, that one rule matches. Rules'
names and spoken names don't count.

| `change` | When |
|-|-|
| `retokenized` | It has one parse in both, but other tokens, or a word became or stopped being a keyword. |
| `regrouped` | It has one parse in both, with different groups. |
| `ambiguous`, `no_parse`, `too_complex` | That's its verdict only under the draft. |
| `restored` | It has one parse only under the draft. |

If only the draft gives it one parse, the first two are tried against the edition that last published
it as valid. A regrouped example has `was`, the shortest group that's gone, and `now`, the shortest
that's new, if there are any. Each is the leftmost on a tie, and is spoken by the names of the example's
own edition. A list is in that order of changes, then newest edition first, then by page and code.

**A release that retokenizes or regroups an example needs a `warning`,** which tells readers what has
changed, as in `{"revision":9,"warning":"Plus now binds tighter."}`. Any other release is refused if it
has one, so that nobody sends it from habit. The report doesn't look at older examples, so read
`GET /draft/changes` as well. The edition keeps that list and the warning, and neither can be edited.

## Routes
Bodies are JSON. A list with a `next` goes on at `?from=NEXT`. A role includes those before it.

Anyone:
- `POST /join` and `POST /login` take `name` and `password`, and return a `token`. With that,
  `POST /logout` ends the session, and `DELETE /me` the account.
- Joining by a name that has an `@` gets 400 `bad_name`, since we can't check whose email address it is.
  If you joined by one earlier and can't be appointed, join again by another name. You can still log in
  to the old account, and delete it.
- `GET /editions` lists the editions, newest first.
- `GET /editions/N` has the grammar, spoken names, contents, and examples allowed to sound alike.
- `GET /editions/N/pages/SLUG` is a page, with each example's spoken form.
- `GET /editions/N/pages/SLUG/spoken` is the page as plain text to read aloud. Both take
  `?names=latest`, and any other `names` gets 400.
- `GET /editions/N/no-longer-parse` lists the older examples that this edition can't parse.
- `GET /editions/N/changes` has any `warning`, the `counts` of each kind, and 100 `changes` at a time.
- `GET /editions/N/changes/spoken` is the warning and the first 100 as plain text to read aloud. Both
  get 404 for an edition from before changes were listed.
- In plain text, an example or group with no spoken words says so, as in "Invalid example, with nothing
  to hear." Its spoken form in the JSON is "".

Contributors:
- `GET /draft` has the revision, grammar, spoken names and contents.
- `PUT /draft/rules/NAME` takes `alternatives`, and `DELETE` removes the rule.
- `PUT /draft/names` takes `symbol` and `spoken`, and `DELETE /draft/names?symbol=S` removes one.
- `PUT /draft/pages/SLUG` takes `title` and `blocks`. It has `GET` and `DELETE` too. Fetching or saving a
  page returns its `version`, which changes just when the page does. Send that back in a save's body, so
  as not to undo someone else's: if the page has since changed or been deleted, the save gets 409
  `page_changed`, and changes nothing.
- `POST /draft/try` takes `code`, and returns its verdict, its spoken form and up to two readings,
  each as a tree and in words. If there's no parse, it says at which token it got stuck.
- `GET /draft/report` lists all that holds a release: `undefined_rules`, `unnamed_symbols`, examples
  that are `not_as_marked`, and `clashes`, which are examples that sound alike.
- `GET /draft/changes` has the `revision`, `needs_warning`, the `counts` of each kind, and 100 `changes`
  at a time, even if the draft is held.
- `GET /draft/exceptions` lists the exceptions.

Maintainers:
- `PUT /draft/exceptions/ID` takes a `reason`, and allows the clash that has that id in the report.
  `DELETE` withdraws it, by its id in the report or in the list of exceptions.
- `POST /editions` takes the `revision` that was reviewed, and any `warning`, of up to 2,000 bytes. A
  warning needs a visible letter or digit, in any alphabet, or it gets 400. A release is refused with 409
  and the first that fits of `draft_changed`, `already_released`, `held`, and `warning_needed` or
  `warning_not_needed`.
- `PUT /members/NAME/role` takes a `role` of `reader`, `contributor` or `maintainer`. Only the owner
  can demote a maintainer, and nobody can appoint an owner.

## What's proved, and what's only tested
The numbers are those of the rules in NOTES.md. The proofs assume that the store keeps what it's given,
and say nothing of a request that crashes or runs out of time. They also leave out the work around them,
which is only tested: reading a request or a rule's notation, splitting code into tokens, handing the
stored draft and older examples to a release, and writing a reply.

Proved, for every grammar and draft:
- (1) In a release, each valid example has exactly one parse under its grammar, and each invalid one
  has none. src/parses.stet defines a parse without the parser.
- (2) If two of a release's examples have the same spoken form and different structures, then one
  exception covers them both, with those very structures and that spoken form. A structure is a parse
  tree in which a name, number or string counts only as it's spoken, so `maxSize` and `MaxSize` don't
  differ. Nor do two invalid examples, which have no tree. Trees are compared by their SHA-256.
- (3) A release has the draft's own grammar, spoken names and pages, and publishing stores those. No
  route changes an edition once it's released.
- (4) Each example that's published as valid becomes an older example. No other does, and none is ever
  forgotten. An edition's no-longer-parse list has every older example that has no parse. Any other on
  that list is marked `too_complex`.
- (6) No sign is left out of a released example. The proved part is that the sign, or the token that
  it's in, has a spoken name, whose words come at least once in the spoken form. The rest is only
  tested: the order of the words, that a repeated sign is said each time, that a token's own name is
  the one used, how letters, digits and accents are said, and how a name is turned into words.
- (8) Splitting a word into pieces never drops, adds or reorders a letter. Where it's cut, and that each
  piece is then spoken, are only tested.
- (9) A release lists each older example with the first change that fits, and lists nothing else. So if
  the parser finds one parse under both the latest edition and the draft, and the tokens or groups differ,
  the example is listed. One that's ambiguous in both, or `too_complex` in both, isn't. An edition has a
  warning just when it lists a retokenized or regrouped example. Finding a parse's tokens and groups is
  only tested.
- (10) Publishing stores the release's changes and its warning, and no route changes them afterward.
- (11) A reader's page has the title, prose, code, marks and order that it was released with. Without
  `?names=latest`, it has the released spoken forms too. With it, unless there would be a clash, each
  example is split by its own edition's grammar. It's spoken with the newest edition's names, or its own
  edition's for a symbol that has none there. How those names are then said is only tested.
- (2) If the latest names are used, any two of the edition's examples that sound alike by them are both
  invalid, or are both valid with tokens of the same kinds and spoken forms, or are in one clash that the
  edition allowed. They're refused only if two examples sound alike and differ in that way, and no allowed
  clash has all that sound like them. Sounds are compared by their SHA-256. That those tokens settle a
  valid example's structure is only tested.
- (13) The names that a name or a string is spoken with leave out those that a draft or edition gave to its
  own keywords, and no others. Finding which words are keywords is only tested.
- (14) Saving a page with a `version` succeeds just when the page exists and has that version, and
  otherwise changes nothing. That the route saves this way, and that different pages have different
  versions, are only tested.
- A draft isn't held without a reason: an undefined rule, an example whose verdict doesn't fit its mark,
  an unnamed symbol, or a clash with no exception. That `ambiguous`, `too_complex` and "unnamed" are never
  false alarms is only tested.

Checked by the compiler: (7, 12) the routes that show editions can read only the archive of editions.

Checked at run time:
- (3, 5) At every change to the data: the role of whoever edits the draft, records an exception or
  releases, that a new edition is of the draft's current revision, and the draft's size.
- That a new warning has a visible letter or digit.
- (2) That nothing in a tree has a character that its fingerprint uses as a separator.

Only tested:
- That an `ambiguous` example has two different parses, and that a small one is never
  `too_complex` under a small grammar. The parser is compared with a plain, separate count on 2,000
  grammars of three rules, for every input of up to five tokens, and on 1,000 of six rules, for code
  that's drawn from them.
- That the route which releases passes on the stored draft, the editions and all the older examples,
  and that each edit makes a new revision. Runs of edits, releases and power cuts are compared with a
  model.
- (2) That a clash is allowed just as a maintainer last decided, and with their reason.
- (6) That generated programs are spoken word for word, and that each Unicode character is heard or
  needs a name.
- (2, 8) Where words begin, and that each is spoken by its name. Speech is compared with a plain model
  on every row of four letters from 13 kinds, and on longer ones that are drawn.
- (7) That every route refuses the roles that it isn't for, and that nothing an outsider is sent
  changes with any kind of edit to the draft.
- (9) A parse's groups, `was` and `now`, and the order of the changes. They're compared with a plain
  model, which doesn't use the parser, on 1,000 drawn histories.
- (10) That an edition's list is the one that its draft showed. One function works out both, and runs
  of releases and power cuts compare them.
- (6, 12, 13) What's heard by the latest names. It's compared with a plain model on drawn code, names and
  keywords, and tried on an older build's data, and during a release and an edit.
- (2) That a clash by the latest names is judged as a release would judge it. The two are compared on
  2,000 drawn editions.
- (14) Saves by two contributors in drawn orders, and six at once.
- That whoever can join can be appointed, on over 1,400 odd names.
- What reports and other replies say, including an edition's contents and its allowed clashes.
- Releases that race with edits or each other, or meet a crash or a bad disk, the largest draft, the
  longest changes, and 100,000 older examples.
