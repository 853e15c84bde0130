// Compares the older examples under a draft's grammar and the editions'.
import server/store
import ./changes { Change, ChangeKind, needs_warning }
import ./draft { Draft }
import ./earley { Outcome }
import ./edition { BrokenExample, FrontMatter, OlderExample }
import ./explanation { verdict_of }
import ./grammar { Grammar }
import ./language { Code, Language }
import ./meaning { Group, Meaning }
import ./parses { Reading }
import ./tokens

// What a draft is compared with. `editions` are by number, from 1.
pub data History {
  examples: List<OlderExample> = [],
  editions: store.Table<Int, FrontMatter> = store.Table(),
}

pub fn History.latest(self) -> Int { @editions.size() }

pub fn History.language(self, edition: Int) -> Language {
  @editions.read(edition, front => Language(front.rules, front.names))
    else panic("an older example is from an edition")
}

fn History.has_grammar(self, rules: Grammar) -> Bool {
  @editions.read(@latest(), front => front.rules.entry_list() == rules.entry_list()) == true
}

// `broken` is the no-longer-parse list. It's made here so that the draft parses each example once.
pub data Comparison { changes: List<Change> = [], broken: List<BrokenExample> = [] }

pub fn compare(draft: Draft, history: History) -> Comparison {
  claim draft.language() returns _
  claim lists_broken(draft.language(), history.examples, result.broken)
  claim lists_changes(draft, history, result.changes)

  next = draft.language()
  if history.examples.is_empty() { return Comparison {} }

  latest = history.language(history.latest())
  has_same_grammar = history.has_grammar(draft.rules)
  var cache = LanguageCache { edition: history.latest(), language: copy latest }
  var changes = List<Change>(), broken = List<BrokenExample>()
  for at, example in history.examples {
    invariant cache.is_from(history)
    invariant lists_broken(next, history.examples[..at], broken)
    invariant lists_changes_of(draft, history, history.examples[..at], changes)

    after = next.parse(example.code)
    verdict = verdict_of(after)
    if verdict is :no_parse | :too_complex { broken.push(BrokenExample { example, verdict }) }
    if has_same_grammar { continue }

    before = latest.parse(example.code)
    if change_of(history, edit cache, example, before, after) is some(change) {
      changes.push(change)
    }
  }

  spec found = changes
  prove history.examples[..history.examples.size] == history.examples
  prove lists_changes_of(draft, history, history.examples, found)
  changes.sort_by(change => change.position())
  proof order_is_ignored(draft, history, found, changes)
  Comparison { changes, broken }
}

// All the editions' languages might not fit in memory. One is enough, since the older examples come
// edition by edition.
type LanguageCache { edition: Int, language: Language }

spec fn LanguageCache.is_from(self, history: History) -> Bool {
  history.language(@edition) returns _ and identical(@language, history.language(@edition))
}

fn LanguageCache.load(edit self, history: History, edition: Int) {
  proved require @is_from(history)
  claim @is_from(history) and @edition == edition

  if @edition != edition {
    self = LanguageCache { edition, language: history.language(edition) }
  }
}

// `before` is the example's outcome under the latest edition, and `after` under the draft.
fn change_of(
  history: History,
  edit cache: LanguageCache,
  example: OlderExample,
  before: Outcome,
  after: Outcome,
) -> Change? {
  proved require cache.is_from(history)
  claim cache.is_from(history)
  claim result?.change == first_that_fits(history, example, before, after)
  claim if result is some(change) { change.example == example }

  if after is not :one_parse(_) and verdict_of(after) == verdict_of(before) { return none }
  match after {
    :ambiguous(_, _) => Change { change: :ambiguous, example }
    :no_parse(_) => Change { change: :no_parse, example }
    :too_complex => Change { change: :too_complex, example }
    :one_parse(reading) => {
      now = Meaning(reading)
      if before is :one_parse(earlier) {
        return new_meaning(history, edit cache, example, Meaning(earlier), now)
      }

      restored = Change { change: :restored, example }
      cache.load(history, example.edition)
      :one_parse(published) = cache.language.parse(example.code) else return restored
      new_meaning(history, edit cache, example, Meaning(published), now) else restored
    }
  }
}

fn new_meaning(
  history: History,
  edit cache: LanguageCache,
  example: OlderExample,
  was: Meaning,
  now: Meaning,
) -> Change? {
  proved require cache.is_from(history)
  claim cache.is_from(history) and result?.change == difference(was, now)
  claim if result is some(change) { change.example == example }

  if was.tokens != now.tokens { return Change { change: :retokenized, example } }
  if was.groups == now.groups { return none }

  cache.load(history, example.edition)
  Change {
    change: :regrouped,
    example,
    was: was.shortest_group_not_in(now)
      .map(group => speak_group(cache.language, example, was, group)),
    now: now.shortest_group_not_in(was)
      .map(group => speak_group(cache.language, example, now, group)),
  }
}

// A later edition may have split a sign, such as `<=`, that this language only has a whole name
// for.
fn speak_group(language: Language, example: OlderExample, meaning: Meaning, group: Group) -> Text {
  end = group.start + group.size
  heard = language.voice.speak(meaning.tokens[group.start..end])
  if heard.unnamed.is_empty() { return heard.spoken }

  from = tokens.end_of(example.code, meaning.tokens[..group.start])
  language.speak(example.code[from..tokens.end_of(example.code, meaning.tokens[..end])]).spoken
}

// The terms that the claims above are stated in. Only claims use `difference`, `first_that_fits`
// and `kind_under`, which are ordinary functions so that a proof can suppose that they return.

fn difference(was: Meaning, now: Meaning) -> ChangeKind? {
  if was.tokens != now.tokens {
    :retokenized
  } else if was.groups != now.groups {
    :regrouped
  } else {
    none
  }
}

fn first_that_fits(
  history: History,
  example: OlderExample,
  before: Outcome,
  after: Outcome,
) -> ChangeKind? {
  if after is :one_parse(now) {
    known = if before is :one_parse(_) {
      before
    } else {
      history.language(example.edition).parse(example.code)
    }

    if known is :one_parse(was) and difference(Meaning(was), Meaning(now)) is some(kind) {
      return kind
    }
  }

  if after is :ambiguous(_, _) and before is not :ambiguous(_, _) { return :ambiguous }
  if after is :no_parse(_) and before is not :no_parse(_) { return :no_parse }
  if after is :too_complex and before is not :too_complex { return :too_complex }
  if after is :one_parse(_) and before is not :one_parse(_) { return :restored }
  none
}

// `same_grammar_changes_nothing` shows that the first line is no exception to the rest.
fn kind_under(draft: Draft, history: History, example: OlderExample) -> ChangeKind? {
  if history.has_grammar(draft.rules) { return none }
  before = history.language(history.latest()).parse(example.code)
  first_that_fits(history, example, before, draft.language().parse(example.code))
}

// Each example is listed with the first change that fits, and nothing else is listed.
spec fn lists_changes_of(
  draft: Draft,
  history: History,
  older: [OlderExample],
  changes: [Change],
) -> Bool {
  has_all = every example in older {
    if kind_under(draft, history, example) is some(kind) {
      any listed in changes { listed.example == example and listed.change == kind }
    }
  }

  has_all and every listed in changes {
    older.has(listed.example) and kind_under(draft, history, listed.example) == some(listed.change)
  }
}

pub spec fn lists_changes(draft: Draft, history: History, changes: [Change]) -> Bool {
  opaque
  lists_changes_of(draft, history, history.examples, changes)
}

pub spec fn lists_broken(
  language: Language,
  older: [OlderExample],
  broken: [BrokenExample],
) -> Bool {
  has_all = every example in older {
    if language.parse(example.code) is :no_parse(_) {
      broken.has(BrokenExample { example, verdict: :no_parse })
    }
  }

  misses_none = every example in older {
    if language.has_no_parse(example.code) {
      any listed in broken { listed.example == example }
    }
  }

  has_all and misses_none and every listed in broken {
    older.has(listed.example) and match language.parse(listed.example.code) {
      :no_parse(_) => listed.verdict is :no_parse and language.has_no_parse(listed.example.code)
      :too_complex => listed.verdict is :too_complex
      else => false
    }
  }
}

pub proof fn same_grammar_changes_nothing(draft: Draft, history: History, code: Code) {
  require history.has_grammar(draft.rules), history.language(history.latest()) returns _
  require draft.language() returns _
  claim history.language(history.latest()).parse(code) == draft.language().parse(code)

  maps_go_by_entries()
  front = history.editions.row(history.latest()) else never
  prove identical(front.rules, draft.rules)
}

// No example that readers know gets another meaning, unless it's listed and a warning is needed.
pub proof fn no_meaning_changes_quietly(
  draft: Draft,
  history: History,
  changes: [Change],
  example: OlderExample,
  was: Reading,
  now: Reading,
) {
  require lists_changes(draft, history, changes), history.examples.has(example)
  require history.language(history.latest()).parse(example.code) == :one_parse(was)
  require draft.language().parse(example.code) == :one_parse(now)
  require Meaning(was) != Meaning(now), kind_under(draft, history, example) returns _
  claim needs_warning(changes) and any listed in changes { listed.example == example }

  if history.has_grammar(draft.rules) { same_grammar_changes_nothing(draft, history, example.code) }
  prove not history.has_grammar(draft.rules)
  prove kind_under(draft, history, example) == difference(Meaning(was), Meaning(now))
  prove lists_changes_of(draft, history, history.examples, changes)
}

proof fn order_is_ignored(draft: Draft, history: History, found: [Change], sorted: [Change]) {
  require lists_changes_of(draft, history, history.examples, found), is_permutation(found, sorted)
  claim lists_changes(draft, history, sorted)
}
