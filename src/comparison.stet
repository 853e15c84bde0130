// Compares the older examples under a draft's grammar and the editions'.
import server/store
import ./changes { Change, Kind }
import ./draft { Draft }
import ./earley { Outcome }
import ./edition { BrokenExample, FrontMatter, OlderExample }
import ./explanation { verdict_of }
import ./language { Language }
import ./meaning { Group, Meaning }
import ./tokens

// What a draft is compared with. `editions` are by number, from 1.
pub data History {
  examples: List<OlderExample> = [],
  editions: store.Table<Int, FrontMatter> = store.Table(),
}

pub fn History.latest(self) -> Int { @editions.size() }

pub fn History.language(self, edition: Int) -> Language {
  @editions.read(edition, front => Language(front.rules, front.names))
    else panic("an older example is from an edition")
}

// `broken` is the no-longer-parse list. It's made here so that the draft parses each example once.
pub data Comparison { changes: List<Change> = [], broken: List<BrokenExample> = [] }

pub fn compare(draft: Draft, history: History) -> Comparison {
  claim lists_broken(draft.language(), history.examples, result.broken)

  if history.examples.is_empty() { return Comparison {} }

  (latest, next) = (history.language(history.latest()), draft.language())
  has_same_grammar =
    history.editions.read(history.latest(), front => front.rules == draft.rules) == true
  var own = LanguageCache { edition: history.latest(), language: copy latest }
  var changes = List<Change>(), broken = List<BrokenExample>()
  for example in history.examples {
    after = next.parse(example.code)
    verdict = verdict_of(after)
    if verdict is :no_parse | :too_complex { broken.push(BrokenExample { example, verdict }) }
    if has_same_grammar { continue }

    before = latest.parse(example.code)
    if change_of(history, edit own, example, before, after) is some(change) { changes.push(change) }
  }

  changes.sort_by(change => change.position())
  Comparison { changes, broken }
}

// All the editions' languages might not fit in memory. One is enough, since the older examples come
// edition by edition.
type LanguageCache { edition: Int, language: Language }

fn LanguageCache.load(edit self, history: History, edition: Int) {
  if @edition != edition {
    self = LanguageCache { edition, language: history.language(edition) }
  }
}

// `before` is the example's outcome under the latest edition, and `after` under the draft.
fn change_of(
  history: History,
  edit own: LanguageCache,
  example: OlderExample,
  before: Outcome,
  after: Outcome,
) -> Change? {
  if after is not :one_parse(_) and verdict_of(after) == verdict_of(before) { return none }
  match after {
    :ambiguous(_, _) => Change { change: :ambiguous, example }
    :no_parse(_) => Change { change: :no_parse, example }
    :too_complex => Change { change: :too_complex, example }
    :one_parse(reading) => {
      now = Meaning(reading)
      if before is :one_parse(earlier) {
        return new_meaning(history, edit own, example, Meaning(earlier), now)
      }

      restored = Change { change: :restored, example }
      own.load(history, example.edition)
      :one_parse(published) = own.language.parse(example.code) else return restored
      new_meaning(history, edit own, example, Meaning(published), now) else restored
    }
  }
}

fn new_meaning(
  history: History,
  edit own: LanguageCache,
  example: OlderExample,
  was: Meaning,
  now: Meaning,
) -> Change? {
  if was.tokens != now.tokens { return Change { change: :retokenized, example } }
  if was.groups == now.groups { return none }

  own.load(history, example.edition)
  Change {
    change: :regrouped,
    example,
    was: was.shortest_group_not_in(now).map(group => speak(own.language, example, was, group)),
    now: now.shortest_group_not_in(was).map(group => speak(own.language, example, now, group)),
  }
}

// A later edition may have split a sign, such as `<=`, that this language only has a whole name
// for.
fn speak(language: Language, example: OlderExample, meaning: Meaning, group: Group) -> Text {
  end = group.start + group.size
  heard = language.speak_tokens(meaning.tokens[group.start..end])
  if heard.unnamed.is_empty() { return heard.spoken }

  from = tokens.end_of(example.code, meaning.tokens[..group.start])
  language.speak(example.code[from..tokens.end_of(example.code, meaning.tokens[..end])]).spoken
}

// The terms that the claims above are stated in.

pub spec fn lists_broken(
  language: Language,
  older: [OlderExample],
  broken: [BrokenExample],
) -> Bool {
  has_all = every example in older {
    if language.parse(example.code) is :no_parse(_) {
      broken.has(BrokenExample { example, verdict: :no_parse })
    }
  }

  misses_none = every example in older {
    if language.has_no_parse(example.code) {
      any listed in broken { listed.example == example }
    }
  }

  has_all and misses_none and every listed in broken {
    older.has(listed.example) and match language.parse(listed.example.code) {
      :no_parse(_) => listed.verdict is :no_parse and language.has_no_parse(listed.example.code)
      :too_complex => listed.verdict is :too_complex
      else => false
    }
  }
}
