// Helpers that several modules' tests share.
import server/saved_state
import ./archive { Archive }
import ./clashes { Clash, Exception }
import ./comparison { History }
import ./draft { Draft }
import ./edition { FrontMatter, OlderExample }
import ./grammar { Alternative, Grammar, Rule }
import ./manual { Block, Example, Page }
import ./naming { SpokenNames }
import ./release
import ./review { Review }

// Reads lines such as `sum = sum '+' NAME | NAME`.
pub fn grammar_of(lines: [Str]) -> Grammar {
  var rules = Grammar()
  for line in lines {
    (name, definition) = line.cut_text(" =")
    var alternatives = List<Alternative>()
    for text in (definition else panic("no =")).split('|') {
      alternatives.push(Alternative.read(text) else panic("bad notation"))
    }

    rules[name] = Rule { alternatives }
  }

  rules
}

pub fn valid(code: Str) -> Block { :example(Example { code, marked: :valid }) }

pub fn invalid(code: Str) -> Block { :example(Example { code, marked: :invalid }) }

// A draft with one page.
pub fn draft_of(lines: [Str], spoken_names: [(Str, Str)], blocks: [Block]) -> Draft {
  var names = SpokenNames(), pages = Map<Text, Page>()
  for (symbol, spoken) in spoken_names { names[symbol] = spoken }
  pages["intro"] = Page { title: "Introduction", blocks }
  Draft { rules: grammar_of(lines), names, pages }
}

pub fn history_of(editions: [Draft], examples: [OlderExample]) -> History {
  var history = History { examples }
  for index, draft in editions {
    front = FrontMatter { rules: draft.rules, names: draft.names, contents: [], sound_alikes: [] }
    history.editions.insert(index + 1, front)
  }

  history
}

pub fn exception_for(clash: Clash) -> Exception {
  Exception { clash, reason: "harmless", recorded_by: "mia", recorded_at: Moment.epoch() }
}

// The draft has to be releasable, and to need no warning.
pub fn publish(edit archive: Archive, draft: Draft) {
  prepared = release.prepare(Review(draft), archive.history()) else panic("held")
  _ = archive.publish(prepared, none, saved_state.fake_tx("mia", Moment.epoch()))
}
