// All of the draft at one revision, as a plain value that can be checked outside the store.
import ./clashes { Clash, Exception }
import ./grammar { Grammar }
import ./language { Language }
import ./manual { Example, Page }
import ./speech { SpokenNames }

pub data Draft {
  revision: Int = 0,
  rules: Grammar,
  names: SpokenNames,
  pages: Map<Text, Page>,  // by slug
  exceptions: List<Exception> = [],
}

pub fn Draft.language(self) -> Language { Language(@rules, @names) }

pub fn Draft.examples(self) -> List<Example> {
  claim every _, page in @pages {
    every block in page.blocks {
      if block is :example(example) { result.has(example) }
    }
  }

  @pages.values().flat_map(page => page.examples())
}

// A misspelled rule matches nothing, so an invalid example could pass for the wrong reason.
pub fn Draft.undefined_rules(self) -> List<Text> {
  var used = Set<Text>()
  used.add(grammar.start_rule)
  for symbol in grammar.symbols_in(@rules) {
    if symbol is :rule(name) { used.add(name) }
  }

  used.keys().filter(name => not @rules.has(name))
}

pub fn Draft.exception_for(self, clash: Clash) -> read Exception? {
  @exceptions.first_where(exception => exception.covers(clash))
}
