// All of the draft at one revision, as a plain value that can be checked outside the store.
import ./clashes { Clash, Exception }
import ./grammar { Grammar }
import ./language { Language }
import ./manual { Example, Page }
import ./naming { SpokenNames }

pub data Draft {
  revision: Int = 0,
  rules: Grammar,
  names: SpokenNames,
  pages: Map<Text, Page>,  // by slug
  exceptions: List<Exception> = [],
}

pub fn Draft.language(self) -> Language { Language(@rules, @names) }

pub fn Draft.examples(self) -> List<Example> {
  claim every _, page in @pages {
    every block in page.blocks {
      if block is :example(example) { result.has(example) }
    }
  }

  claim every example in result {
    any _, page in @pages { page.blocks.has(:example(example)) }
  }

  @pages.values().flat_map(page => page.examples())
}

// A misspelled rule matches nothing, so an invalid example could pass for the wrong reason.
pub fn Draft.undefined_rules(self) -> List<Text> {
  claim result.is_empty() == grammar.defines_its_rules(@rules)

  var used = Set<Text>()
  used.add(grammar.start_rule)
  symbols = grammar.symbols_in(@rules)
  for at, symbol in symbols {
    invariant every name: Text {
      used.has(name) == (name == grammar.start_rule or symbols[..at].has(:rule(name)))
    }

    if symbol is :rule(name) { used.add(name) }
  }

  undefined = used.keys().filter(name => not @rules.has(name))
  prove every name: Text {
    if used.has(name) and not @rules.has(name) { undefined.has(name) }
  }

  undefined
}

pub fn Draft.exception_for(self, clash: Clash) -> read Exception? {
  @exceptions.first_where(exception => exception.allows(clash))
}
