// Helpers that several modules' tests share.
import ./grammar { Alternative, Grammar, Rule }

// Reads lines such as `sum = sum '+' NAME | NAME`.
pub fn grammar_of(lines: [Str]) -> Grammar {
  var rules = Grammar()
  for line in lines {
    (name, definition) = line.cut_text(" =")
    var alternatives = List<Alternative>()
    for text in (definition else panic("no =")).split('|') {
      alternatives.push(Alternative.read(text) else panic("bad notation"))
    }

    rules[name] = Rule { alternatives }
  }

  rules
}
