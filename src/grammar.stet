// A context-free grammar, in the notation that contributors write: `sum '+' product`.
import json { RawJson }
import ./characters

pub type Grammar = Map<Text, Rule>

// Every example is parsed as this rule.
pub const start_rule = "program"

pub type RuleName = Text
  where is_rule_name(it), "must be 1 to 40 of a-z, 0-9 and _, and begin with a letter"

fn is_rule_name(text: Str) -> Bool {
  text.size <= 40
    and text.get(0) is some('a'..='z')
    and text.bytes.all(c => c is 'a'..='z' | '0'..='9' | '_')
}

pub const max_literal_size = 40

pub type Terminal = literal(Text) | name | number | string
pub type Symbol = rule(Text) | terminal(Terminal)

pub Terminal is Shown {
  fn text(self) -> Text {
    match self {
      :literal(text) => "'{text}'"
      :name => "NAME"
      :number => "NUMBER"
      :string => "STRING"
    }
  }
}

fn read_symbol(word: Str) -> Symbol? {
  if word == "NAME" { return :terminal(:name) }
  if word == "NUMBER" { return :terminal(:number) }
  if word == "STRING" { return :terminal(:string) }
  if is_rule_name(word) { return :rule(word) }

  literal = try (try word.strip_prefix("'")).strip_suffix("'")
  if literal.size > max_literal_size or not characters.is_word_or_signs(literal) { return none }
  :terminal(:literal(literal))
}

// One way to match a rule. With no symbols, it matches where there's nothing.
pub data Alternative { symbols: List<Symbol> }

pub Alternative is Shown {
  fn text(self) -> Text {
    words: List<Text> = @symbols.map(symbol => match symbol {
      :rule(name) => name
      :terminal(terminal) => "{terminal}"
    })

    words.join(" ")
  }
}

pub Alternative is FromText {
  misfit =
    "must be rule names, NAME, NUMBER, STRING and quoted keywords or signs, with spaces between"

  fn read(text: Str) -> Alternative? {
    var symbols = List<Symbol>()
    for word in text.words() { symbols.push(try read_symbol(word)) }
    Alternative { symbols }
  }
}

// A repeated alternative would give an example two readings that nobody could tell apart.
pub type Alternatives = List<Alternative>
  where not it.is_empty() and are_distinct(it) and is_short(it),
    "must have one or more different alternatives, of up to 4,000 bytes in all"

fn is_short(alternatives: [Alternative]) -> Bool {
  alternatives.sum(alternative => "{alternative}".size) <= 4_000
}

fn are_distinct(alternatives: [Alternative]) -> Bool {
  Set.of(alternatives.map(alternative => "{alternative}")).size == alternatives.size
}

pub data Rule { alternatives: Alternatives }

pub spec fn is_alternative(rules: Grammar, name: Str, symbols: [Symbol]) -> Bool {
  rules.get(name) is some(rule) and any each in rule.alternatives { each.symbols == symbols }
}

pub spec fn mentions(rules: Grammar, symbol: Symbol) -> Bool {
  any _, rule in rules {
    any alternative in rule.alternatives { alternative.symbols.has(symbol) }
  }
}

pub spec fn defines_its_rules(rules: Grammar) -> Bool {
  rules.has(start_rule) and every name: Text {
    if mentions(rules, :rule(name)) { rules.has(name) }
  }
}

pub fn symbols_in(rules: Grammar) -> List<Symbol> {
  claim every symbol in result { mentions(rules, symbol) }
  claim every symbol: Symbol {
    if mentions(rules, symbol) { result.has(symbol) }
  }

  rules.values().flat_map(rule => rule.alternatives.flat_map(alternative => alternative.symbols))
}

// Each rule's alternatives, as clients are sent them. A copy would take 20 times the memory.
pub type ShownGrammar = Map<Text, RawJson>

pub fn shown(rules: Grammar) -> ShownGrammar {
  Map.of_pairs(rules.map((name, rule) => (name, json.encode_raw(rule.alternatives))))
}
