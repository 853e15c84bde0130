// Random grammars that have every kind of terminal, and code that nearly follows them.
import random
import ./grammar { Alternative, Grammar, Rule, Symbol, Terminal }

const rule_names: List<Text> = ["program", "r1", "r2", "r3", "r4", "r5"]

const terminals: List<Terminal> = [
  :name,
  :number,
  :string,
  :literal("+"),
  :literal("plus"),
  :literal("("),
  :literal(")"),
]

pub fn one_of<T: Copy>(edit rng: random.Rng, choices: [T]) -> T { choices[rng.below(choices.size)] }

fn any_symbol(edit rng: random.Rng) -> Symbol {
  if rng.below(2) == 0 { return :rule(one_of(edit rng, rule_names)) }
  :terminal(one_of(edit rng, terminals))
}

pub fn any_grammar(edit rng: random.Rng) -> Grammar {
  var rules = Grammar()
  for name in rule_names {
    var alternatives = List<Alternative>()
    for _ in 0..=rng.below(4) {
      var symbols = List<Symbol>()
      for _ in 0..one_of(edit rng, [0, 1, 1, 1, 2, 2, 3, 5]) { symbols.push(any_symbol(edit rng)) }
      alternatives.push_unique(Alternative { symbols })
    }

    rules[name] = Rule { alternatives }
  }

  rules
}

fn any_spelling(edit rng: random.Rng, terminal: Terminal) -> Text {
  match terminal {
    :literal(text) => text
    :name => one_of(edit rng, ["a", "A", "aA"])
    :number => "1"
    :string => `"a"`
  }
}

// Up to twelve tokens that the grammar derives, which may be cut short or have one too many.
pub fn any_tokens(edit rng: random.Rng, rules: Grammar) -> List<Text> {
  var tokens = List<Text>(), pending: List<Symbol> = [:rule("program")]
  for _ in 0..60 {
    if tokens.size == 11 { break }
    match pending.pop() else break {
      :terminal(terminal) => tokens.push(any_spelling(edit rng, terminal))
      :rule(name) => pending.extend(one_of(edit rng, rules[name].alternatives).symbols.reversed())
    }
  }

  if rng.below(4) == 0 {
    extra = any_spelling(edit rng, one_of(edit rng, terminals))
    tokens.insert(rng.below(tokens.size + 1), extra)
  }

  tokens
}
