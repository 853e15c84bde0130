// What a parse is, in terms of the grammar alone. The parser's claims are stated in these terms.
import ./grammar { Grammar, Symbol, is_alternative, start_rule }
import ./tokens { Token }

// A parse tree, written out from left to right. It's flat, since a tree can be very deep.
pub type Reading = List<Part>
pub type Part = begin(rule: Text) | token(Token) | end(rule: Text)

pub spec fn is_parse(rules: Grammar, tokens: [Token], reading: [Part]) -> Bool {
  matches(rules, tokens, [:rule(start_rule)], 0, tokens.size, reading)
}

pub spec fn is_only_parse(rules: Grammar, tokens: [Token], reading: [Part]) -> Bool {
  is_parse(rules, tokens, reading) and every other: Reading {
    if is_parse(rules, tokens, other) { other == reading }
  }
}

pub spec fn has_no_parse(rules: Grammar, tokens: [Token]) -> Bool {
  every reading: Reading { not is_parse(rules, tokens, reading) }
}

// Whether `reading` is a way for the row `symbols` to match `tokens[from..to]`. The last symbol
// takes the end of both, and the other symbols take the rest.
pub spec fn matches(
  rules: Grammar,
  tokens: [Token],
  symbols: [Symbol],
  from: Int,
  to: Int,
  reading: [Part],
) -> Bool {
  opaque

  decreases reading.size
  claim if result { 0 <= from <= to <= tokens.size }

  if not (0 <= from <= to <= tokens.size) { return false }
  last = symbols.last() else return from == to and reading.is_empty()
  (others, end) = (symbols[..symbols.size - 1], reading.size - 1)
  end >= 0 and match last {
    :terminal(terminal) => from < to
      and tokens[to - 1].terminal == some(terminal)
      and reading[end] == :token(tokens[to - 1])
      and matches(rules, tokens, others, from, to - 1, reading[..end])
    :rule(name) => rules.get(name) is some(rule) and any alternative in rule.alternatives {
      any middle in from..to + 1 {
        any begin in 0..end {
          reading[begin] == :begin(name)
            and reading[end] == :end(name)
            and matches(rules, tokens, alternative.symbols, middle, to, reading[begin + 1..end])
            and matches(rules, tokens, others, from, middle, reading[..begin])
        }
      }
    }
  }
}

// A match of some symbols, and then of a rule's alternative, is a match of them and the rule.
pub proof fn add_rule(
  rules: Grammar,
  tokens: [Token],
  symbols: [Symbol],
  from: Int,
  middle: Int,
  reading: [Part],
  name: Text,
  alternative: [Symbol],
  to: Int,
  inner: [Part],
) {
  require matches(rules, tokens, symbols, from, middle, reading)
  require is_alternative(rules, name, alternative)
  require matches(rules, tokens, alternative, middle, to, inner)

  spec whole = reading + [:begin(name)] + inner + [:end(name)]
  claim matches(rules, tokens, symbols + [:rule(name)], from, to, whole)
}
