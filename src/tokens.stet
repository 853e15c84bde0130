// Splits an example into tokens. There's one way to split any text, and whitespace only separates.
import unicode
import ./characters
import ./grammar { Grammar, Terminal }

// `terminal` is none for a sign that the grammar doesn't have, which nothing can match.
pub data Token { text: Text, terminal: Terminal? }

pub type Tokenizer { literals: Set<Text> }

// Any reader's request can make one, so this doesn't copy the grammar as `symbols_in` does.
pub fn Tokenizer.new(rules: Grammar) -> Tokenizer {
  var literals = Set<Text>()
  for _, rule in rules {
    for alternative in rule.alternatives {
      for symbol in alternative.symbols {
        if symbol is :terminal(:literal(text)) { literals.add(text) }
      }
    }
  }

  Tokenizer { literals }
}

// `_` is split off like a word, but it's spoken as a sign.
pub fn Tokenizer.is_keyword(self, symbol: Str) -> Bool {
  @literals.has(symbol)
    and symbol != "_"
    and symbol.decode_char(0) is some((first, _))
    and characters.starts_word(first)
}

pub fn Tokenizer.split(self, code: Str) -> List<Token> {
  var tokens = List<Token>(), rest = code
  loop {
    rest = unicode.split_prefix_where(rest, c => c.is_space()).1
    (first, size) = rest.decode_char(0) else return tokens
    token = @first_token(rest, first, size)
    rest = rest[token.text.size..]
    tokens.push(token)
  }
}

fn Tokenizer.first_token(self, code: Str, first: Char, first_size: Int) -> Token {
  if characters.starts_word(first) {
    word = unicode.split_prefix_where(code, characters.continues_word).0
    return Token { text: word, terminal: if @literals.has(word) { :literal(word) } else { :name } }
  }

  if unicode.is_digit(first) {
    return Token { text: unicode.split_prefix_where(code, unicode.is_digit).0, terminal: :number }
  }

  if first == '"' and code[1..].find('"') is some(inner_size) {
    return Token { text: code[..inner_size + 2], terminal: :string }
  }

  // The longest run of signs that the grammar has is the token.
  var signs =
    unicode.split_prefix_where(code.first_bytes(grammar.max_literal_size), characters.is_sign).0
  while not signs.is_empty() {
    if @literals.has(signs) { return Token { text: signs, terminal: :literal(signs) } }
    signs = signs.first_bytes(signs.size - 1)
  }

  Token { text: code[..first_size], terminal: none }
}

// The offset in `code` just after `leading`, which are its first tokens.
pub fn end_of(code: Str, leading: [Token]) -> Int {
  var at = 0
  for token in leading {
    space = code[at..].find_bytes(token.text) else panic("a token is from its code")
    at += space + token.text.size
  }

  at
}
