// Speaks tokens, each by the spoken names that apply to it. A keyword's name is only for that
// keyword, so a silent `end` isn't left out of `endIndex` or "the end".
import ./naming { SpokenNames }
import ./speech { Pronunciations, Speech, Words }
import ./tokens { Token, Tokenizer }

// `general` leaves out the names that were given to keywords.
pub type Voice { pub readonly all: Pronunciations, pub readonly general: Pronunciations }

// `tokenizer` is of the draft or edition that gave the names.
pub fn Voice.new(names: SpokenNames, tokenizer: Tokenizer) -> Voice {
  claim every symbol: Text {
    result.all.get(symbol) == names.get(symbol).map(name => Words(name))
  }

  claim every symbol: Text {
    result.general.get(symbol)
      == if tokenizer.is_keyword(symbol) { none } else { result.all.get(symbol) }
  }

  var all = Pronunciations()
  for symbol, name in names { all[symbol] = Words(name) }
  var general = copy all
  general.retain((symbol, _) => not tokenizer.is_keyword(symbol))
  Voice { all, general }
}

// Wherever `latest` has no name that applies, this voice's own is kept.
pub fn Voice.updated(self, latest: Voice) -> Voice {
  claim every symbol: Text {
    result.all.get(symbol) == (latest.all.get(symbol) else @all.get(symbol))
      and result.general.get(symbol) == (latest.general.get(symbol) else @general.get(symbol))
  }

  Voice { all: overlaid(@all, latest.all), general: overlaid(@general, latest.general) }
}

fn overlaid(own: Pronunciations, latest: Pronunciations) -> Pronunciations {
  claim every symbol: Text {
    result.get(symbol) == (latest.get(symbol) else own.get(symbol))
  }

  var names = own
  for symbol, name in latest { names[symbol] = name }
  names
}

// A keyword with no name of its own is spoken piece by piece, and its pieces aren't keywords.
pub fn Voice.names_for(self, token: Token) -> read Pronunciations {
  claim if token.terminal is some(:name | :string) { identical(result, @general) }

  if token.terminal is some(:literal(_)) and @all.has(token.text) { @all } else { @general }
}

pub fn Voice.speak(self, tokens: [Token]) -> Speech {
  claim if result.unnamed.is_empty() {
    every token in tokens {
      speech.has_symbols(result.spoken, @names_for(token), token.text)
    }
  }

  var heard = Speech()
  for token in tokens { heard.say_token(@names_for(token), token.text) }
  heard
}

pub fn Voice.spoken_form(self, token: Token) -> Text {
  var heard = Speech()
  heard.say_token(@names_for(token), token.text)
  heard.spoken
}
