// A grammar and its spoken names, ready to parse and speak examples.
import codec
import sha256
import ./earley { Outcome, Parser }
import ./grammar { Grammar }
import ./parses { Reading }
import ./speech { Speech, SpokenNames }
import ./tokens { Token, Tokenizer }

pub type Code = Text where it.size <= 2_000

pub type Language { tokenizer: Tokenizer, parser: Parser, names: SpokenNames }

pub fn Language.new(rules: Grammar, names: SpokenNames) -> Language {
  claim identical(result.rules(), rules)

  Language { tokenizer: Tokenizer(rules), parser: Parser(rules), names }
}

pub fn Language.tokens(self, code: Code) -> List<Token> { @tokenizer.split(code) }

// The steps that an example may take depend only on its size. So its outcome is the same on every
// machine and in every draft, and a draft's limits on its size also bound the time to check it.
pub fn Language.parse(self, code: Code) -> Outcome {
  claim earley.is_right(@rules(), @tokens(code), result)

  @parser.parse(@tokens(code), max_steps: 50_000 + 2_000 * code.size)
}

pub spec fn Language.rules(self) -> Grammar { @parser.layout.source }

// These two are facts about the grammar, whatever the parser says.
pub spec fn Language.has_one_parse(self, code: Code) -> Bool {
  opaque
  any reading: Reading { parses.is_only_parse(@rules(), @tokens(code), reading) }
}

pub spec fn Language.has_no_parse(self, code: Code) -> Bool {
  opaque
  parses.has_no_parse(@rules(), @tokens(code))
}

pub fn Language.speak(self, code: Code) -> Speech {
  var heard = Speech()
  for token in @tokens(code) { heard.say_token(@names, token.text) }
  heard
}

// Says where each rule's match begins and ends, since brackets are hard to follow by ear.
pub fn Language.speak_reading(self, reading: Reading) -> Text {
  var heard = Speech()
  for part in reading {
    match part {
      :begin(rule) => heard.say_words("begin {rule}")
      :token(token) => heard.say_token(@names, token.text)
      :end(rule) => heard.say_words("end {rule}")
    }
  }

  heard.spoken
}

// A fingerprint of a parse tree. A name, a number or a string counts by its kind and by how it's
// spoken, since its spelling isn't structure, but which words fall inside it is.
pub fn Language.structure(self, reading: Reading) -> Text {
  var lines = ""
  for part in reading {
    match part {
      :begin(rule) => lines.add("({rule}\n")
      :token(token) => {
        terminal = token.terminal else panic("a parsed token is one of the grammar's")
        var heard = Speech()
        heard.say_token(@names, token.text)
        lines.add("{terminal} {heard.spoken}\n")
      }
      :end(_) => lines.add(")\n")
    }
  }

  codec.hex(sha256.sha256(lines))
}
