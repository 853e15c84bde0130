// A grammar and its spoken names, ready to parse and speak examples.
import ./earley { Outcome, Parser }
import ./grammar { Grammar }
import ./naming { SpokenNames }
import ./parses { Part, Reading }
import ./shape { Node, Shape }
import ./speech { Speech }
import ./tokens { Token, Tokenizer }
import ./voice { Voice }

pub type Code = Text where it.size <= 2_000

pub type Language { tokenizer: Tokenizer, parser: Parser, pub readonly voice: Voice }

pub fn Language.new(rules: Grammar, names: SpokenNames) -> Language {
  claim result.is_made_of(rules, names)

  tokenizer = Tokenizer(rules)
  Language { voice: Voice(names, tokenizer), tokenizer, parser: Parser(rules) }
}

pub fn Language.tokens(self, code: Code) -> List<Token> { @tokenizer.split(code) }

// The steps that an example may take depend only on its size. So its outcome is the same on every
// machine and in every draft, and a draft's limits on its size also bound the time to check it.
pub fn Language.parse(self, code: Code) -> Outcome {
  claim earley.is_right(@rules(), @tokens(code), result)

  @parser.parse(@tokens(code), max_steps: 50_000 + 2_000 * code.size)
}

pub spec fn Language.rules(self) -> Grammar { @parser.layout.source }

// It splits and parses by these rules, and speaks by these names.
pub spec fn Language.is_made_of(self, rules: Grammar, names: SpokenNames) -> Bool {
  identical(@rules(), rules)
    and identical(@tokenizer, Tokenizer(rules))
    and identical(@voice, Voice(names, @tokenizer))
}

// These two are facts about the grammar, whatever the parser says.
pub spec fn Language.has_one_parse(self, code: Code) -> Bool {
  opaque
  any reading: Reading { parses.is_only_parse(@rules(), @tokens(code), reading) }
}

pub spec fn Language.has_no_parse(self, code: Code) -> Bool {
  opaque
  parses.has_no_parse(@rules(), @tokens(code))
}

pub fn Language.speak(self, code: Code) -> Speech {
  claim if result.unnamed.is_empty() { @has_symbols(result.spoken, code) }

  @voice.speak(@tokens(code))
}

// Each symbol in the code has a name, and `spoken` has that name's words.
pub spec fn Language.has_symbols(self, spoken: Str, code: Code) -> Bool {
  opaque
  every token in @tokens(code) {
    speech.has_symbols(spoken, @voice.names_for(token), token.text)
  }
}

// Says where each rule's match begins and ends, since brackets are hard to follow by ear.
pub fn Language.speak_reading(self, reading: Reading) -> Text {
  var heard = Speech()
  for part in reading {
    match part {
      :begin(rule) => heard.say_words("begin {rule}")
      :token(token) => heard.say_token(@voice.names_for(token), token.text)
      :end(rule) => heard.say_words("end {rule}")
    }
  }

  heard.spoken
}

// A fingerprint of a parse tree.
pub fn Language.structure(self, reading: Reading) -> Text { shape.fingerprint(@shape_of(reading)) }

fn Language.shape_of(self, reading: Reading) -> Shape {
  claim result.size == reading.size and every i, part in reading { @stands_for(result[i], part) }

  reading.map(part => match part {
    :begin(rule) => Node.begin(rule)
    :token(token) => Node.token(
      terminal: token.terminal else panic("a parsed token is one of the grammar's"),
      spoken: @voice.spoken_form(token),
    )
    :end(_) => Node.end
  })
}

spec fn Language.stands_for(self, node: Node, part: Part) -> Bool {
  match part {
    :begin(rule) => node is :begin(name) and name == rule
    :token(token) => node is :token(terminal, spoken)
      and token.terminal == some(terminal)
      and spoken == @voice.spoken_form(token)
    :end(_) => node is :end
  }
}

// The same rules begin and end at the same places. A token counts by its kind and by how it's
// spoken, since its spelling isn't structure, but which words fall inside it is.
spec fn Language.is_same_tree(self, a: Reading, b: Reading) -> Bool {
  a.size == b.size and every i, part in a {
    match part {
      :begin(rule) => b[i] == :begin(rule)
      :token(token) => b[i] is :token(other)
        and token.terminal == other.terminal
        and @voice.spoken_form(token) == @voice.spoken_form(other)
      :end(_) => b[i] is :end(_)
    }
  }
}

// Two readings have one fingerprint just when they're one tree, unless SHA-256 has a collision.
pub proof fn structure_tells_trees_apart(language: Language, a: Reading, b: Reading) {
  require language.structure(a) returns _, language.structure(b) returns _

  spec is_same = language.structure(a) == language.structure(b)
  claim if is_same {
    language.is_same_tree(a, b) or shape.collide(language.shape_of(a), language.shape_of(b))
  }

  claim if language.is_same_tree(a, b) { is_same }

  shape.fingerprint_loses_nothing(language.shape_of(a), language.shape_of(b))
}
