import ./samples { grammar_of }

fn tokens_of(code: Str) -> List<Token> {
  Tokenizer(grammar_of(["program = 'if' '<' '<=' '<<=' '-' '→'"])).split(code)
}

fn terminals(code: Str) -> Text {
  shown: List<Text> = tokens_of(code).map(token => match token.terminal {
    some(terminal) => "{terminal}"
    none => "?{token.text}"
  })

  shown.join(" ")
}

expect terminals(" \n\t") == ""
expect terminals("if iffy If _x größe2") == "'if' NAME NAME NAME NAME"
expect terminals("12 3x -4") == "NUMBER NUMBER NAME '-' NUMBER"
expect terminals("<<=<<-→<=") == "'<<=' '<' '<' '-' '→' '<='"
expect terminals(`"if < x" ""`) == "STRING STRING"
expect terminals(`a @ € "b`) == `NAME ?@ ?€ ?" NAME`

fn without_spaces(text: Str) -> List<Char> { text.char_list().filter(c => not c.is_space()) }

test "the tokens are all of the code, in order" (code: Text) {
  tokens = tokens_of(code)
  expect tokens.all(token => not token.text.is_empty())
  expect tokens.flat_map(token => without_spaces(token.text)) == without_spaces(code)
}

type Key = Int where 0 <= it < 13
type Typing = List<Key> where it.size <= 20

const keys: [Str] = ["if", "é", "_", "7", "٣", "<", "=", "-", "→", "@", `"`, " ", "\u{a0}"]

// What README.md says that all of `text` is, if it's made of those keys.
fn described(text: Str) -> Terminal? {
  if text is "if" | "<" | "<=" | "<<=" | "-" | "→" { return :literal(text) }
  chars = text.char_list()
  if chars.all(c => c is '7' | '٣') { return :number }
  if chars[0] is not '7' | '٣' and chars.all(c => "ifé_7٣".contains("{c}")) { return :name }
  if text.count(`"`) == 2 and text.starts_with(`"`) and text.ends_with(`"`) { return :string }
  none
}

test "each token is the longest that README.md describes, or else one character" (typing: Typing) {
  code: Text = typing.map(key => keys[key]).join("")
  var rest = unicode.trim(code), expected = List<Token>()
  while not rest.is_empty() {
    var token = Token { text: "", terminal: none }, prefix = ""
    for c in rest.chars {
      prefix.push_char(c)
      terminal = described(prefix)
      if token.text.is_empty() or terminal is not none { token = Token { text: prefix, terminal } }
    }

    rest = unicode.trim(rest[token.text.size..])
    expected.push(token)
  }

  expect tokens_of(code) == expected
}
