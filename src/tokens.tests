import ./samples { grammar_of }

fn tokens_of(code: Str) -> List<Token> {
  Tokenizer(grammar_of(["program = 'if' '<' '<=' '<<=' '-' '→'"])).split(code)
}

fn terminals(code: Str) -> Text {
  shown: List<Text> = tokens_of(code).map(token => match token.terminal {
    some(terminal) => "{terminal}"
    none => "?{token.text}"
  })

  shown.join(" ")
}

expect terminals(" \n\t") == ""
expect terminals("if iffy If _x größe2") == "'if' NAME NAME NAME NAME"
expect terminals("12 3x -4") == "NUMBER NUMBER NAME '-' NUMBER"
expect terminals("<<=<<-→<=") == "'<<=' '<' '<' '-' '→' '<='"
expect terminals(`"if < x" ""`) == "STRING STRING"
expect terminals(`a @ € "b`) == `NAME ?@ ?€ ?" NAME`

fn without_spaces(text: Str) -> List<Char> { text.char_list().filter(c => not c.is_space()) }

test "the tokens are all of the code, in order" (code: Text) {
  tokens = tokens_of(code)
  expect tokens.all(token => not token.text.is_empty())
  expect tokens.flat_map(token => without_spaces(token.text)) == without_spaces(code)
}
