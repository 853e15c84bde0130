import json

test "an alternative is read symbol by symbol, and printed back" {
  alternative = Alternative.read(" sum  '<='\tNAME ''' NUMBER STRING 'if'") else panic("unread")
  expect alternative.symbols[0] == :rule("sum")
  expect alternative.symbols[1] == :terminal(:literal("<="))
  expect alternative.symbols[3] == :terminal(:literal("'"))
  expect "{alternative}" == "sum '<=' NAME ''' NUMBER STRING 'if'"
}

expect Alternative.read("") == Alternative { symbols: [] }
expect Alternative.read(each("'", "''", "'a", "+", "Sum", "'a+'", "'1'", `'"'`, "a|b")) is none

test "a rule needs an alternative, and can't repeat one" {
  expect json.try_decode<Alternatives>(`["a b",""]`) is not none
  expect json.try_decode<Alternatives>(`[]`) is none
  expect json.try_decode<Alternatives>(`["a b","a  b"]`) is none
}

test "a rule has at most 4,000 bytes" {
  expect json.try_decode<Alternatives>(json.encode(["a ".repeat(1_999) + "ab"])) is not none
  expect json.try_decode<Alternatives>(json.encode(["a ".repeat(1_999) + "ab", "c"])) is none
}
