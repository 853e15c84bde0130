import ./samples { draft_of }

fn structure_of(lines: [Str], code: Code) -> Text? {
  language = draft_of(lines, [("+", "plus"), (`"`, "")], []).language()
  if language.parse(code) is :one_parse(reading) { language.structure(reading) } else { none }
}

test "a structure is what stored exceptions have for it" {
  expect structure_of(["program = sum '+' NUMBER STRING", "sum = NAME"], `maxSize + 2 "hi"`)
    == "6117c2a8e3df7a382a7654ed357b70850a9111ae283105dc1b8a4667cb8dfb19"
}

test "a string of several lines has a structure" {
  lines = ["program = STRING"]
  expect structure_of(lines, "\"a\n)\r\nb\"") is some(found)
    and found == structure_of(lines, `"a ) b"`)
}
