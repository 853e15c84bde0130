import ./samples { draft_of }

fn structure_of(lines: [Str], code: Code) -> Text? {
  language = draft_of(lines, [("+", "plus"), (`"`, "")], []).language()
  if language.parse(code) is :one_parse(reading) { language.structure(reading) } else { none }
}

test "a structure is what stored exceptions have for it" {
  expect structure_of(["program = sum '+' NUMBER STRING", "sum = NAME"], `maxSize + 2 "hi"`)
    == "6117c2a8e3df7a382a7654ed357b70850a9111ae283105dc1b8a4667cb8dfb19"
}

test "a string of several lines has a structure" {
  lines = ["program = STRING"]
  expect structure_of(lines, "\"a\n)\r\nb\"") is some(found)
    and found == structure_of(lines, `"a ) b"`)
}

const some_names: [(Str, Str)] = [
  ("<", "Less-Than"),
  ("=", "equals"),
  ("<=", "at most"),
  ("_", ""),
  (`"`, "quote"),
  ("fn", "function"),
  ("4", "for"),
]

// How each is heard under those names, as a token and inside a string.
table Sample   | code: Str   | alone: Str    | quoted: Str {
  word         | "total"     | "total"       | "total"
  styled       | "ＧＲÖßE"   | "gr öß e"     | "gr öß e"
  camel        | "maxSize42" | "max size 42" | "max size 42"
  snake        | "fn_4_x"    | "fn for x"    | "fn for x"
  other_script | "数値٣"     | "数値 ٣"      | "数値 ٣"
  keyword      | "fn"        | "function"    | "fn"
  number       | "007"       | "007"         | "007"
  named_number | "4"         | "for"         | "for"
  sign         | "<"         | "less than"   | "less than"
  signs        | "<="        | "at most"     | "less than equals"
  silent       | "_"         | ""            | ""
  unnamed      | "@"         | "@"           | "@"
}

type Inside = List<Sample> where it.size <= 5
type Written = token(Sample) | string(Inside)
type Program = List<Written> where it.size <= 25

test "every letter, digit and symbol is spoken once, in order" (program: Program) {
  var code = List<Text>(), words = List<Text>()
  for written in program {
    match written {
      :token(sample) => {
        code.push(sample.code)
        words.push(sample.alone)
      }
      :string(samples) => {
        code.push("\"{samples.map(sample => sample.code).join(" ")}\"")
        words.push("quote")
        for sample in samples { words.push(sample.quoted) }
        words.push("quote")
      }
    }
  }

  heard = draft_of(["program = 'fn' '<='"], some_names, []).language().speak(code.join("\n"))
  expect heard.spoken == words.filter(word => not word.is_empty()).join(" ")
  expect heard.unnamed.join(" ") == if words.has("@") { "@" } else { "" }
}
