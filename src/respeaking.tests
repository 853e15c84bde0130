import ./manual { Mark, Prose }
import ./naming { SpokenNames }
import ./samples { draft_of, grammar_of }

fn front_of(names: [(Str, Str)]) -> FrontMatter {
  draft = draft_of(["program = 'fn' '<='"], names, [])
  FrontMatter { rules: draft.rules, names: draft.names, contents: [], sound_alikes: [] }
}

fn page_of(code: Str, marked: Mark, spoken: Str) -> SpokenPage {
  example = SpokenExample { code, marked, spoken }
  SpokenPage { title: "Plus", blocks: [:example(example), :prose(Prose { text: code })] }
}

fn expect_heard(code: Str, own: [(Str, Str)], latest: [(Str, Str)], spoken: Str) {
  for marked in Mark.all {
    expect Respeaker(front_of(own), front_of(latest).voice())
        .respeak(page_of(code, marked, "as released"))
      == page_of(code, marked, spoken)
  }
}

test "a symbol has the latest name, or else its own edition's" {
  expect_heard("a + b - 4", [("+", "plus"), ("-", "minus")], [("+", "add")], "a add b minus 4")
  expect_heard("fn maxSize", [], [("fn", "function"), ("Size", "length")], "function max length")
  expect_heard("", [], [("+", "add")], "")
}

test "the latest names can silence a symbol, or give a silent one a voice" {
  expect_heard("(a)", [("(", "open"), (")", "")], [("(", ""), (")", "close")], "a close")
  expect_heard("()", [("(", "open"), (")", "")], [("(", "")], "")
}

test "a whole token's name comes before its pieces', whichever edition gave it" {
  (whole, pieces): ([(Str, Str)], [(Str, Str)]) = ([("<=", "at most")], [("<", "below"), ("=", "")])
  expect_heard("a <= b", whole, pieces, "a at most b")
  expect_heard("a <= b", pieces, whole, "a at most b")
}

test "a name for signs that the page's grammar splits isn't used" {
  expect_heard("a ++", [("+", "plus")], [("++", "increment")], "a plus plus")
}

// A plain model of what README.md says of the latest names. It uses neither the tokenizer nor
// speech.
table Written | code: Str  | pieces: [Str] {
  short_word  | "fn"       | ["fn"]
  word        | "max"      | ["max"]
  words       | "maxSize4" | ["max", "Size", "4"]
  underscore  | "_"        | ["_"]
  snake       | "max_fn"   | ["max", "_", "fn"]
  number      | "4"        | ["4"]
  sign        | "<"        | ["<"]
  signs       | "<="       | ["<", "="]
  string      | `"max <="` | [`"`, "max", "<", "=", `"`]
}

// The first five may be keywords.
const symbols: [Str] = ["fn", "max", "maxSize4", "Size", "_", "4", "<", "=", "<=", `"`]

type Naming = unnamed | silent | named
type Program = List<Written> where it.size <= 12

data PlainEdition { namings: [Naming; 10], keywords: [Bool; 5] }  // by symbol

fn PlainEdition.has_keyword(self, word: Str) -> Bool {
  symbols.find(word) is some(i) and @keywords.get(i) == true
}

fn PlainEdition.front(self, prefix: Str) -> FrontMatter {
  var names = SpokenNames()
  for i, naming in @namings {
    if naming is :silent { names[symbols[i]] = "" }
    if naming is :named { names[symbols[i]] = "{prefix} {i}" }
  }

  quoted: List<Text> = symbols.filter(word => @has_keyword(word)).map(word => "'{word}'")
  rules = grammar_of(["program = '<=' {quoted.join(" ")}"])
  FrontMatter { ..front_of([]), rules, names }
}

fn PlainEdition.name(self, prefix: Str, symbol: Str, is_keyword_here: Bool) -> Text? {
  if @has_keyword(symbol) and symbol != "_" and not is_keyword_here { return none }
  @front(prefix).names.get(symbol).map(name => "{name}")
}

test "a token has the latest name or its own, or else its pieces do, but only a keyword has a keyword's" (
  program: Program,
  own: PlainEdition,
  latest: PlainEdition,
) {
  var words = List<Text>()
  for token in program {
    is_keyword = own.has_keyword(token.code)
    whole = latest.name("new", token.code, is_keyword) else own.name("old", token.code, is_keyword)
    if whole is some(name) {
      words.push(name)
      continue
    }

    for piece in token.pieces {
      name = latest.name("new", piece, false) else own.name("old", piece, false)
      words.push(name else piece.lower_ascii())
    }
  }

  code = program.map(token => token.code).join(" ")
  expect Respeaker(own.front("old"), latest.front("new").voice()).respeak(page_of(code, :valid, ""))
    == page_of(code, :valid, words.filter(word => not word.is_empty()).join(" "))
}
