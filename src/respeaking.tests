import ./manual { Mark, Prose }
import ./samples { draft_of }

fn front_of(names: [(Str, Str)]) -> FrontMatter {
  draft = draft_of(["program = 'fn' '<='"], names, [])
  FrontMatter { rules: draft.rules, names: draft.names, contents: [], sound_alikes: [] }
}

fn page_of(code: Str, marked: Mark, spoken: Str) -> SpokenPage {
  example = SpokenExample { code, marked, spoken }
  SpokenPage { title: "Plus", blocks: [:example(example), :prose(Prose { text: code })] }
}

fn expect_heard(code: Str, own: [(Str, Str)], latest: [(Str, Str)], spoken: Str) {
  for marked in Mark.all {
    expect respeak(page_of(code, marked, "as released"), front_of(own), front_of(latest).names)
      == page_of(code, marked, spoken)
  }
}

test "a symbol has the latest name, or else its own edition's" {
  expect_heard("a + b - 4", [("+", "plus"), ("-", "minus")], [("+", "add")], "a add b minus 4")
  expect_heard("fn maxSize", [], [("fn", "function"), ("Size", "length")], "function max length")
  expect_heard("", [], [("+", "add")], "")
}

test "the latest names can silence a symbol, or give a silent one a voice" {
  expect_heard("(a)", [("(", "open"), (")", "")], [("(", ""), (")", "close")], "a close")
  expect_heard("()", [("(", "open"), (")", "")], [("(", "")], "")
}

test "a whole token's name comes before its pieces', whichever edition gave it" {
  (whole, pieces): ([(Str, Str)], [(Str, Str)]) = ([("<=", "at most")], [("<", "below"), ("=", "")])
  expect_heard("a <= b", whole, pieces, "a at most b")
  expect_heard("a <= b", pieces, whole, "a at most b")
}

test "a name for signs that the page's grammar splits isn't used" {
  expect_heard("a ++", [("+", "plus")], [("++", "increment")], "a plus plus")
}

// A plain model, from the ticket's words. It uses neither the tokenizer nor speech.
table Written | code: Str  | pieces: [Str] {
  keyword     | "fn"       | ["fn"]
  word        | "max"      | ["max"]
  words       | "maxSize4" | ["max", "Size", "4"]
  number      | "4"        | ["4"]
  sign        | "<"        | ["<"]
  signs       | "<="       | ["<", "="]
  string      | `"max <="` | [`"`, "max", "<", "=", `"`]
}

const symbols: [Str] = ["fn", "max", "maxSize4", "Size", "4", "<", "=", "<=", `"`]

type Naming = unnamed | silent | named
type Namings = [Naming; 9]  // by symbol
type Program = List<Written> where it.size <= 12

fn names_of(namings: Namings, prefix: Str) -> SpokenNames {
  var names = SpokenNames()
  for i, naming in namings {
    if naming is :silent { names[symbols[i]] = "" }
    if naming is :named { names[symbols[i]] = "{prefix} {i}" }
  }

  names
}

test "each token has the latest name, or its own, or else its pieces do" (
  program: Program,
  own_namings: Namings,
  latest_namings: Namings,
) {
  (own, latest) = (names_of(own_namings, "old"), names_of(latest_namings, "new"))
  var words = List<Text>()
  for token in program {
    if (latest.get(token.code) else own.get(token.code)) is some(name) {
      words.push(name)
      continue
    }

    for piece in token.pieces {
      words.push(latest.get(piece) else own.get(piece) else piece.lower_ascii())
    }
  }

  code = program.map(token => token.code).join(" ")
  expect respeak(page_of(code, :valid, ""), FrontMatter { ..front_of([]), names: own }, latest)
    == page_of(code, :valid, words.filter(word => not word.is_empty()).join(" "))
}
