import ./draft { Draft }
import ./language { Code }
import ./samples { draft_of }

// The first edition published these examples, and the others published none.
fn history_of(editions: [Draft], codes: [Code]) -> History {
  var history = History {}
  for index, draft in editions {
    front = FrontMatter { rules: draft.rules, names: draft.names, contents: [], sound_alikes: [] }
    history.editions.insert(index + 1, front)
  }

  history.examples = codes.map(code => OlderExample { code, spoken: "", edition: 1, page: "intro" })
  history
}

// `drafts` are the editions, and then the draft.
fn only_change(code: Code, drafts: [Draft]) -> Change? {
  last = drafts.size - 1
  found = compare(drafts[last].language(), history_of(drafts[..last], [code]))
  expect found.size <= 1
  found.first()
}

fn kind_of(code: Code, programs: [Str]) -> Kind? {
  only_change(code, programs.map(program => draft_of(["program = {program}"], [], [])))?.change
}

const leftward = "program '+' NAME | NAME"
const rightward = "NAME '+' program | NAME"
const either_way = "program '+' program | NAME"
const no_sums = "NAME"

test "a new verdict is a change once" {
  expect kind_of("a+b+c", [leftward, leftward]) is none
  expect kind_of("a+b+c", [leftward, either_way]) == :ambiguous
  expect kind_of("a+b+c", [leftward, no_sums]) == :no_parse
  expect kind_of("a+b+c", [leftward, either_way, either_way]) is none
  expect kind_of("a+b+c", [leftward, no_sums, no_sums]) is none
  expect kind_of("a+b+c", [leftward, either_way, no_sums]) == :no_parse
  expect kind_of("a+b+c", [leftward, no_sums, either_way]) == :ambiguous
}

test "an example that's too complex is a change, and is compared once it has one parse again" {
  long: Code = "a+".repeat(900) + "a"
  expect kind_of(long, [leftward, either_way]) == :too_complex
  expect kind_of(long, [leftward, no_sums, either_way]) == :too_complex
  expect kind_of(long, [leftward, either_way, rightward]) is none
  expect kind_of(long, [leftward, either_way, no_sums]) == :no_parse
  expect kind_of(long, [leftward, either_way, leftward]) == :restored
  expect kind_of(long, [leftward, either_way, "program '+' | program NAME | NAME"]) == :regrouped
}

test "other tokens come before other groups" {
  expect kind_of("a++", ["NAME '++'", "program '+' | NAME"]) == :retokenized
  expect kind_of("a++", ["NAME '+' '+'", "NAME '++'"]) == :retokenized
  expect kind_of("a + +", ["NAME '+' '+'", "NAME '+' '+' | '++'"]) is none
  expect kind_of("a+b+c", [leftward, rightward + " | 'c'"]) == :retokenized
  expect kind_of("a+b+c", [leftward + " | 'a'", leftward]) == :retokenized
}

test "an example is compared with its own edition only if the latest gives it no one parse" {
  expect kind_of("a+b+c", [leftward, rightward, rightward]) is none
  expect kind_of("a+b+c", [leftward, rightward, leftward]) == :regrouped

  broken = each(no_sums, either_way)
  expect kind_of("a+b+c", [leftward, rightward, broken, leftward]) == :restored
  expect kind_of("a+b+c", [leftward, rightward, broken, rightward]) == :regrouped
  expect kind_of("a+b+c", [leftward, broken, leftward + " | 'a'"]) == :retokenized
}

test "groups are spoken by the names of the example's own edition" {
  change = only_change("a+b+c", [
    draft_of(["program = {leftward}"], [("+", "plus"), ("b", "")], []),
    draft_of(["program = {leftward}"], [("+", "add")], []),
    draft_of(["program = {rightward}"], [("+", "and")], []),
  ])

  expect change?.was == "a plus" and change?.now == "plus c"
}

test "a sign that was later split is spoken by the names that it had" {
  split = [
    draft_of(["program = program '<' '=' NAME | NAME"], [], []),
    draft_of(["program = NAME '<' '=' program | NAME"], [], []),
  ]

  whole = draft_of(["program = program '<=' NAME | NAME"], [("<=", "at most")], [])
  change = only_change(" a <= b\u{2003}<=c", [whole] + split)
  expect change?.was == "a at most b" and change?.now == "b at most c"

  var with_parts = whole
  with_parts.names["<"] = "less"
  with_parts.names["="] = "equals"
  expect only_change("a <= b <= c", [with_parts] + split)?.was == "a less equals b"

  cut = draft_of(["program = NAME '<' rest | NAME", "rest = '=' program"], [], [])
  expect only_change("a <= b <= c", [whole, split[0], cut])?.now == "= c"
}
