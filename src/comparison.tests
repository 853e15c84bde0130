import random
import ./drawn { one_of }
import ./language { Code }
import ./model
import ./samples { draft_of, history_of }
import ./tokens { Tokenizer }

// `drafts` are the editions, and then the draft. Only the first published the example.
fn only_change(code: Code, drafts: [Draft]) -> Change? {
  last = drafts.size - 1
  example = OlderExample { code, spoken: "", edition: 1, page: "intro" }
  found = compare(drafts[last], history_of(drafts[..last], [example])).changes
  expect found.size <= 1
  found.first()
}

fn kind_of(code: Code, programs: [Str]) -> ChangeKind? {
  only_change(code, programs.map(program => draft_of(["program = {program}"], [], [])))?.change
}

const leftward = "program '+' NAME | NAME"
const rightward = "NAME '+' program | NAME"
const either_way = "program '+' program | NAME"
const no_sums = "NAME"

test "a new verdict is a change once" {
  expect kind_of("a+b+c", [leftward, leftward]) is none
  expect kind_of("a+b+c", [leftward, either_way]) == :ambiguous
  expect kind_of("a+b+c", [leftward, no_sums]) == :no_parse
  expect kind_of("a+b+c", [leftward, either_way, either_way]) is none
  expect kind_of("a+b+c", [leftward, no_sums, no_sums]) is none
  expect kind_of("a+b+c", [leftward, either_way, no_sums]) == :no_parse
  expect kind_of("a+b+c", [leftward, no_sums, either_way]) == :ambiguous
}

test "an example that's too complex is a change, and is compared once it has one parse again" {
  long: Code = "a+".repeat(900) + "a"
  expect kind_of(long, [leftward, either_way]) == :too_complex
  expect kind_of(long, [leftward, no_sums, either_way]) == :too_complex
  expect kind_of(long, [leftward, either_way, rightward]) is none
  expect kind_of(long, [leftward, either_way, no_sums]) == :no_parse
  expect kind_of(long, [leftward, either_way, leftward]) == :restored
  expect kind_of(long, [leftward, either_way, "program '+' | program NAME | NAME"]) == :regrouped
}

test "other tokens come before other groups" {
  expect kind_of("a++", ["NAME '++'", "program '+' | NAME"]) == :retokenized
  expect kind_of("a++", ["NAME '+' '+'", "NAME '++'"]) == :retokenized
  expect kind_of("a + +", ["NAME '+' '+'", "NAME '+' '+' | '++'"]) is none
  expect kind_of("a+b+c", [leftward, rightward + " | 'c'"]) == :retokenized
  expect kind_of("a+b+c", [leftward + " | 'a'", leftward]) == :retokenized
}

test "an example is compared with its own edition only if the latest gives it no one parse" {
  expect kind_of("a+b+c", [leftward, rightward, rightward]) is none
  expect kind_of("a+b+c", [leftward, rightward, leftward]) == :regrouped

  broken = each(no_sums, either_way)
  expect kind_of("a+b+c", [leftward, rightward, broken, leftward]) == :restored
  expect kind_of("a+b+c", [leftward, rightward, broken, rightward]) == :regrouped
  expect kind_of("a+b+c", [leftward, broken, leftward + " | 'a'"]) == :retokenized
}

test "groups are spoken by the names of the example's own edition" {
  change = only_change("a+b+c", [
    draft_of(["program = {leftward}"], [("+", "plus"), ("b", "")], []),
    draft_of(["program = {leftward}"], [("+", "add")], []),
    draft_of(["program = {rightward}"], [("+", "and")], []),
  ])

  expect change?.was == "a plus" and change?.now == "plus c"
}

test "a group doesn't use a keyword's name for a word that has since become a name" {
  with_keyword = ["program = program '+' atom | atom", "atom = NAME | 'b'"]
  own = draft_of(with_keyword, [("+", "plus"), ("b", "bee")], [])
  turned = draft_of(["program = atom '+' program | atom", with_keyword[1]], [], [])
  expect only_change("a+b+c", [own, turned])?.was == "a plus bee"

  later = [leftward, rightward].map(program => draft_of(["program = {program}"], [], []))
  expect only_change("a+b+c", [own] + later)?.was == "a plus b"
}

test "a sign that was later split is spoken by the names that it had" {
  split = [
    draft_of(["program = program '<' '=' NAME | NAME"], [], []),
    draft_of(["program = NAME '<' '=' program | NAME"], [], []),
  ]

  whole = draft_of(["program = program '<=' NAME | NAME"], [("<=", "at most")], [])
  change = only_change(" a <= b\u{2003}<=c", [whole] + split)
  expect change?.was == "a at most b" and change?.now == "b at most c"

  var with_parts = whole
  with_parts.names["<"] = "less"
  with_parts.names["="] = "equals"
  expect only_change("a <= b <= c", [with_parts] + split)?.was == "a less equals b"

  cut = draft_of(["program = NAME '<' rest | NAME", "rest = '=' program"], [], [])
  expect only_change("a <= b <= c", [whole, split[0], cut])?.now == "= c"
}

// What follows is a plain model of README.md's table of changes, which uses neither the parser nor
// Meaning.

// `kinds` says which words are keywords, and `groups` has each group's start and end.
data PlainParse { count: Int, words: List<Text>, kinds: List<Text>, groups: List<(Int, Int)> }

fn plain_parse(draft: Draft, code: Str) -> PlainParse {
  split = Tokenizer(draft.rules).split(code)
  input = split.map(token => token.terminal)
  count = model.count_parses(draft.rules, input)
  runs = if count == 1 { model.matched_runs(draft.rules, input) } else { [] }
  PlainParse {
    count,
    words: split.map(token => token.text),
    kinds: input.map(terminal => if terminal == some(:name) { "name" } else { "other" }),
    groups: runs.filter(((from, to)) => to > from + 1),
  }
}

fn PlainParse.say_first_missing(self, other: PlainParse, own: Draft) -> Text? {
  for size in 0..=@words.size {
    for from in 0..=@words.size - size {
      if @groups.has((from, from + size)) and not other.groups.has((from, from + size)) {
        words: List<Text> = @words[from..from + size].map(word => own.names.get(word) else word)
        return words.join(" ")
      }
    }
  }

  none
}

fn plain_change(editions: [Draft], draft: Draft, example: OlderExample) -> Change? {
  own = editions[example.edition - 1]
  latest = plain_parse(editions[editions.size - 1], example.code)
  next = plain_parse(draft, example.code)
  if next.count == 1 {
    base = if latest.count == 1 { copy latest } else { plain_parse(own, example.code) }
    if base.words != next.words or base.kinds != next.kinds {
      return Change { change: :retokenized, example }
    }

    (was, now) = (base.say_first_missing(next, own), next.say_first_missing(base, own))
    if was is not none or now is not none {
      return Change { change: :regrouped, example, was, now }
    }
  }

  if next.count == latest.count { return none }
  Change {
    change: [ChangeKind.no_parse, ChangeKind.restored, ChangeKind.ambiguous][next.count],
    example,
  }
}

fn any_draft(edit rng: random.Rng) -> Draft {
  lines: List<Text> = [
    "program = " + one_of(edit rng, [
      "program '+' term | term",
      "term '+' program | term",
      "program tail gap | term",
      "program '+' program | term",
      "term '+' term '+' term | term '+' term | term",
      "term",
    ]),
    "term = " + one_of(edit rng, [
      "term '*' atom | atom",
      "atom '*' term | atom",
      "gap term '*' atom | term '**' atom | atom",
    ]),
    "atom = " + one_of(edit rng, ["NAME", "NAME | '*' atom", "NAME | '*' atom | 'b'"]),
    "tail = '+' term",
    "gap =",
  ]

  names: [(Str, Str)] = [
    ("+", one_of(edit rng, ["plus", "add"])),
    ("*", one_of(edit rng, ["times", "star"])),
    ("**", "power"),
  ]

  draft_of(lines.map(line => line[..]), names, [])
}

fn any_code(edit rng: random.Rng) -> Code {
  var code = "a"
  for _ in 0..rng.below(4) {
    code.add(one_of(edit rng, ["+a", "+b", "+c", "*a", "*c", "**a"]))
  }

  code
}

test "the changes agree with a plain model on 1,000 histories" {
  set_time_limit(120s)
  var rng = random.new(1), seen = ChangeKind.all.map(_ => 0)
  for _ in 0..1_000 {
    editions = List.filled_by(1 + rng.below(3), _ => any_draft(edit rng))
    var history = history_of(editions, [])
    for _ in 0..10 {
      (code, edition) = (any_code(edit rng), 1 + rng.below(editions.size))
      is_new = not history.examples.any(example => example.code == code)
      if is_new and plain_parse(editions[edition - 1], code).count == 1 {
        page = one_of(edit rng, ["a", "b"])
        history.examples.push(OlderExample { code, spoken: "", edition, page })
      }
    }

    draft = any_draft(edit rng)
    var expected = history.examples.filter_map(example => plain_change(editions, draft, example))
    expected.sort_by(each => each.example.code[..])
    expected.sort_by(each => each.example.page[..])
    expected.sort_by(each => -each.example.edition)
    expect compare(draft, history).changes
      == ChangeKind.all.flat_map(kind => expected.filter(each => each.change == kind))
    for each in expected { seen[Int(each.change)] += 1 }
  }

  // Each was really tried.
  expect ChangeKind.all.all(kind => kind is :too_complex or seen[Int(kind)] > 30)
}
