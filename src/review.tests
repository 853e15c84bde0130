import random
import ./drawn
import ./manual { Block }
import ./samples { draft_of, exception_for, invalid, valid }

const sums: [Str] = ["program = program '+' program | NAME"]

fn is_releasable(lines: [Str], example: Block) -> Bool {
  Review(draft_of(lines, [("+", "plus")], [valid("a"), example])).is_releasable()
}

expect is_releasable(sums, valid("a + b"))
expect is_releasable(sums, invalid("a +"))
expect not is_releasable(sums, valid("a +"))
expect not is_releasable(sums, invalid("a + b"))
expect not is_releasable(sums, invalid("a"))

test "an example that's ambiguous or too complex is neither valid nor invalid" {
  code: Text = each("a + b + c", "a+".repeat(400) + "a")
  expect not is_releasable(sums, valid(code)) and not is_releasable(sums, invalid(code))
}

test "a sign with no spoken name holds a release, even in an invalid example" {
  expect not is_releasable(sums, invalid("a @ b"))
}

test "an invisible name holds a release" { expect not is_releasable(sums, valid("a + \u{3164}")) }

// This is how some systems write ≠.
test "a sign that's struck through isn't released as the plain sign" {
  names: [(Str, Str)] = [("=", "equals"), (`"`, "quote")]
  draft = draft_of(["program = STRING"], names, [valid("\"a =\u{338} b\"")])
  expect not Review(draft).is_releasable()
}

test "a rule that's used and never defined holds a release" {
  expect not is_releasable(["program = NAME | nmber"], invalid("1"))
  expect not Review(draft_of([], [], [])).is_releasable()
}

const calls: [Str] = [
  "program = sum",
  "sum = sum '+' term | sum 'plus' term | term",
  "term = NAME | NUMBER | '(' sum ')' | NAME '(' NAME ',' NAME ')'",
]

const quiet_names: [(Str, Str)] = [
  ("+", "plus"),
  ("(", ""),
  (")", ""),
  (",", ""),
  ("_", ""),
  ("2", "two"),
]

fn do_clash(first: Block, second: Block) -> Bool {
  review = Review(draft_of(calls, quiet_names, [first, second]))
  expect review.draft.examples().all(example => review.is_as_marked(example))
  expect review.is_releasable() == review.clashes().is_empty()
  not review.is_releasable()
}

expect do_clash(valid("a + (b + c)"), valid("a + b + c"))
expect do_clash(valid("a + b"), valid("a plus b"))
expect do_clash(valid("a + b"), valid("aPlusB"))
expect do_clash(valid("2"), valid("two"))
expect do_clash(valid("f(a_b, c)"), valid("f(a, b_c)"))
expect do_clash(valid("(a)"), invalid("(a"))

test "a capital with an accent doesn't hide a clash" {
  expect do_clash(valid("(J\u{30c})"), valid("ǰ"))
}

expect not do_clash(valid("a + b"), valid("a + b"))
expect not do_clash(valid("a + b"), valid("a+b"))
expect not do_clash(valid("Total + maxSize"), valid("total + max_size"))
expect not do_clash(valid("a + (b + c)"), valid("a + c + b"))
expect not do_clash(invalid("(a"), invalid("a)"))

const confusing_names: [(Str, Str)] = [("+", "plus"), ("(", ""), (")", ""), (`"`, ""), ("1", "a")]

// How a drawn token is heard under those names, with a space after each word.
table sound_of(token: Str) -> Str {
  "(" or ")"    => ""
  "+" or "plus" => "plus "
  "aA"          => "a a "
  else          => "a "
}

// An example as a listener has it, worked out with no use of speech or fingerprints.
data Heard { code: Code, sound: Text, tree: List<Text>? }

fn hear(language: Language, tokens: [Text]) -> Heard? {
  code: Code = tokens.join(" ")
  tree: List<Text>? = match language.parse(code) {
    :no_parse(_) => none
    :one_parse(reading) => reading.map(part => match part {
      :begin(rule) => "begin {rule}"
      :token(token) => "{token.terminal else panic("unmatched")}: {sound_of(token.text)}"
      :end(rule) => "end {rule}"
    })
    :ambiguous(_, _) | :too_complex => return none
  }

  Heard { code, sound: tokens.map(token => sound_of(token)).join(""), tree }
}

test "a drawn draft's clashes are those of its trees, and each needs its own exception" {
  set_time_limit(120s)
  var rng = random.new(1), held = 0
  for _ in 0..1_000 {
    rules = drawn.any_grammar(edit rng)
    language = Language(rules, Map())
    var examples = List<Heard>()
    for _ in 0..12 {
      examples.push_unique(hear(language, drawn.any_tokens(edit rng, rules)) else continue)
    }

    var expected = List<List<Text>>()
    for example in examples {
      alike = examples.filter(other => other.sound == example.sound)
      if alike.any(other => other.tree != example.tree) {
        expected.push_unique(alike.map(other => "{other.code}"))
      }
    }

    blocks =
      examples.map(each => if each.tree is none { invalid(each.code) } else { valid(each.code) })
    draft = Draft { ..draft_of([], confusing_names, blocks), rules }
    found = Review(draft).clashes()
    expect found.map(clash => clash.codes()) == expected

    exceptions = found.map(exception_for)
    expect Review(Draft { ..draft, exceptions }).is_releasable()
    for left_out in exceptions {
      others = exceptions.filter(each => each != left_out)
      expect not Review(Draft { ..draft, exceptions: others }).is_releasable()
    }

    if not found.is_empty() { held += 1 }
  }

  expect 200 < held < 800  // Both kinds of draft were really tried.
}
