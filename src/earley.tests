import random
import ./drawn
import ./grammar { Alternative, Rule, Symbol }
import ./model
import ./samples { grammar_of }
import ./tokens { Tokenizer }

fn parse(lines: [Str], code: Str, max_steps: Int = 1_000_000) -> Outcome {
  rules = grammar_of(lines)
  Parser(rules).parse(Tokenizer(rules).split(code), max_steps)
}

expect parse(["program = program '+' NAME | NAME"], "a + b + c") is :one_parse(_)
expect parse(["program = NAME '+' program | NAME"], "a + b + c") is :one_parse(_)
expect parse(["program = program '+' program | NAME"], "a + b") is :one_parse(_)
expect parse(["program = program '+' program | NAME"], "a + b + c") is :ambiguous(_, _)
expect parse(["program = program | NAME"], "a") is :ambiguous(_, _)
expect parse(["program = gap gap NAME", "gap ="], "a") is :one_parse(_)
expect parse(["program = sign sign NAME", "sign = '-' |"], "- a") is :ambiguous(_, _)
expect parse(["program = NAME '+' NAME"], "a + + b") == :no_parse(tokens_accepted: 2)
expect parse(["program = NAME '+' NAME"], "a +") == :no_parse(tokens_accepted: 2)
expect parse(["program = missing"], "") is :no_parse(_)
expect parse([], "") is :no_parse(_)

// Ambiguity in a branch that comes to nothing isn't the example's.
expect parse(["program = cycle '!' | NAME '?'", "cycle = cycle | NAME"], "a ?") is :one_parse(_)

test "too few steps never give a wrong answer" {
  lines = ["program = program '+' program | NAME"]
  max_steps = each(0..700)
  expect parse(lines, "a + b + c", max_steps) is :too_complex | :ambiguous(_, _)
  expect parse(lines, "a + b +", max_steps) is :too_complex | :no_parse(_)
}

test "a tree of 2^60 empty nodes runs out of steps" {
  var rules = grammar_of(["program = level0", "level60 ="])
  for i in 0..60 {
    next = Symbol.rule("level{i + 1}")
    rules["level{i}"] = Rule { alternatives: [Alternative { symbols: [next, next] }] }
  }

  expect Parser(rules).parse([], 100_000) is :too_complex
}

// Whether `reading` is a tree for `program` whose every node is an alternative of its rule, and
// whose leaves are `input`.
fn is_parse(rules: Grammar, input: [Token], reading: Reading) -> Bool {
  var open: List<(Text, List<Symbol>)> = [("", [])], leaves = List<Token>()
  for part in reading {
    match part {
      :begin(name) => open.push((name, []))
      :token(token) => {
        leaves.push(token)
        open[open.size - 1].1.push(:terminal(token.terminal else return false))
      }
      :end(name) => {
        (begun, symbols) = open.pop() else return false
        rule = rules.get(name) else return false
        if begun != name or not rule.alternatives.has(Alternative { symbols }) { return false }
        open[open.size - 1].1.push(:rule(name))
      }
    }
  }

  leaves == input and open.size == 1 and open[0].1 == [:rule("program")]
}

// Returns the model's count.
fn expect_model_agrees(rules: Grammar, code: Str) -> Int {
  input = Tokenizer(rules).split(code)
  count = model.count_parses(rules, input.map(token => token.terminal))
  match Parser(rules).parse(input, 1_000_000) {
    :no_parse(_) => expect count == 0
    :one_parse(reading) => expect count == 1 and is_parse(rules, input, reading)
    :ambiguous(first, second) => {
      expect count == 2 and first != second
      expect is_parse(rules, input, first) and is_parse(rules, input, second)
    }
    :too_complex => panic("a tiny example ran out of steps")
  }

  count
}

const alphabet: List<Symbol> = [
  :rule("program"),
  :rule("left"),
  :rule("right"),
  :terminal(:name),
  :terminal(:literal("+")),
]

fn random_grammar(edit rng: random.Rng) -> Grammar {
  var rules = Grammar()
  for name in ["program", "left", "right"] {
    var alternatives = List<Alternative>()
    for _ in 0..=rng.below(3) {
      var chosen = List<Symbol>()
      for _ in 0..rng.below(4) { chosen.push(alphabet[rng.below(alphabet.size)]) }
      alternatives.push_unique(Alternative { symbols: chosen })
    }

    rules[name] = Rule { alternatives }
  }

  rules
}

fn every_code(max_tokens: Int) -> List<Text> {
  if max_tokens == 0 { return [""] }
  var codes: List<Text> = [""]
  for rest in every_code(max_tokens - 1) { codes.extend(["a {rest}", "+ {rest}"]) }
  codes
}

test "the parser agrees with the model on 2,000 grammars, for every input of up to five tokens" {
  set_time_limit(120s)
  var rng = random.new(1), seen = [0, 0, 0]
  for _ in 0..2_000 {
    rules = random_grammar(edit rng)
    for code in every_code(5) { seen[expect_model_agrees(rules, code)] += 1 }
  }

  expect seen.all(count => count > 2_000)  // Each outcome was really tried.
}

test "the parser agrees with the model on longer inputs" (seed: u32, is_name: [Bool; 9]) {
  var rng = random.new(seed)
  words: List<Text> = is_name.map(each => if each { "a" } else { "+" })
  _ = expect_model_agrees(random_grammar(edit rng), words.join(" "))
}

test "the parser agrees with the model on 1,000 larger grammars, for code that's drawn from them" {
  set_time_limit(120s)
  var rng = random.new(1), seen = [0, 0, 0]
  for _ in 0..1_000 {
    rules = drawn.any_grammar(edit rng)
    for _ in 0..4 {
      seen[expect_model_agrees(rules, drawn.any_tokens(edit rng, rules).join(" "))] += 1
    }
  }

  expect seen.all(count => count > 400)
}
