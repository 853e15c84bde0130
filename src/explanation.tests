import ./samples { grammar_of }

fn explained(code: Code) -> Explanation {
  rules = grammar_of(["program = a_sum", "a_sum = a_sum '-' a_sum | NAME"])
  explain(Language(rules, Map.of_pairs([("-", "minus")])), code)
}

test "a reading is shown as a tree and in words" {
  expect explained("x").readings == [
    ShownReading {
      tree: "(program (a_sum x))",
      spoken: "begin program begin a sum x end a sum end program",
    },
  ]
}

test "an ambiguous example has two competing readings" {
  found = explained("x-y-z")
  expect found.verdict is :ambiguous and found.spoken == "x minus y minus z"
  expect found.readings.map(reading => reading.tree).sorted() == [
    "(program (a_sum (a_sum (a_sum x) '-' (a_sum y)) '-' (a_sum z)))",
    "(program (a_sum (a_sum x) '-' (a_sum (a_sum y) '-' (a_sum z))))",
  ]
}

expect explained("x + y").stuck_at == Stuck { position: 2, token: "+" }
expect explained("x + y").unnamed_symbols == ["+"]
expect explained("x -").stuck_at == Stuck { position: 3, token: none }
expect explained("x-".repeat(999) + "x").verdict is :too_complex
