// A slow, plain count of parses, written from the definition. It shares no code with the parser.
import ./grammar { Grammar, Symbol, Terminal }

type Counts = Map<(Text, Int, Int), Int>  // by rule, start and end

// Returns 0, 1, or 2 for any larger number of parse trees.
pub fn count_parses(rules: Grammar, input: [Terminal?]) -> Int {
  count_all(rules, input).get(("program", 0, input.size)) else 0
}

// After round n, the counts are those of the trees that are at most n deep, so they've all been
// counted once a round changes nothing.
fn count_all(rules: Grammar, input: [Terminal?]) -> Counts {
  var counts = Counts()
  loop {
    var deeper = Counts()
    for name, rule in rules {
      for from in 0..=input.size {
        for to in from..=input.size {
          total =
            rule.alternatives.sum(each => count_matches(counts, each.symbols, input, from, to))
          if total > 0 { deeper[(name, from, to)] = min(total, 2) }
        }
      }
    }

    if deeper == counts { return counts }
    counts = deeper
  }
}

fn count_matches(counts: Counts, symbols: [Symbol], input: [Terminal?], from: Int, to: Int) -> Int {
  first = symbols.first() else return if from == to { 1 } else { 0 }
  var total = 0
  for middle in from..=to {
    ways = match first {
      :rule(name) => counts.get((name, from, middle)) else 0
      :terminal(terminal) => if middle == from + 1 and input[from] == some(terminal) {
        1
      } else {
        0
      }
    }

    if ways > 0 {
      total += ways * count_matches(counts, symbols[1..], input, middle, to)
    }
  }

  total
}

// The start and end of each run of tokens that a rule matches in the input's only parse.
pub fn matched_runs(rules: Grammar, input: [Terminal?]) -> List<(Int, Int)> {
  counts = count_all(rules, input)
  var runs = List<(Int, Int)>()
  var pending: List<(List<Symbol>, Int, Int)> = [([:rule("program")], 0, input.size)]
  while pending.pop() is some((symbols, from, to)) {
    if symbols.is_empty() or count_matches(counts, symbols, input, from, to) == 0 { continue }
    for middle in from..=to {
      if count_matches(counts, symbols[..1], input, from, middle) == 0 { continue }
      if count_matches(counts, symbols[1..], input, middle, to) == 0 { continue }
      pending.push((symbols[1..], middle, to))
      :rule(name) = symbols[0] else continue
      runs.push((from, middle))
      for each in rules[name].alternatives { pending.push((each.symbols, from, middle)) }
    }
  }

  runs
}
