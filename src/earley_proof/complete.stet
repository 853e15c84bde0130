// Why the chart misses no parse.
part of earley

// No step of the algorithm would add anything.
spec fn Input.is_closed(self, items: [Item]) -> Bool {
  @is_sound(items) and @have_all_met(items, items.size) and every item in items {
    (not @scans(item) or has_item(items, item.slot + 1, item.origin, item.end + 1))
      and if @layout.slots[item.slot] is :rule(rule) { @has_predicted(items, rule, item.end) }
  }
}

spec fn has_item(items: [Item], slot: Int, origin: Int, end: Int) -> Bool {
  any item in items {
    item.slot == slot and item.origin == origin and item.end == end
  }
}

// There's such an item, or it isn't needed, since the next token wouldn't move it on.
spec fn Input.reaches(self, items: [Item], slot: Int, origin: Int, end: Int) -> Bool {
  has_item(items, slot, origin, end)
    or (@layout.slots.get(slot) is some(:terminal(terminal)) and @next(end) != some(terminal))
}

// The alternative that `slot` is in was tried at `origin`.
spec fn Input.has_begun(self, items: [Item], slot: Int, origin: Int) -> Bool {
  @layout.prefixes.get(slot) is some(prefix) and @reaches(items, slot - prefix.size, origin, origin)
}

spec fn Input.has_predicted(self, items: [Item], rule: Int, position: Int) -> Bool {
  0 <= rule < @layout.rules.size
    and every start in @layout.rules[rule].starts { @reaches(items, start, position, position) }
}

// Of the first `count` items, each that needs a rule has met each match of it.
spec fn Input.have_all_met(self, items: [Item], count: Int) -> Bool {
  count <= items.size and every parent in 0..count {
    every child in 0..count { @have_met(items, parent, child) }
  }
}

// If the two fit, they're the first way of the item that they make, or else that has a second.
spec fn Input.have_met(self, items: [Item], parent: Int, child: Int) -> Bool {
  0 <= parent < items.size
    and 0 <= child < items.size
    and if @layout.slots.get(items[parent].slot) is some(:rule(rule))
        and @fits(items[parent], rule, items[child]) {
          any item in items {
            item.follows(items[parent], items[child].end)
              and item.first is :completed(previous, _, matched)
              and ((previous == parent and matched == child) or item.second is not none)
          }
        }
}

// The first `count` items have had their turns.
spec fn Chart.has_done(self, column: Column, count: Int) -> Bool {
  @input.have_all_met(@items, count)
    and (every key, _ in @waiting { @input.has_predicted(@items, key.1, key.0) })
    and every id in 0..count { @has_noted(column, id) }
}

// Whatever has its turn later will find this item.
spec fn Chart.has_noted(self, column: Column, id: Int) -> Bool {
  item = @items.get(id) else return false
  match @input.layout.slots.get(item.slot) {
    some(:rule(rule)) => @waiting.get((item.end, rule)) is some(ids) and ids.has(id)
    some(:end_of(rule)) => item.origin != column.position
      or (column.empty_matches.get(rule) is some(ids) and ids.has(id))
    else => not @input.scans(item)
      or column.scanned.has(id)
      or has_item(@items, item.slot + 1, item.origin, item.end + 1)
  }
}

// Once nothing is left to do, any parse has an item in the last column.
proof fn finds_parses(chart: Chart, column: Column) {
  spec input = chart.input

  require chart.is_sound(column), chart.has_done(column, chart.items.size)
  require column.scanned.is_empty() or column.position == input.tokens.size
  require has_item(chart.items, start_slot, 0, 0)

  claim input.is_closed(chart.items)
  claim every reading: Reading {
    if parses.is_parse(input.layout.source, input.tokens, reading) {
      column.position == input.tokens.size and column.completed.has((accept_slot, 0))
    }
  }

  prove every reading: Reading {
    if parses.is_parse(input.layout.source, input.tokens, reading) {
      has_item(chart.items, accept_slot, 0, input.tokens.size)
    }
  } by {
    finds_match(input, chart.items, accept_slot, 0, input.tokens.size, reading)
  }
}

// If an alternative was begun, the chart has every match of every start of it.
proof fn finds_match(
  input: Input,
  items: [Item],
  slot: Int,
  origin: Int,
  end: Int,
  reading: [Part],
) {
  require input.is_closed(items), input.matches(slot, origin, end, reading)
  require input.has_begun(items, slot, origin)
  decreases reading.size
  claim input.reaches(items, slot, origin, end)

  take_apart(input, slot, origin, end, reading)
  if input.layout.prefixes[slot].is_empty() { return }
  if input.layout.slots[slot - 1] is :rule(rule) {
    prove every cut: Cut {
      if input.is_cut(slot, origin, end, reading, rule, cut) { has_item(items, slot, origin, end) }
    } by {
      child_slot = input.layout.end_of(rule, cut.alternative)
      finds_match(input, items, slot - 1, origin, cut.middle, cut.before)
      parent = find_item(items, slot - 1, origin, cut.middle)
      finds_match(input, items, child_slot, cut.middle, end, cut.inner)
      prove input.have_met(items, parent, find_item(items, child_slot, cut.middle, end))
    }
  } else {
    finds_match(input, items, slot - 1, origin, end - 1, reading[..reading.size - 1])
  }
}

// The definition of a match, in terms of slots.
proof fn take_apart(input: Input, slot: Int, origin: Int, end: Int, reading: [Part]) {
  spec prefixes = input.layout.prefixes

  require input.layout.is_faithful(), input.matches(slot, origin, end, reading)

  claim if prefixes[slot].is_empty() {
    origin == end and reading.is_empty()
  } else {
    slot > 0
      and prefixes[slot - 1].size == prefixes[slot].size - 1
      and match input.layout.slots[slot - 1] {
        :terminal(terminal) => input.next(end - 1) == some(terminal)
          and reading.last() == some(:token(input.tokens[end - 1]))
          and input.matches(slot - 1, origin, end - 1, reading[..reading.size - 1])
        :rule(rule) => any cut: Cut { input.is_cut(slot, origin, end, reading, rule, cut) }
        else => false
      }
  }

  if not prefixes[slot].is_empty() {
    prove input.layout.is_in_place(slot - 1)
    prove prefixes[slot][..prefixes[slot].size - 1] == prefixes[slot - 1]
  }

  unfold parses.matches(input.layout.source, input.tokens, prefixes[slot], origin, end, reading)
  if not prefixes[slot].is_empty() and input.layout.slots[slot - 1] is :rule(rule) {
    (rules, name) = (input.layout.source, input.layout.rules[rule].name)
    last = reading.size - 1
    prove reading[last] == :end(name)
    prove every alternative in rules[name].alternatives {
      every middle in origin..end + 1 {
        every begin in 0..last {
          if reading[begin] == :begin(name)
              and parses.matches(
                rules,
                input.tokens,
                alternative.symbols,
                middle,
                end,
                reading[begin + 1..last],
              )
              and input.matches(slot - 1, origin, middle, reading[..begin]) {
            any cut: Cut { input.is_cut(slot, origin, end, reading, rule, cut) }
          }
        }
      }
    } by {
      found = Cut {
        before: reading[..begin],
        middle,
        alternative: alternative.symbols,
        inner: reading[begin + 1..last],
      }

      prove input.is_cut(slot, origin, end, reading, rule, found)
    }
  }
}

// A match that's cut before its last symbol, which is a rule that starts at token `middle`. `inner`
// reads that rule's `alternative`, and `before` reads the other symbols.
pub spec data Cut {
  before: List<Part>,
  middle: Int,
  alternative: List<grammar.Symbol>,
  inner: List<Part>,
}

spec fn Input.is_cut(
  self,
  slot: Int,
  origin: Int,
  end: Int,
  reading: [Part],
  rule: Int,
  cut: Cut,
) -> Bool {
  name = @layout.rules.get(rule)?.name else return false
  reading == cut.before + [:begin(name)] + cut.inner + [:end(name)]
    and grammar.is_alternative(@layout.source, name, cut.alternative)
    and parses.matches(@layout.source, @tokens, cut.alternative, cut.middle, end, cut.inner)
    and @matches(slot - 1, origin, cut.middle, cut.before)
}

spec fn find_item(items: [Item], slot: Int, origin: Int, end: Int) -> Int {
  require has_item(items, slot, origin, end)
  claim items.get(result) is some(item)
    and item.slot == slot
    and item.origin == origin
    and item.end == end

  items.find_where(item => item.slot == slot and item.origin == origin and item.end == end)
    else never
}
