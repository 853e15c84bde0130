// Why a reading that's read off the chart is a parse.
part of earley

// What's being parsed, and by which grammar.
spec data Input { layout: Layout, tokens: List<Token> }

// Each item follows from earlier ones, by its first way.
spec fn Input.is_sound(self, items: [Item]) -> Bool {
  @layout.is_faithful() and every id in 0..items.size { @is_justified(items, id) }
}

spec fn Input.is_justified(self, items: [Item], id: Int) -> Bool {
  item = items.get(id) else return false
  0 <= item.slot < @layout.slots.size == @layout.prefixes.size
    and 0 <= item.origin <= item.end <= @tokens.size
    and match item.first {
      :predicted => item.origin == item.end and @layout.prefixes[item.slot].is_empty()
      :scanned(previous, position) => 0 <= previous < id
        and position == items[previous].end
        and @scans(items[previous])
        and item.follows(items[previous], position + 1)
      :completed(previous, rule, child) => 0 <= previous < id
        and 0 <= child < id
        and @fits(items[previous], rule, items[child])
        and item.follows(items[previous], items[child].end)
    }
}

spec fn Item.follows(self, previous: Item, end: Int) -> Bool {
  @slot == previous.slot + 1 and @origin == previous.origin and @end == end
}

// The item needs a terminal, and the next token is one.
spec fn Input.scans(self, item: Item) -> Bool {
  @layout.slots.get(item.slot) is some(:terminal(terminal)) and @next(item.end) == some(terminal)
}

spec fn Input.next(self, position: Int) -> Terminal? {
  if 0 <= position < @tokens.size { @tokens[position].terminal } else { none }
}

spec fn Input.needs(self, item: Item, rule: Int) -> Bool {
  @layout.slots.get(item.slot) is some(:rule(needed)) and needed == rule
}

spec fn Input.finishes(self, item: Item, rule: Int) -> Bool {
  @layout.slots.get(item.slot) is some(:end_of(finished)) and finished == rule
}

// The child is a match of the rule that the parent needs, and starts where the parent ends.
spec fn Input.fits(self, parent: Item, rule: Int, child: Item) -> Bool {
  @needs(parent, rule) and @finishes(child, rule) and child.origin == parent.end
}

// The chart is sound, and its indexes list only items that belong in them.
spec fn Chart.is_sound(self, column: Column) -> Bool {
  @input.is_sound(@items)
    and are_merged(@items)
    and 0 <= column.position <= @input.tokens.size
    and 0 <= column.first_item <= @items.size
    and (every id, item in @items {
      if id < column.first_item { item.end < column.position } else { item.end == column.position }
    })
    and (every key, ids in @waiting {
      every id in ids {
        0 <= id < @items.size and @items[id].end == key.0 and @input.needs(@items[id], key.1)
      }
    })
    and (every rule, ids in column.empty_matches {
      every id in ids {
        0 <= id < @items.size
          and @items[id].origin == column.position
          and @input.finishes(@items[id], rule)
      }
    })
    and (every key, id in column.completed {
      column.first_item <= id < @items.size
        and key == (@items[id].slot, @items[id].origin)
        and @items[id].first is :completed(_, _, _)
    })
    and (every id in column.first_item..@items.size {
      item = @items[id]
      if item.first is :completed(_, _, _) { column.completed.get((item.slot, item.origin)) == id }
    })
    and every id in column.scanned {
      column.first_item <= id < @items.size and @input.scans(@items[id])
    }
}

// Items are only added, or given a second way.
spec fn grows(before: [Item], after: [Item]) -> Bool {
  before.size <= after.size and every id in 0..before.size {
    (was, now) = (before[id], after[id])
    now.slot == was.slot
      and now.origin == was.origin
      and now.end == was.end
      and now.first == was.first
      and (was.second is none or now.second is not none)
  }
}

// The reading that an item's first ways give.
spec fn Input.reading(self, items: [Item], id: Int) -> [Part] {
  require @is_sound(items), 0 <= id < items.size
  decreases id

  match items[id].first {
    :predicted => []
    :scanned(previous, position) => @reading(items, previous) + [:token(@tokens[position])]
    :completed(previous, rule, child) => {
      name = @layout.rules[rule].name
      @reading(items, previous) + [:begin(name)] + @reading(items, child) + [:end(name)]
    }
  }
}

// The symbols before `slot` match the tokens from `origin` to `end`, as `reading` says.
spec fn Input.matches(self, slot: Int, origin: Int, end: Int, reading: [Part]) -> Bool {
  0 <= slot < @layout.prefixes.size
    and parses.matches(@layout.source, @tokens, @layout.prefixes[slot], origin, end, reading)
}

proof fn reading_matches(input: Input, items: [Item], id: Int) {
  require input.is_sound(items), 0 <= id < items.size
  decreases id
  claim input.matches(items[id].slot, items[id].origin, items[id].end, input.reading(items, id))

  item = items[id]
  (rules, prefixes) = (input.layout.source, input.layout.prefixes)
  if item.first is :scanned(previous, _) { reading_matches(input, items, previous) }

  if item.first is :completed(previous, rule, child) {
    reading_matches(input, items, previous)
    reading_matches(input, items, child)
    prove input.layout.is_in_place(items[previous].slot)
    parses.add_rule(
      rules,
      input.tokens,
      prefixes[item.slot - 1],
      item.origin,
      items[child].origin,
      input.reading(items, previous),
      input.layout.rules[rule].name,
      prefixes[items[child].slot],
      item.end,
      input.reading(items, child),
    )
  }
}

spec fn Input.can_read(self, items: [Item], pending: [Pending]) -> Bool {
  @is_sound(items) and every each in pending {
    match each {
      :item(id) => 0 <= id < items.size
      :begin(rule) => 0 <= rule < @layout.rules.size
    }
  }
}

// The parts that `read` has yet to write.
spec fn Input.unread(self, items: [Item], pending: [Pending]) -> [Part] {
  require @can_read(items, pending)

  last = pending.last() else return []
  @unread(items, pending[..pending.size - 1]) + match last {
    :item(id) => @reading(items, id)
    :begin(rule) => [:begin(@layout.rules[rule].name)]
  }
}
