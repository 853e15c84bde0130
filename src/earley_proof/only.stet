// Why a reading that passes no fork is the only one.
part of earley

// No two items that follow a rule say the same thing, so all the ways to one meet there.
spec fn are_merged(items: [Item]) -> Bool {
  every i, a in items {
    every j, b in items {
      if a.first is :completed(_, _, _) and b.first is :completed(_, _, _) {
        i == j or a.slot != b.slot or a.origin != b.origin or a.end != b.end
      }
    }
  }
}

// Whether the item's reading passes one that has a second way.
spec fn forks(items: [Item], id: Int) -> Bool {
  decreases max(id, 0)

  item = items.get(id) else return false
  item.second is not none or match item.first {
    :predicted => false
    :scanned(previous, _) => 0 <= previous < id and forks(items, previous)
    :completed(previous, _, child) =>
      0 <= previous < id and 0 <= child < id and (forks(items, previous) or forks(items, child))
  }
}

// Any match has a parent and a child in the chart, and they met at this item. With no second way,
// they're its first.
proof fn has_one_match(input: Input, items: [Item], id: Int, reading: [Part]) {
  require input.is_closed(items), are_merged(items), 0 <= id < items.size, not forks(items, id)

  spec item = items[id]

  require input.matches(item.slot, item.origin, item.end, reading)
  require input.has_begun(items, item.slot, item.origin)
  decreases id

  claim reading == input.reading(items, id)

  (slot, origin, end) = (item.slot, item.origin, item.end)
  prove input.is_justified(items, id)
  take_apart(input, slot, origin, end, reading)
  if item.first is :scanned(previous, _) {
    has_one_match(input, items, previous, reading[..reading.size - 1])
  }

  if item.first is :completed(previous, rule, child) {
    prove every cut: Cut {
      if input.is_cut(slot, origin, end, reading, rule, cut) { reading == input.reading(items, id) }
    } by {
      child_slot = input.layout.end_of(rule, cut.alternative)
      finds_match(input, items, slot - 1, origin, cut.middle, cut.before)
      parent = find_item(items, slot - 1, origin, cut.middle)
      finds_match(input, items, child_slot, cut.middle, end, cut.inner)
      matched = find_item(items, child_slot, cut.middle, end)
      prove input.have_met(items, parent, matched)
      prove parent == previous and matched == child
      has_one_match(input, items, previous, cut.before)
      has_one_match(input, items, child, cut.inner)
    }
  }
}
