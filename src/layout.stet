// A grammar as the parser reads it: one row of slots, with a slot for each place in an alternative.
import ./grammar { Grammar, Symbol, Terminal, is_alternative, start_rule }

// A place in an alternative, named by what comes next. Rules are numbered.
pub type Slot = rule(Size) | terminal(Terminal) | end_of(rule: Size) | accept

// `starts` has the first slot of each of a rule's alternatives. A rule that's used and never
// defined has none.
pub data NumberedRule { name: Text, starts: List<Size> = [] }

// These are before and after the start rule, so a whole parse is always one item.
pub const start_slot = 0
pub const accept_slot = 1

// `prefixes` has the symbols that come before each slot in its alternative.
pub type Layout {
  pub readonly slots: List<Slot> = [],
  pub readonly rules: List<NumberedRule> = [],
  pub readonly prefixes: ProofOnly<List<List<Symbol>>> = proof_only([]),
  pub readonly source: ProofOnly<Grammar>,
  numbers: Map<Text, Size> = Map(),
}

pub fn Layout.new(rules: Grammar) -> Layout {
  claim identical(result.source, rules) and result.is_faithful()

  var layout = Layout { source: proof_only(rules) }
  start = layout.number(start_rule)
  layout.slots = [:rule(start), :accept]
  layout.prefixes = proof_only([[], [:rule(start_rule)]])
  for name, rule in rules {
    invariant identical(layout.source, rules) and layout.invents_nothing()

    // No alternative of a rule that's done is missing.
    invariant every done, each in rules {
      _rest.has(done) or every alternative in each.alternatives {
        layout.has_alternative(done, alternative.symbols)
      }
    }

    for at, alternative in rule.alternatives {
      invariant every i in 0..at { layout.has_alternative(name, rule.alternatives[i].symbols) }

      layout.add_alternative(name, alternative.symbols)
    }
  }

  layout
}

fn Layout.add_alternative(edit self, name: Str, symbols: [Symbol]) {
  proved require @invents_nothing() and is_alternative(@source, name, symbols)
  claim identical(@source, old @source) and @invents_nothing() and @has_alternative(name, symbols)
  claim every other: Text {
    every row: List<Symbol> {
      if (old self).has_alternative(other, row) { @has_alternative(other, row) }
    }
  }

  spec was = self
  rule = @number(name)
  start = @slots.size
  for at, symbol in symbols {
    invariant identical(@source, was.source) and @is_numbered() and @extends(was)
    invariant rule < @rules.size and @rules[rule].name == name
    invariant @slots.size == start + at and @prefixes.size == start + at
    invariant every slot in start..start + at {
      @prefixes[slot] == symbols[..slot - start] and @symbol_at(slot) == some(symbols[slot - start])
    }

    invariant @starts_are_right()

    slot: Slot = match symbol {
      :rule(used) => :rule(@number(used))
      :terminal(terminal) => :terminal(terminal)
    }

    @slots.push(slot)
    @prefixes = proof_only(@prefixes + [symbols[..at]])
  }

  @slots.push(:end_of(rule))
  @prefixes = proof_only(@prefixes + [symbols])
  @rules[rule].starts.push(start)
  prove @extends(was)
}

fn Layout.number(edit self, name: Str) -> Size {
  proved require @is_numbered()
  claim @is_numbered() and result < @rules.size and @rules[result].name == name
  claim @rules == old @rules or @rules == old @rules + [NumberedRule { name }]

  if @numbers.get(name) is some(number) { return number }
  @numbers[name] = @rules.size
  @rules.push(NumberedRule { name })
  @rules.size - 1
}

// The layout has the grammar's alternatives, and no others.
pub spec fn Layout.is_faithful(self) -> Bool {
  @invents_nothing() and every name, rule in @source {
    every alternative in rule.alternatives { @has_alternative(name, alternative.symbols) }
  }
}

pub spec fn Layout.invents_nothing(self) -> Bool {
  @is_numbered()
    and @prefixes.size == @slots.size > accept_slot
    and @prefixes[start_slot].is_empty()
    and @symbol_at(start_slot) == some(:rule(start_rule))
    and @slots[accept_slot] is :accept
    and @starts_are_right()
    and every slot in 0..@slots.size { @is_in_place(slot) }
}

// A symbol leads on to the next slot, and a rule ends only after one of its alternatives.
pub spec fn Layout.is_in_place(self, slot: Int) -> Bool {
  0 <= slot < @slots.size == @prefixes.size and match @slots[slot] {
    :accept => @starts_anew(slot + 1)
    :end_of(rule) => @starts_anew(slot + 1)
      and rule < @rules.size
      and is_alternative(@source, @rules[rule].name, @prefixes[slot])
    else => slot + 1 < @slots.size
      and @symbol_at(slot) is some(symbol)
      and @prefixes[slot + 1] == @prefixes[slot] + [symbol]
  }
}

pub spec fn Layout.starts_anew(self, slot: Int) -> Bool {
  if @prefixes.get(slot) is some(prefix) { prefix.is_empty() }
}

pub spec fn Layout.symbol_at(self, slot: Int) -> Symbol? {
  match @slots.get(slot) {
    some(:terminal(terminal)) => some(:terminal(terminal))
    some(:rule(rule)) if rule < @rules.size => some(:rule(@rules[rule].name))
    else => none
  }
}

pub spec fn Layout.starts_are_right(self) -> Bool {
  every rule in @rules {
    every start in rule.starts { start < @prefixes.size and @prefixes[start].is_empty() }
  }
}

pub spec fn Layout.has_alternative(self, name: Str, symbols: [Symbol]) -> Bool {
  @numbers.get(name) is some(rule)
    and rule < @rules.size
    and any start in @rules[rule].starts { @ends_at(rule, symbols, start + symbols.size) }
}

pub spec fn Layout.ends_at(self, rule: Size, symbols: [Symbol], slot: Int) -> Bool {
  0 <= slot < @slots.size == @prefixes.size
    and @slots[slot] == :end_of(rule)
    and @prefixes[slot] == symbols
}

// The last slot of one of a rule's alternatives.
pub spec fn Layout.end_of(self, rule: Size, symbols: [Symbol]) -> Int {
  opaque

  require @is_faithful(), rule < @rules.size, is_alternative(@source, @rules[rule].name, symbols)
  claim @ends_at(rule, symbols, result)
  claim any start in @rules[rule].starts { start + symbols.size == result }

  prove @has_alternative(@rules[rule].name, symbols)

  start = @rules[rule].starts.first_where(each => @ends_at(rule, symbols, each + symbols.size))
  (start else never) + symbols.size
}

spec fn Layout.is_numbered(self) -> Bool {
  (every name, number in @numbers { number < @rules.size and @rules[number].name == name })
    and every number, rule in @rules { @numbers.get(rule.name) == number }
}

// Nothing that `earlier` has is changed or gone.
spec fn Layout.extends(self, earlier: Layout) -> Bool {
  earlier.slots.is_prefix_of(@slots)
    and earlier.prefixes.is_prefix_of(@prefixes)
    and earlier.rules.size <= @rules.size
    and every number, rule in earlier.rules {
      @rules[number].name == rule.name and rule.starts.is_prefix_of(@rules[number].starts)
    }
}
