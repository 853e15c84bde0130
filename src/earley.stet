// Earley's parser, which takes any context-free grammar: left or right recursive, ambiguous, or
// with empty alternatives and cycles.
//
// An item says that the start of an alternative matches a stretch of the tokens. It keeps the first
// two ways in which it was reached, which is enough to tell one parse from several, even where
// there are endlessly many.
part earley_proof/sound, earley_proof/complete, earley_proof/only

import ./grammar { Grammar, Terminal }
import ./layout { Layout, accept_slot, start_slot }
import ./parses { Part, Reading }
import ./tokens { Token }

pub type Outcome =
  | no_parse(tokens_accepted: Int)
  | one_parse(Reading)
  | ambiguous(Reading, Reading)
  | too_complex  // The steps ran out, so nothing is known.

pub spec fn is_right(rules: Grammar, tokens: [Token], outcome: Outcome) -> Bool {
  match outcome {
    :one_parse(reading) => parses.is_only_parse(rules, tokens, reading)
    :ambiguous(reading, _) => parses.is_parse(rules, tokens, reading)
    :no_parse(_) => parses.has_no_parse(rules, tokens)
    :too_complex => true
  }
}

pub type Parser { pub readonly layout: Layout }
  claim @layout.is_faithful()

pub fn Parser.new(rules: Grammar) -> Parser {
  claim identical(result.layout.source, rules)

  Parser { layout: Layout(rules) }
}

// `max_steps` bounds the time, the memory and the size of the readings.
pub fn Parser.parse(self, tokens: [Token], max_steps: Int) -> Outcome {
  claim is_right(@layout.source, tokens, result)

  var chart = Chart { steps_left: max_steps, input: proof_only(Input { layout: @layout, tokens }) }
  @search(edit chart, tokens) catch OutOfSteps(_) { :too_complex }
}

type OutOfSteps {}

// What it costs to keep an item, or a part of a reading. Looking at one costs a single step.
const steps_to_keep = 8

// How an item was reached, from items that are named by their index in the chart.
type Way =
  | predicted
  | scanned(previous: Int, position: Int)
  | completed(previous: Int, rule: Int, child: Int)

// `origin` is the position where the alternative began, and `end` is where it has got to. A first
// way only names earlier items, so following first ways always ends.
data Item { slot: Int, origin: Int, end: ProofOnly<Int>, first: Way, second: Way? = none }

type Chart {
  input: ProofOnly<Input>,
  steps_left: Int,
  items: List<Item> = [],
  waiting: Map<(Int, Int), List<Int>> = Map(),  // the items that need a rule, by position and rule
}

// What's only needed while the items that end at one position are worked through.
type Column {
  position: Int,
  first_item: Int,
  completed: Map<(Int, Int), Int> = Map(),     // the items that follow a rule, by slot and origin
  empty_matches: Map<Int, List<Int>> = Map(),  // the items that match a whole rule with no tokens
  scanned: List<Int> = [],                     // the items that the next token moves on
}

fn Parser.search(self, edit chart: Chart, tokens: [Token]) -> Outcome {
  proved require identical(chart.input.layout, @layout) and chart.input.tokens == tokens
  proved require chart.items.is_empty() and chart.waiting.is_empty()
  claim if succeeds { is_right(@layout.source, tokens, result) }

  chart.add(Item { slot: start_slot, origin: 0, end: proof_only(0), first: :predicted })
  var column = Column { position: 0, first_item: 0 }
  for position, token in tokens {
    invariant column.position == position and chart.is_sound(column)
    invariant chart.has_done(column, column.first_item) and has_item(chart.items, start_slot, 0, 0)

    @fill(edit chart, edit column, token.terminal)
    if column.scanned.is_empty() {
      proof finds_parses(chart, column)
      return :no_parse(tokens_accepted: position)
    }

    column = chart.scan(column)
  }

  @fill(edit chart, edit column, none)
  proof finds_parses(chart, column)
  root = column.completed.get((accept_slot, 0)) else return :no_parse(tokens_accepted: tokens.size)
  proof reading_matches(chart.input, chart.items, root)
  prove @layout.is_in_place(start_slot)
  (first, has_fork) = @read(edit chart, tokens, root, takes_fork: false)
  if not has_fork {
    prove every other: Reading {
      if parses.is_parse(@layout.source, tokens, other) { other == first }
    } by {
      has_one_match(chart.input, chart.items, root, other)
    }

    return :one_parse(first)
  }

  :ambiguous(first, @read(edit chart, tokens, root, takes_fork: true).0)
}

// Starts the next column, with the items that the token moves on.
fn Chart.scan(edit self, column: Column) -> Column {
  proved require @is_sound(column) and column.position < @input.tokens.size
  proved require @has_done(column, @items.size)
  claim if succeeds { result.position == column.position + 1 and @is_sound(result) }
  claim if succeeds {
    @has_done(result, result.first_item) and grows(old @items, @items)
  }

  next = Column { position: column.position + 1, first_item: @items.size }
  for at, id in column.scanned {
    invariant @is_sound(next) and grows(old @items, @items)
    invariant every done in column.scanned[..at] {
      has_item(@items, @items[done].slot + 1, @items[done].origin, next.position)
    }

    @add(@items[id].advanced(:scanned(id, column.position), next.position))
  }

  next
}

// Adds every item that ends at the column's position. An item that needs a rule meets each match of
// that rule exactly once, when the later of the two has its turn. Twice would look like ambiguity.
fn Parser.fill(self, edit chart: Chart, edit column: Column, next: Terminal?) {
  proved require identical(chart.input.layout, @layout)
    and next == chart.input.next(column.position)
  proved require chart.is_sound(column) and chart.has_done(column, column.first_item)
  claim if succeeds {
    chart.is_sound(column) and grows(old chart.items, chart.items)
  }

  claim if succeeds { chart.has_done(column, chart.items.size) }

  var id = column.first_item
  while id < chart.items.size {
    invariant chart.is_sound(column) and column.first_item <= id
    invariant chart.has_done(column, id) and grows(old chart.items, chart.items)

    match @layout.slots[chart.items[id].slot] {
      :terminal(terminal) => if next == some(terminal) { column.scanned.push(id) }
      :rule(rule) => {
        if not chart.waiting.has((column.position, rule)) {
          @predict(edit chart, column, rule, next)
        }

        chart.wait(edit column, id, rule)
      }
      :end_of(rule) => chart.finish(edit column, id, rule)
      :accept => {}
    }

    id += 1
  }
}

fn Parser.predict(self, edit chart: Chart, column: Column, rule: Int, next: Terminal?) {
  proved require identical(chart.input.layout, @layout)
    and next == chart.input.next(column.position)
  proved require chart.is_sound(column)
  claim if succeeds {
    chart.is_sound(column) and grows(old chart.items, chart.items)
  }

  claim if succeeds {
    chart.input.has_predicted(chart.items, rule, column.position)
  }

  origin = column.position
  for at, slot in @layout.rules[rule].starts {
    invariant every done in @layout.rules[rule].starts[..at] {
      chart.input.reaches(chart.items, done, origin, origin)
    }

    chart.spend(1)
    if @layout.slots[slot] is :terminal(terminal) and next != some(terminal) { continue }
    chart.add(Item { slot, origin, end: proof_only(origin), first: :predicted })
  }
}

// The turn of an item that needs `rule`.
fn Chart.wait(edit self, edit column: Column, id: Int, rule: Int) {
  proved require @is_sound(column) and column.first_item <= id < @items.size
  proved require @input.needs(@items[id], rule) and @has_done(column, id)
  proved require @input.has_predicted(@items, rule, column.position)
  claim if succeeds { @is_sound(column) and grows(old @items, @items) }
  claim if succeeds { @has_done(column, id + 1) }

  @waiting.get_or_insert((column.position, rule), []).push(id)
  children = column.empty_matches.get(rule) else return
  spec matched = children
  for at, child in copy children {
    invariant @is_sound(column) and grows(old @items, @items)
    invariant every done in matched[..at] { @input.have_met(@items, id, done) }

    @complete(edit column, id, rule, child)
  }
}

// The turn of an item that matches all of `rule`.
fn Chart.finish(edit self, edit column: Column, id: Int, rule: Int) {
  proved require @is_sound(column) and column.first_item <= id < @items.size
  proved require @input.finishes(@items[id], rule) and @has_done(column, id)
  claim if succeeds { @is_sound(column) and grows(old @items, @items) }
  claim if succeeds { @has_done(column, id + 1) }

  origin = @items[id].origin
  if origin == column.position { column.empty_matches.get_or_insert(rule, []).push(id) }
  parents = @waiting.get((origin, rule)) else panic("a rule is only tried for an item")
  spec waiting = parents
  for at, parent in copy parents {
    invariant every done in waiting[..at] { @input.have_met(@items, done, id) }

    @complete(edit column, parent, rule, id)
  }
}

fn Item.advanced(self, way: Way, end: Int) -> Item {
  Item { slot: @slot + 1, origin: @origin, end: proof_only(end), first: way }
}

// A very ambiguous example spends most of its time here.
inline fn Chart.complete(edit self, edit column: Column, parent: Int, rule: Int, child: Int) {
  proved require @is_sound(column)
  proved require 0 <= parent < @items.size and column.first_item <= child < @items.size
  proved require @input.fits(@items[parent], rule, @items[child])
  claim if succeeds { @is_sound(column) and grows(old @items, @items) }
  claim if succeeds { @input.have_met(@items, parent, child) }

  @spend(1)
  item = @items[parent].advanced(:completed(parent, rule, child), column.position)
  if column.completed.get((item.slot, item.origin)) is some(known) {
    if @items[known].second is none { @items[known].second = item.first }
    return
  }

  column.completed[(item.slot, item.origin)] = @items.size
  @add(item)
}

fn Chart.add(edit self, item: Item) {
  @spend(steps_to_keep)
  @items.push(item)
}

fn Chart.spend(edit self, steps: Int) {
  if @steps_left < steps { fail OutOfSteps {} }
  @steps_left -= steps
}

type Pending = item(Int) | begin(rule: Int)

// Reads a parse off the chart, from right to left, and says whether it passed an item that has a
// second way. If it didn't, there's no other parse. `takes_fork` goes the second way at the first
// such item, and only there, so that a cycle is gone round once.
fn Parser.read(
  self,
  edit chart: Chart,
  tokens: [Token],
  root: Int,
  takes_fork: Bool,
) -> (Reading, Bool) {
  spec input = old chart.input
  spec items = old chart.items
  proved require identical(input.layout, @layout) and input.tokens == tokens
  proved require input.is_sound(items) and 0 <= root < items.size
  claim if succeeds and not takes_fork {
    result.0 == input.reading(items, root) and result.1 == forks(items, root)
  }

  var parts = List<Part>(), pending: List<Pending> = [:item(root)], has_fork = false
  while pending.pop() is some(next) {
    invariant if not takes_fork {
      input.can_read(items, pending)
        and input.unread(items, pending) + parts.reversed() == input.reading(items, root)
        and forks(items, root)
          == (has_fork or any each in pending { each is :item(id) and forks(items, id) })
    }

    chart.spend(steps_to_keep)
    match next {
      :begin(rule) => parts.push(:begin(@layout.rules[rule].name))
      :item(id) => {
        var way = chart.items[id].first
        if chart.items[id].second is some(second) {
          if takes_fork and not has_fork { way = second }
          has_fork = true
        }

        match way {
          :predicted => {}
          :scanned(previous, position) => {
            parts.push(:token(tokens[position]))
            pending.push(:item(previous))
          }
          :completed(previous, rule, child) => {
            parts.push(:end(@layout.rules[rule].name))
            pending.extend([:item(previous), :begin(rule), :item(child)])
          }
        }
      }
    }
  }

  parts.reverse()
  (parts, has_fork)
}
