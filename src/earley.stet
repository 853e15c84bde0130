// Earley's parser, which takes any context-free grammar: left or right recursive, ambiguous, or
// with empty alternatives and cycles.
//
// An item says that the start of an alternative matches a stretch of the tokens. It keeps the first
// two ways in which it was reached, which is enough to tell one parse from several, even where
// there are endlessly many.
import ./grammar { Grammar, Terminal }
import ./layout { Layout, accept_slot, start_slot }
import ./tokens { Token }

// A parse tree, written out from left to right. It's flat, since a tree can be very deep.
pub type Reading = List<Part>
pub type Part = begin(rule: Text) | token(Token) | end(rule: Text)

pub type Outcome =
  | no_parse(tokens_accepted: Int)
  | one_parse(Reading)
  | ambiguous(Reading, Reading)
  | too_complex  // The steps ran out, so nothing is known.

pub type Parser { pub readonly layout: Layout }
  claim @layout.is_faithful()

pub fn Parser.new(rules: Grammar) -> Parser { Parser { layout: Layout(rules) } }

// `max_steps` bounds the time, the memory and the size of the readings.
pub fn Parser.parse(self, tokens: [Token], max_steps: Int) -> Outcome {
  var chart = Chart { steps_left: max_steps }
  @search(edit chart, tokens) catch OutOfSteps(_) { :too_complex }
}

type OutOfSteps {}

// What it costs to keep an item, or a part of a reading. Looking at one costs a single step.
const steps_to_keep = 8

// How an item was reached, from items that are named by their index in the chart.
type Way = predicted | scanned(previous: Int) | completed(previous: Int, rule: Int, child: Int)

// `origin` is the position where the alternative began. A first way only names earlier items, so
// following first ways always ends.
data Item { slot: Int, origin: Int, first: Way, second: Way? = none }

type Chart {
  steps_left: Int,
  items: List<Item> = [],
  waiting: Map<(Int, Int), List<Int>> = Map(),  // the items that need a rule, by position and rule
}

// What's only needed while the items that end at one position are worked through.
type Column {
  position: Int,
  first_item: Int,
  completed: Map<(Int, Int), Int> = Map(),     // the items that follow a rule, by slot and origin
  empty_matches: Map<Int, List<Int>> = Map(),  // the items that match a whole rule with no tokens
  scanned: List<Int> = [],                     // the items that the next token moves on
}

fn Parser.search(self, edit chart: Chart, tokens: [Token]) -> Outcome {
  chart.add(Item { slot: start_slot, origin: 0, first: :predicted })
  var column = Column { position: 0, first_item: 0 }
  for position, token in tokens {
    @fill(edit chart, edit column, token.terminal)
    if column.scanned.is_empty() { return :no_parse(tokens_accepted: position) }

    first_item = chart.items.size
    for id in column.scanned { chart.add(chart.items[id].advanced(:scanned(id))) }
    column = Column { position: position + 1, first_item }
  }

  @fill(edit chart, edit column, none)
  root = column.completed.get((accept_slot, 0)) else return :no_parse(tokens_accepted: tokens.size)
  (first, has_fork) = @read(edit chart, tokens, root, takes_fork: false)
  if not has_fork { return :one_parse(first) }
  :ambiguous(first, @read(edit chart, tokens, root, takes_fork: true).0)
}

// Adds every item that ends at the column's position. An item that needs a rule meets each match of
// that rule exactly once, when the later of the two has its turn. Twice would look like ambiguity.
fn Parser.fill(self, edit chart: Chart, edit column: Column, next: Terminal?) {
  var id = column.first_item
  while id < chart.items.size {
    match @layout.slots[chart.items[id].slot] {
      :terminal(terminal) => if next == some(terminal) { column.scanned.push(id) }
      :rule(rule) => {
        if not chart.waiting.has((column.position, rule)) {
          @predict(edit chart, column.position, rule, next)
        }

        chart.waiting.get_or_insert((column.position, rule), []).push(id)
        if column.empty_matches.get(rule) is some(children) {
          for child in copy children { chart.complete(edit column, id, rule, child) }
        }
      }
      :end_of(rule) => {
        origin = chart.items[id].origin
        if origin == column.position { column.empty_matches.get_or_insert(rule, []).push(id) }
        parents = chart.waiting.get((origin, rule)) else panic("a rule is only tried for an item")
        for parent in copy parents { chart.complete(edit column, parent, rule, id) }
      }
      :accept => {}
    }

    id += 1
  }
}

fn Parser.predict(self, edit chart: Chart, position: Int, rule: Int, next: Terminal?) {
  for slot in @layout.rules[rule].starts {
    chart.spend(1)
    if @layout.slots[slot] is :terminal(terminal) and next != some(terminal) { continue }
    chart.add(Item { slot, origin: position, first: :predicted })
  }
}

fn Item.advanced(self, way: Way) -> Item { Item { slot: @slot + 1, origin: @origin, first: way } }

fn Chart.complete(edit self, edit column: Column, parent: Int, rule: Int, child: Int) {
  @spend(1)
  item = @items[parent].advanced(:completed(parent, rule, child))
  if column.completed.get((item.slot, item.origin)) is some(known) {
    if @items[known].second is none { @items[known].second = item.first }
    return
  }

  column.completed[(item.slot, item.origin)] = @items.size
  @add(item)
}

fn Chart.add(edit self, item: Item) {
  @spend(steps_to_keep)
  @items.push(item)
}

fn Chart.spend(edit self, steps: Int) {
  if @steps_left < steps { fail OutOfSteps {} }
  @steps_left -= steps
}

type Pending = item(Int) | begin(rule: Int)

// Reads a parse off the chart, from right to left, and says whether it passed an item that has a
// second way. If it didn't, there's no other parse. `takes_fork` goes the second way at the first
// such item, and only there, so that a cycle is gone round once.
fn Parser.read(
  self,
  edit chart: Chart,
  tokens: [Token],
  root: Int,
  takes_fork: Bool,
) -> (Reading, Bool) {
  var parts = List<Part>(), pending: List<Pending> = [:item(root)]
  var position = tokens.size, has_fork = false
  while pending.pop() is some(next) {
    chart.spend(steps_to_keep)
    match next {
      :begin(rule) => parts.push(:begin(@layout.rules[rule].name))
      :item(id) => {
        var way = chart.items[id].first
        if chart.items[id].second is some(second) {
          if takes_fork and not has_fork { way = second }
          has_fork = true
        }

        match way {
          :predicted => {}
          :scanned(previous) => {
            position -= 1
            parts.push(:token(tokens[position]))
            pending.push(:item(previous))
          }
          :completed(previous, rule, child) => {
            parts.push(:end(@layout.rules[rule].name))
            pending.extend([:item(previous), :begin(rule), :item(child)])
          }
        }
      }
    }
  }

  parts.reverse()
  (parts, has_fork)
}
