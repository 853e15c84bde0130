// These tests break each rule in `State.rules` on purpose. The routes never do, so nothing else
// would notice if a rule were weakened or removed.
import ./clashes { Clash }
import ./grammar { Alternative }
import ./manual { Block, Example }
import ./samples { draft_of, exception_for, publish }

// Returns whether the rules let someone in `role` make this edit of an empty State.
fn is_allowed(role: Role, make_edit: fn(edit State)) -> Bool {
  before = State {}
  var after = copy before, tx = saved_state.fake_tx("ann", Moment.epoch(), role.rank)
  make_edit(edit after)
  saved_state.run_rules(before, after, edit tx)
  tx.broken_rule is none
}

fn add_rules(edit state: State, count: Int) {
  for i in 0..count {
    state.grammar_rules.put("rule{i}", Rule { alternatives: [Alternative { symbols: [] }] })
  }
}

fn add_names(edit state: State, count: Int) {
  for i in 0..count { state.spoken_names.put("{i}", "number") }
}

test "the draft has at most 2,000 spoken names" {
  expect is_allowed(:contributor, state => add_names(edit state, 2_000))
  expect not is_allowed(:contributor, state => add_names(edit state, 2_001))
}

fn add_pages(edit state: State, count: Int, examples_each: Int, code_size: Int) {
  example = Example { code: "a".repeat(code_size), marked: :valid }
  for i in 0..count {
    state.pages.put("page-{i}", Page {
      title: "A page",
      blocks: List.filled(examples_each, Block.example(example)),
    })
  }
}

test "the manual is within its limits" {
  expect is_allowed(:contributor, state => add_pages(edit state, 500, 10, 100))
  expect not is_allowed(:contributor, state => add_pages(edit state, 501, 0, 0))
  expect not is_allowed(:contributor, state => add_pages(edit state, 500, 11, 1))
  expect not is_allowed(:contributor, state => add_pages(edit state, 500, 10, 101))
}

test "the grammar has at most 500 rules" {
  expect is_allowed(:contributor, state => add_rules(edit state, 500))
  expect not is_allowed(:contributor, state => add_rules(edit state, 501))
}

test "only contributors edit the draft" {
  expect not is_allowed(:reader, state => add_rules(edit state, 1))
  expect not is_allowed(:reader, state => add_names(edit state, 1))
  expect not is_allowed(:reader, state => add_pages(edit state, 1, 0, 0))
}

fn add_exceptions(edit state: State, count: Int) {
  exception = exception_for(Clash { spoken: "a", samples: [] })
  for i in 0..count { state.exceptions.put("{i}", exception) }
}

test "only maintainers record exceptions, and at most 5,000" {
  expect not is_allowed(:contributor, state => add_exceptions(edit state, 1))
  expect is_allowed(:maintainer, state => add_exceptions(edit state, 5_000))
  expect not is_allowed(:maintainer, state => add_exceptions(edit state, 5_001))
}

test "several exceptions for one spoken form, as in older data, are withdrawn together" {
  var state = State {}
  add_exceptions(edit state, 3)
  state.withdraw_exceptions("b")
  expect state.exceptions.size() == 3
  state.withdraw_exceptions("a")
  expect state.exceptions.size() == 0
}

fn add_edition(edit state: State, revision: Int) {
  publish(edit state.archive, Draft { ..draft_of(["program = NAME"], [], []), revision })
}

test "only maintainers release editions, and only of the draft as it stands" {
  expect is_allowed(:maintainer, state => add_edition(edit state, revision: 0))
  expect not is_allowed(:contributor, state => add_edition(edit state, revision: 0))
  expect not is_allowed(:maintainer, state => add_edition(edit state, revision: 1))
}

test "a released edition never changes" {
  var before = State {}, tx = saved_state.fake_tx("ann", Moment.epoch(), Role.owner.rank)
  add_edition(edit before, revision: 0)
  var after = copy before
  after.archive = Archive()
  saved_state.run_rules(before, after, edit tx)
  expect tx.broken_rule?.text() == "a released edition never changes"
}
