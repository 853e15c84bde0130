import ./manual { Block }
import ./samples { draft_of, invalid, valid }

const sums: [Str] = ["program = program '+' program | NAME"]

fn is_releasable(lines: [Str], example: Block) -> Bool {
  Review(draft_of(lines, [("+", "plus")], [valid("a"), example])).is_releasable()
}

expect is_releasable(sums, valid("a + b"))
expect is_releasable(sums, invalid("a +"))
expect not is_releasable(sums, valid("a +"))
expect not is_releasable(sums, invalid("a + b"))
expect not is_releasable(sums, invalid("a"))

test "an example that's ambiguous or too complex is neither valid nor invalid" {
  code: Text = each("a + b + c", "a+".repeat(400) + "a")
  expect not is_releasable(sums, valid(code)) and not is_releasable(sums, invalid(code))
}

test "a sign with no spoken name holds a release, even in an invalid example" {
  expect not is_releasable(sums, invalid("a @ b"))
}

test "a rule that's used and never defined holds a release" {
  expect not is_releasable(["program = NAME | nmber"], invalid("1"))
  expect not Review(draft_of([], [], [])).is_releasable()
}

const calls: [Str] = [
  "program = sum",
  "sum = sum '+' term | sum 'plus' term | term",
  "term = NAME | NUMBER | '(' sum ')' | NAME '(' NAME ',' NAME ')'",
]

const quiet_names: [(Str, Str)] = [
  ("+", "plus"),
  ("(", ""),
  (")", ""),
  (",", ""),
  ("_", ""),
  ("2", "two"),
]

fn do_clash(first: Block, second: Block) -> Bool {
  review = Review(draft_of(calls, quiet_names, [first, second]))
  expect review.draft.examples().all(example => review.is_as_marked(example))
  expect review.is_releasable() == review.clashes().is_empty()
  not review.is_releasable()
}

expect do_clash(valid("a + (b + c)"), valid("a + b + c"))
expect do_clash(valid("a + b"), valid("a plus b"))
expect do_clash(valid("a + b"), valid("aPlusB"))
expect do_clash(valid("2"), valid("two"))
expect do_clash(valid("f(a_b, c)"), valid("f(a, b_c)"))
expect do_clash(valid("(a)"), invalid("(a"))

expect not do_clash(valid("a + b"), valid("a + b"))
expect not do_clash(valid("a + b"), valid("a+b"))
expect not do_clash(valid("Total + maxSize"), valid("total + max_size"))
expect not do_clash(valid("a + (b + c)"), valid("a + c + b"))
expect not do_clash(invalid("(a"), invalid("a)"))
