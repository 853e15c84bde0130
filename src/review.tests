import ./manual { Block }
import ./samples { draft_of, invalid, valid }

const sums: [Str] = ["program = program '+' program | NAME"]

fn is_releasable(lines: [Str], example: Block) -> Bool {
  Review(draft_of(lines, [("+", "plus")], [valid("a"), example])).is_releasable()
}

expect is_releasable(sums, valid("a + b"))
expect is_releasable(sums, invalid("a +"))
expect not is_releasable(sums, valid("a +"))
expect not is_releasable(sums, invalid("a + b"))
expect not is_releasable(sums, invalid("a"))

test "an example that's ambiguous or too complex is neither valid nor invalid" {
  code: Text = each("a + b + c", "a+".repeat(400) + "a")
  expect not is_releasable(sums, valid(code)) and not is_releasable(sums, invalid(code))
}

test "a sign with no spoken name holds a release, even in an invalid example" {
  expect not is_releasable(sums, invalid("a @ b"))
}

test "a rule that's used and never defined holds a release" {
  expect not is_releasable(["program = NAME | nmber"], invalid("1"))
  expect not Review(draft_of([], [], [])).is_releasable()
}
