import ./samples { draft_of, valid }

test "a long report lists every example, and explains the first ones" {
  code = "a+".repeat(20) + "a"
  draft = draft_of(["program = program '+' program | NAME"], [], List.filled(500, valid(code)))
  findings = Report(Review(draft)).not_as_marked
  expect findings.size == 500 and findings[499].number == 500
  expect findings[0].explanation is not none and findings[499].explanation is none
}
