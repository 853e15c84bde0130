import ./edition { OlderExample }

test "each kind of change is read aloud" {
  example = OlderExample { code: "a+", spoken: "a plus", edition: 1, page: "intro" }
  var listed = ChangeKind.all.map(kind => Change { change: kind, example })
  listed[1].was = "a plus"
  expect of_changes(2, "Take care", listed, total: 7) == """
    Changes in edition 2

    Warning: Take care

    Other tokens: a plus. End of example.

    Regrouped: a plus. End of example. Old group: a plus.

    Now ambiguous: a plus. End of example.

    No longer parses: a plus. End of example.

    Too complex to check: a plus. End of example.

    One parse again: a plus. End of example.

    And 1 more.

    """
}

type Spoken = silence | word

fn Spoken.text(self) -> Text {
  if self is :word { "a" } else { "" }
}

test "each example and group is followed by its words, or says that it has none" (
  kind: ChangeKind,
  spoken: Spoken,
  was: Spoken?,
  now: Spoken?,
) {
  example = OlderExample { code: "a", spoken: spoken.text(), edition: 1, page: "intro" }
  change = Change { change: kind, example, was: was?.text(), now: now?.text() }
  aloud = of_changes(2, none, [change], total: 1)
  forms: [Spoken?] = [spoken, was, now]
  expect aloud.count(": a.") == forms.count(form => form == :word)
  expect aloud.count(", with nothing to hear.") == forms.count(form => form == :silence)
  expect aloud.count(":") == aloud.count(": a.")
}
