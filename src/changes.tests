test "each kind of change is counted and read aloud" {
  example = OlderExample { code: "a+", spoken: "a plus", edition: 1, page: "intro" }
  var listed = Kind.all.map(kind => Change { change: kind, example })
  listed[1].was = "a plus"
  expect script(2, "Take care", listed, total: 7) == """
    Changes in edition 2

    Warning: Take care

    Other tokens: a plus. End of example.

    Regrouped: a plus. End of example. Old group: a plus.

    Now ambiguous: a plus. End of example.

    No longer parses: a plus. End of example.

    Too complex to check: a plus. End of example.

    One parse again: a plus. End of example.

    And 1 more.

    """

  expect Counts(listed.flat_map(each => List.filled(Int(each.change), each))) == Counts {
    retokenized: 0,
    regrouped: 1,
    ambiguous: 2,
    no_parse: 3,
    too_complex: 4,
    restored: 5,
  }
}
