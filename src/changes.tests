test "each kind of change is counted" {
  example = OlderExample { code: "a+", spoken: "a plus", edition: 1, page: "intro" }
  listed = ChangeKind.all.map(kind => Change { change: kind, example })
  expect Counts(listed.flat_map(each => List.filled(Int(each.change), each))) == Counts {
    retokenized: 0,
    regrouped: 1,
    ambiguous: 2,
    no_parse: 3,
    too_complex: 4,
    restored: 5,
  }
}

test "a warning may be in any alphabet, but needs a letter or a digit that can be seen" {
  expect Warning.of(each("a", "7", "Ж", "数", "٣", "ע", "... \u{ad}x")) is not none
  expect Warning.of(each("", " ", "\u{a0}", "...", "_", "⚠", "\u{301}", "\u{115f}\u{ffa0}")) is none
}
