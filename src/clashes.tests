fn sample(code: Str, spoken: Str, structure: Str?) -> Sample { Sample { code, spoken, structure } }

test "a clash has every example that's spoken its way, and no other" {
  (a, b, c) = (sample("a", "x", "1"), sample("b", "x", "1"), sample("c", "x", "2"))
  expect find([a, sample("d", "y", "3"), b, c]) == [Clash { spoken: "x", samples: [a, b, c] }]
  expect find([a, b]).is_empty() and find([]).is_empty()
}

test "a clash's id depends on its examples and their structures, and not on their order" {
  (a, b) = (sample("a", "x", "1"), sample("b", "x", "2"))
  id = find([a, b])[0].id()
  expect find([b, a])[0].id() == id
  expect find([a, sample("b", "x", "3")])[0].id() != id
  expect find([a, b, sample("c", "x", "2")])[0].id() != id
}
