import ./language { Code }
import ./samples { draft_of }

fn meaning_of(lines: [Str], code: Code) -> Meaning {
  :one_parse(reading) = draft_of(lines, [], []).language().parse(code) else panic("not one parse")
  Meaning(reading)
}

const leftward: [Str] = ["program = program '+' NAME | NAME"]
const rightward: [Str] = ["program = NAME '+' program | NAME"]

test "a group has two or more tokens, and is known by its place" {
  expect meaning_of(leftward, "a").groups.is_empty()
  expect meaning_of(leftward, "a + a + a").groups
    == Set.of([Group { start: 0, size: 3 }, Group { start: 0, size: 5 }])
  expect meaning_of(rightward, "a + a + a").groups
    == Set.of([Group { start: 2, size: 3 }, Group { start: 0, size: 5 }])
}

test "rules that are renamed, wrapped or empty leave a meaning as it was" {
  wrapped: [Str] = [
    "program = sum gap",
    "sum = gap program '+' item | item",
    "item = NAME",
    "gap =",
  ]
  expect meaning_of(wrapped, "a + b + c") == meaning_of(leftward, "a + b + c")
}

test "a keyword isn't the name that it's spelled like" {
  expect meaning_of(["program = 'a'"], "a").tokens != meaning_of(leftward, "a").tokens
}

test "the group that's picked is the shortest, and then the leftmost" {
  flat = meaning_of(["program = NAME NAME NAME NAME NAME NAME NAME"], "a b c d e f g")
  nested = meaning_of(
    ["program = three two two", "three = NAME NAME NAME", "two = NAME NAME"],
    "a b c d e f g",
  )

  expect nested.shortest_group_not_in(flat) == Group { start: 3, size: 2 }
  expect flat.shortest_group_not_in(nested) is none
}
