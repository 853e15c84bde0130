import ./manual { Prose }
import ./samples { draft_of, invalid, valid }

fn release_of(blocks: [Block]) -> Release? {
  prepare(Review(draft_of(["program = NAME '+' NAME"], [("+", "plus")], blocks)))
}

expect release_of([valid("a +")]) is none

test "a released page has a spoken version" {
  blocks: List<Block> = [:prose(Prose { text: "Add two names." }), valid("a+b"), invalid("a+")]
  release = release_of(blocks) else panic("held")
  expect release.front.contents == [Heading { slug: "intro", title: "Introduction" }]
  expect release.pages.get("intro")?.script() == """
    Introduction

    Add two names.

    Valid example: a plus b. End of example.

    Invalid example: a plus. End of example.

    """
}
