import ./edition { OlderExample }
import ./hearing { HeardPage }
import ./language { Code }
import ./manual { Prose }
import ./plain_text
import ./samples { draft_of, history_of, invalid, valid }

fn release_of(blocks: [Block]) -> Release? {
  prepare(Review(draft_of(["program = NAME '+' NAME"], [("+", "plus")], blocks)), History {})
}

expect release_of([valid("a +")]) is none

test "a released page has a spoken version" {
  blocks: List<Block> = [:prose(Prose { text: "Add two names." }), valid("a+b"), invalid("a+")]
  release = release_of(blocks) else panic("held")
  expect release.front.contents == [Heading { slug: "intro", title: "Introduction" }]
  heard = HeardPage { page: release.pages["intro"], hearing: :as_released }
  expect plain_text.of_page(heard) == """
    Introduction

    Add two names.

    Valid example: a plus b. End of example.

    Invalid example: a plus. End of example.

    """
}

test "an older example is listed unless it's known to parse" {
  codes: List<Code> = ["a", "a - b", "a + b + c", "a+".repeat(400) + "a"]
  older = codes.map(code => OlderExample { code, spoken: "", edition: 1, page: "intro" })
  draft = draft_of(["program = program '+' program | NAME"], [], [])
  history = history_of([draft], older)
  expect prepare(Review(draft), history)?.broken == [
    BrokenExample { example: older[1], verdict: :no_parse },
    BrokenExample { example: older[3], verdict: :too_complex },
  ]
}
