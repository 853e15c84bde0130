// What a draft or an edition is said to have changed about the older examples.
import json
import server/scenarios { TestClient, anonymous }
import ../manual { Page }
import ../samples { valid }
import ./support/languages { draft_printing, release_printing }
import ./support/people { appointed, owner, sign_up }
import ./support/requests {
  changes_in, conflict_in, edition_changes, expect_no_changes, name_symbol, no_counts,
  no_longer_parse, outline_of, put_page, put_rule, release_now, spoken_changes,
}
import ./support/server { lose_power_and_restart, with_server }

// The page `numbers` has `print 101` and on, which edition 2 publishes and the draft can't parse.
fn drop_numbers(by: TestClient, count: Int) {
  expect put_page(by, "numbers", List.filled_by(count, i => valid("print {101 + i}"))) == 200
  expect release_now(by).int_at("number") == 2
  expect by.delete("/draft/pages/numbers").status() == 204
  kept = [valid("print a + b * c"), valid("print a + b + c"), valid("print nothing")]
  expect put_page(by, "sums", kept) == 200 and put_rule(by, "atom", ["NAME"]) == 200
}

fn expect_numbers_in_two_parts(client: TestClient, path: Str) {
  first = client.get(path)
  rest = client.get("{path}?from={first.text_at("next")}")
  expect outline_of(first) == List.filled_by(100, i => "no_parse: print {101 + i}")
  expect outline_of(rest)
    == List.filled_by(50, i => "no_parse: print {201 + i}") + ["no_parse: print 4"]
  expect first.int_at("counts.no_parse") == 151 and rest.int_at("counts.no_parse") == 151
  expect not rest.contains(`"next"`)
  for made_up in ["", "-1", "100"] {
    expect client.get("{path}?from={made_up}").body == first.body
  }
}

test "a draft has no changes before the first edition, or just after it" with scenarios {
  with_server(() => {
    (mia, ann) = (appointed("mia", :maintainer), appointed("ann", :contributor))
    draft_printing(ann)
    expect_no_changes(ann)
    expect release_now(mia).status() == 201
    expect_no_changes(ann)
    expect sign_up("bo").get("/draft/changes").status() == 403
    expect anonymous().get("/draft/changes").status() == 401

    expect edition_changes(1).body == `{"counts":` + no_counts + `,"changes":[]}`
    expect spoken_changes(1).body == "Changes in edition 1\n\nNo changes.\n"
    expect spoken_changes(1).header("content-type").starts_with("text/plain")
    expect edition_changes(2).status() == 404 and spoken_changes(2).status() == 404
  })
}

test "renaming and wrapping rules, or renaming a sign, changes nothing" with scenarios {
  with_server(() => {
    mia = release_printing()
    expect mia.delete("/draft/rules/atom").status() == 204
    expect put_rule(mia, "item", ["NAME", "NUMBER"]) == 200
    expect put_rule(mia, "power", ["item"]) == 200
    expect put_rule(mia, "product", ["product '*' power", "power"]) == 200
    expect name_symbol(mia, "+", "add") == 200
    expect_no_changes(mia)
    expect conflict_in(release_now(mia, warning: "Take care.")) == "warning_not_needed"
    expect release_now(mia).int_at("number") == 2
  })
}

test "a held draft has its changes, in the order of their kinds" with scenarios {
  with_server(() => {
    mia = release_printing()
    expect put_rule(mia, "sum", ["sum '+' sum", "product"]) == 200
    expect put_rule(mia, "atom", ["NAME", "'nothing'"]) == 200
    held = mia.get("/draft/changes")
    expect outline_of(held)
      == ["retokenized: print nothing", "ambiguous: print a + b + c", "no_parse: print 4"]
    expect held.json_at("counts")
      == `{"retokenized":1,"regrouped":0,"ambiguous":1,"no_parse":1,"too_complex":0,"restored":0}`
    expect conflict_in(release_now(mia)) == "held"

    expect put_page(mia, "sums", [valid("print a")]) == 200
    expect changes_in(mia.get("/draft/changes")) == changes_in(held)
    expect conflict_in(release_now(mia)) == "warning_needed"
    expect release_now(mia, warning: "Nothing is now a keyword.").status() == 201

    retitled = json.encode(Page { title: "Printing", blocks: [valid("print a")] })
    expect mia.put("/draft/pages/sums", retitled).status() == 200
    expect release_now(mia).status() == 201
    expect changes_in(edition_changes(2)) == changes_in(held)
    expect edition_changes(3).body == edition_changes(1).body
    for number in [2, 3] {
      expect no_longer_parse(number).int_at("examples.size") == 1
      expect no_longer_parse(number).text_at("examples.0.example.code") == "print 4"
    }
  })
}

test "an example that parses again is compared with the edition that published it" with scenarios {
  with_server(() => {
    mia = release_printing()
    expect put_rule(mia, "sum", ["product"]) == 200
    expect put_page(mia, "sums", [valid("print 4")]) == 200
    expect outline_of(mia.get("/draft/changes"))
      == ["no_parse: print a + b * c", "no_parse: print a + b + c"]
    expect release_now(mia).status() == 201

    expect put_rule(mia, "sum", ["product '+' sum", "product"]) == 200
    expect name_symbol(mia, "+", "add") == 200
    listed = mia.get("/draft/changes")
    expect outline_of(listed) == ["regrouped: print a + b + c", "restored: print a + b * c"]
    expect listed.text_at("changes.0.was") == "a plus b"
    expect listed.text_at("changes.0.now") == "b plus c"
    expect listed.json_at("needs_warning") == "true"
    expect listed.json_at("counts")
      == `{"retokenized":0,"regrouped":1,"ambiguous":0,"no_parse":0,"too_complex":0,"restored":1}`
  })
}

test "an example that only gains a group has no old one" with scenarios {
  with_server(() => {
    mia = release_printing()
    expect put_rule(mia, "sum", ["sum tail", "product"]) == 200
    expect put_rule(mia, "tail", ["'+' product"]) == 200
    listed = mia.get("/draft/changes")
    expect outline_of(listed) == ["regrouped: print a + b * c", "regrouped: print a + b + c"]
    expect listed.text_at("changes.0.now") == "plus b times c"
    expect listed.text_at("changes.1.now") == "plus b" and not listed.contains(`"was"`)

    expect release_now(mia, warning: "Sums have tails.").status() == 201
    expect spoken_changes(2).body
      .ends_with("\n\nRegrouped: print a plus b plus c. End of example. New group: plus b.\n")
  })
}

test "a long list of changes comes in parts" with scenarios {
  with_server(() => {
    mia = release_printing()
    drop_numbers(mia, 150)
    expect_numbers_in_two_parts(mia, "/draft/changes")

    expect release_now(mia).int_at("number") == 3
    expect_numbers_in_two_parts(anonymous(), "/editions/3/changes")
    expect spoken_changes(3).body
      .ends_with("\n\nNo longer parses: print 200. End of example.\n\nAnd 51 more.\n")
  })
}

test "just 100 changes have no next part, and are all read aloud" with scenarios {
  with_server(() => {
    mia = release_printing()
    drop_numbers(mia, 99)
    expect not mia.get("/draft/changes").contains(`"next"`)
    expect release_now(mia).int_at("number") == 3 and not edition_changes(3).contains(`"next"`)
    expect spoken_changes(3).body.ends_with("\n\nNo longer parses: print 4. End of example.\n")
  })
}

test "the draft's changes go on from the same place after an edit, however long the code"
    with scenarios {
  with_server(() => {
    mia = appointed("mia", :maintainer)
    expect put_rule(mia, "program", ["NAME", "NUMBER STRING"]) == 200
    expect name_symbol(mia, `"`, "") == 200 and name_symbol(mia, "\u{0}", "") == 200
    longest = `1"` + "\u{0}".repeat(1_997) + `"`
    expect put_page(mia, "a", List.filled_by(99, i => valid("a{i}"))) == 200
    expect put_page(mia, "b".repeat(80), [valid(longest), valid(`2""`)]) == 200
    expect release_now(mia).status() == 201

    expect put_rule(mia, "program", ["NUMBER"]) == 200
    next = mia.get("/draft/changes").text_at("next")
    expect put_rule(mia, "program", ["NAME"]) == 200
    expect outline_of(mia.get("/draft/changes?from={next}")) == [`no_parse: 2""`]
  })
}

// What a grammar makes of `a + b + c`.
table Style  | alternatives: [Str] {
  leftward   | ["program '+' NAME", "NAME"]
  rightward  | ["NAME '+' program", "NAME"]
  keyword    | ["program '+' NAME", "NAME", "'a'"]
  either_way | ["program '+' program", "NAME"]
  no_sums    | ["NAME"]
}

fn Style.has_one_parse(self) -> Bool { self is not :either_way | :no_sums }

// `own` is the style of the edition that last published the example.
fn plain_outline(own: Style, latest: Style, next: Style) -> List<Text> {
  if next == latest { return [] }
  known = if latest.has_one_parse() { latest } else { own }
  kind = match next {
    :either_way => "ambiguous"
    :no_sums => "no_parse"
    _ if next == known => "restored"
    _ if next is :keyword or known is :keyword => "retokenized"
    else => "regrouped"
  }

  ["{kind}: a + b + c"]
}

data Plan { style: Style, shows_example: Bool, loses_power: Bool }
type Plans = List<Plan> where 4 <= it.size <= 8

test "each edition keeps the changes that its draft showed, and warns of a new meaning" (
  plans: Plans,
) with scenarios {
  set_time_limit(5m)
  with_server(() => {
    olga = owner()
    expect put_rule(olga, "program", Style.leftward.alternatives) == 200
    expect name_symbol(olga, "+", "plus") == 200
    expect put_page(olga, "sums", [valid("a + b + c")]) == 200 and release_now(olga).status() == 201

    var own = Style.leftward, latest = Style.leftward, published = List<Text>()
    published.push(edition_changes(1).body)
    for index, plan in plans {
      is_shown = plan.shows_example and plan.style.has_one_parse()
      expect put_rule(olga, "program", plan.style.alternatives) == 200
      expect put_page(olga, "sums", [valid(if is_shown { "a + b + c" } else { "b" })]) == 200
      expect name_symbol(olga, "+", "plus {index}") == 200

      (listed, expected) = (olga.get("/draft/changes"), plain_outline(own, latest, plan.style))
      expect outline_of(listed) == expected
      is_warned = expected.any(line => line.starts_with("reto") or line.starts_with("regr"))
      if is_warned {
        expect conflict_in(release_now(olga)) == "warning_needed"
        expect release_now(olga, warning: "Warning {index}.").status() == 201
      } else {
        expect conflict_in(release_now(olga, warning: "Warning {index}.")) == "warning_not_needed"
        expect release_now(olga).status() == 201
      }

      edition = edition_changes(index + 2)
      for part in ["counts", "changes"] { expect edition.json_at(part) == listed.json_at(part) }
      expect edition.contains("Warning {index}.") == is_warned and not edition.contains("olga")
      published.push(edition.body)

      latest = plan.style
      if is_shown { own = plan.style }
      if plan.loses_power { lose_power_and_restart() }
    }

    for index, body in published { expect edition_changes(index + 1).body == body }
  })
}
