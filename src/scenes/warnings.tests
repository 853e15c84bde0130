// The warning that a release needs if it gives an older example another meaning.
import tasks
import server/scenarios { TestClient, anonymous }
import ../samples { valid }
import ./support/languages {
  atoms, draft_arithmetic, draft_printing, release_printing, release_silent_call, swap_precedence,
}
import ./support/old_builds { before_changes }
import ./support/people { appointed, new_owner }
import ./support/requests {
  by_latest, conflict_in, edition_changes, expect_no_changes, is_releasable, name_all, name_symbol,
  no_longer_parse, outline_of, put_page, put_rule, release_now, release_revision, revision_now,
  spoken_changes, spoken_in,
}
import ./support/server { lose_power_and_restart, with_server, with_server_on }

const swapped = `[{"change":"regrouped","example":{"code":"print a + b * c","spoken":"print a plus b times c","edition":1,"page":"sums"},"was":"b times c","now":"a plus b"}]`

fn expect_swap_is_warned_of(by: TestClient) {
  swap_precedence(by)
  listed = by.get("/draft/changes")
  expect is_releasable(by) and listed.json_at("needs_warning") == "true"
  expect listed.json_at("changes") == swapped

  (warning, first_revision) =
    ("Plus now binds tighter.", anonymous().get("/editions").int_at("editions.0.revision"))
  expect conflict_in(release_now(by)) == "warning_needed"
  expect release_now(by, warning: " ").status() == 400
  expect conflict_in(release_revision(by, first_revision, warning)) == "draft_changed"
  released = release_now(by, warning)
  expect released.status() == 201 and released.int_at("number") == 2
  expect no_longer_parse(2).json_at("examples") == "[]"
  expect_no_changes(by)

  if each(false, true) { lose_power_and_restart() }

  expect edition_changes(2).body
    == `{"warning":"Plus now binds tighter.","counts":`
      + listed.json_at("counts")
      + `,"changes":`
      + swapped
      + "}"
  expect spoken_changes(2).body == """
    Changes in edition 2

    Warning: Plus now binds tighter.

    Regrouped: print a plus b times c. End of example. Old group: b times c. New group: a plus b.

    """
}

test "swapping precedence regroups an example, and takes a warning" with scenarios {
  with_server(() => {
    mia = release_printing()
    expect_swap_is_warned_of(mia)
  })
}

test "an edition from before changes were listed has none, and is still compared with"
    with scenarios {
  with_server_on(before_changes, () => {
    nina = new_owner("nina")
    expect edition_changes(1).status() == 404 and spoken_changes(1).status() == 404
    expect anonymous().get("/editions/1").body
      == `{"number":1,"released_at":"2027-01-08T13:35:46.493Z","grammar":{"atom":["NAME","NUMBER"],"product":["product '*' atom","atom"],"program":["'print' sum"],"sum":["sum '+' product","product"]},"spoken_names":{"*":"times","+":"plus"},"pages":[{"slug":"sums","title":"About sums"}],"sound_alikes":[]}`
    expect no_longer_parse(1).body == `{"examples":[]}`
    expect anonymous().get("/editions/1/pages/sums/spoken").body == """
      About sums

      Valid example: print a plus b times c. End of example.

      Valid example: print a plus b plus c. End of example.

      Valid example: print nothing. End of example.

      Valid example: print 4. End of example.

      """

    expect_no_changes(nina)
    expect_swap_is_warned_of(nina)
    expect edition_changes(1).status() == 404 and spoken_changes(1).status() == 404
  })
}

test "a warning has a reason's limits, and the older refusals come before it" with scenarios {
  with_server(() => {
    mia = release_printing()
    expect conflict_in(release_now(mia, warning: "Take care.")) == "already_released"
    expect put_rule(mia, "atom", ["NAME"]) == 200
    expect conflict_in(release_now(mia, warning: "Take care.")) == "held"

    draft_printing(mia)
    swap_precedence(mia)
    expect release_now(appointed("ann", :contributor), warning: "Take care.").status() == 403
    expect release_now(mia, warning: "").status() == 400
      and release_now(mia, warning: "a".repeat(2_001)).status() == 400
    with_null = `{"warning":null,"revision":` + "{revision_now(mia)}" + "}"
    expect conflict_in(mia.post("/editions", with_null)) == "warning_needed"
    expect release_now(mia, warning: "a".repeat(2_000)).int_at("number") == 2
    expect conflict_in(release_now(mia)) == "already_released"
  })
}

test "a silent group says that there's nothing to hear, and a warning can't be silent"
    with scenarios {
  with_server(() => {
    olga = release_silent_call()
    expect put_rule(olga, "atom", atoms + ["NAME args"]) == 200
    expect put_rule(olga, "args", ["'(' ')'"]) == 200
    for warning in ["\u{ad}", "\u{3164}", "...", ""] {
      refused = release_now(olga, warning)
      expect refused.status() == 400 and refused.text_at("field") == "warning"
      expect anonymous().get("/editions/2").status() == 404
    }

    expect release_now(olga, warning: "Calls have changed.").status() == 201
    expect spoken_changes(2).body
      .ends_with("\n\nRegrouped: print f. End of example. New group, with nothing to hear.\n")
    expect edition_changes(2).text_at("changes.0.now") == ""
  })
}

test "swapping two spoken names isn't a change, and allows no warning" with scenarios {
  with_server(() => {
    olga = draft_arithmetic()
    expect put_page(olga, "sums", [valid("a + b"), valid("a - b")]) == 200
    expect release_now(olga).int_at("number") == 1

    name_all(olga, [("+", "minus"), ("-", "plus")])
    expect_no_changes(olga)
    expect conflict_in(release_now(olga, warning: "Take care.")) == "warning_not_needed"
    expect release_now(olga).status() == 201

    heard = by_latest(1, "sums")
    expect heard.int_at("names") == 2 and spoken_in(heard) == ["a minus b", "a plus b"]
  })
}

test "an example that becomes too complex is listed, and allows no warning" with scenarios {
  with_server(() => {
    (olga, long) = (draft_arithmetic(), "a-".repeat(900) + "a")
    expect put_page(olga, "sums", [valid(long)]) == 200 and release_now(olga).status() == 201

    expect put_page(olga, "sums", [valid("a")]) == 200
    expect put_rule(olga, "program", ["NAME '-' program", "NAME"]) == 200
    listed = olga.get("/draft/changes")
    expect outline_of(listed) == ["too_complex: {long}"]
    expect listed.json_at("needs_warning") == "false"
    expect conflict_in(release_now(olga, warning: "Take care.")) == "warning_not_needed"
    expect release_now(olga).status() == 201

    broken = no_longer_parse(2)
    expect broken.int_at("examples.size") == 1 and broken.text_at("examples.0.example.code") == long
    expect broken.text_at("examples.0.verdict") == "too_complex"
  })
}

test "when two maintainers warn at once, the edition has its own maintainer's warning"
    with scenarios {
  with_server(() => {
    people = [release_printing(), appointed("max", :maintainer)]
    swap_precedence(people[0])
    revision = revision_now(people[0])
    statuses = simulate(
      only: [],
      () => tasks.map_index(2, i => release_revision(people[i], revision, "Warning {i}.").status()),
    )
    expect statuses.sorted() == [201, 409] and edition_changes(3).status() == 404
    expect edition_changes(2).text_at("warning") == "Warning {statuses.find(201) else never}."
    expect edition_changes(2).json_at("changes") == swapped
  })
}

test "a regrouping that races with a release is never published without a warning" with scenarios {
  with_server(() => {
    (mia, ann) = (release_printing(), appointed("ann", :contributor))
    expect name_symbol(ann, "+", "add") == 200
    revision = revision_now(mia)
    statuses = simulate(only: [], () => tasks.map_index(3, i => match i {
      0 => put_rule(ann, "sum", ["product '+' sum", "product"])
      else => release_revision(mia, revision + i - 1).status()
    }))

    expect statuses[0] == 200 and statuses[2] == 409
    if statuses[1] == 201 {
      expect anonymous().get("/editions/2").json_at("grammar.sum")
        == `["sum '+' product","product"]`
      expect edition_changes(2).json_at("changes") == "[]"
    } else {
      expect statuses[1] == 409 and edition_changes(2).status() == 404
    }

    expect outline_of(mia.get("/draft/changes")) == ["regrouped: print a + b + c"]
  })
}

test "whatever fails, an edition is saved with its changes and warning or not at all"
    with scenarios {
  with_server(() => {
    mia = release_printing()
    swap_precedence(mia)
    (revision, retrying) = (revision_now(mia), mia.with_header("idempotency-key", "second"))
    _ = simulate(() => release_revision(retrying, revision, "Take care."))
    expect edition_changes(2).status() == anonymous().get("/editions/2").status()

    expect release_revision(retrying, revision, "Take care.").int_at("number") == 2
    expect edition_changes(2).text_at("warning") == "Take care."
    expect edition_changes(2).json_at("changes") == swapped
  })
}
