// Releasing the draft that was reviewed, whatever else happens meanwhile, and listing the editions.
import tasks
import server/scenarios { Reply, anonymous }
import ../samples { valid }
import ./support/languages { draft_arithmetic, draft_subtraction }
import ./support/people { appointed }
import ./support/requests {
  name_symbol, put_page, put_rule, release_now, release_revision, revision_now,
}
import ./support/server { with_server }

test "an edition is the draft that was reviewed, whatever happens to the draft later"
    with scenarios {
  with_server(() => {
    mia = appointed("mia", :maintainer)
    draft_subtraction(mia)
    reviewed = revision_now(mia)
    expect name_symbol(mia, "-", "less") == 200
    expect release_revision(mia, reviewed).text_at("error") == "draft_changed"
    expect release_now(mia).status() == 201

    paths = ["/editions/1", "/editions/1/pages/sums"]
    released = paths.map(path => anonymous().get(path).body)
    expect name_symbol(mia, "-", "dash") == 200 and put_page(mia, "sums", [valid("b - c")]) == 200
    expect release_now(mia).int_at("number") == 2
    expect paths.map(path => anonymous().get(path).body) == released
    expect anonymous().get("/editions").int_at("editions.0.number") == 2
  })
}

fn numbers_in(list: Reply) -> List<Int> {
  List.filled_by(list.int_at("editions.size"), i => list.int_at("editions.{i}.number"))
}

test "a long list of editions comes in parts, newest first" with scenarios {
  with_server(() => {
    olga = draft_arithmetic()
    for number in 1..=101 {
      expect name_symbol(olga, "x", "ex {number}") == 200
      expect release_now(olga).int_at("number") == number
    }

    first = anonymous().get("/editions")
    expect numbers_in(first) == List.filled_by(100, i => 101 - i)
    rest = anonymous().get("/editions?from={first.text_at("next")}")
    expect numbers_in(rest) == [1] and not rest.contains(`"next"`)
  })
}

// With `only: []` there are no faults, and just the order of the server's tasks changes.
test "when two maintainers release at once, there's one edition" with scenarios {
  with_server(() => {
    people = [appointed("mia", :maintainer), appointed("max", :maintainer)]
    draft_subtraction(people[0])
    revision = revision_now(people[0])
    statuses = simulate(
      only: [],
      () => tasks.map_index(2, i => release_revision(people[i], revision).status()),
    )
    expect statuses.sorted() == [201, 409]
    expect anonymous().get("/editions").int_at("editions.size") == 1
  })
}

test "an edit that races with a release is never published unchecked" with scenarios {
  with_server(() => {
    (mia, ann) = (appointed("mia", :maintainer), appointed("ann", :contributor))
    draft_subtraction(ann)
    revision = revision_now(mia)
    statuses = simulate(only: [], () => tasks.map_index(3, i => match i {
      0 => release_revision(mia, revision).status()
      1 => put_rule(ann, "program", ["NUMBER"])
      else => put_page(ann, "sums", [valid("- -")])
    }))

    expect statuses[1] == 200 and statuses[2] == 200
    if statuses[0] == 201 {
      expect anonymous().get("/editions/1").json_at("grammar.program")
        == `["program '-' NAME","NAME"]`
      expect anonymous().get("/editions/1/pages/sums").text_at("blocks.0.code") == "a - b"
    } else {
      expect statuses[0] == 409 and anonymous().get("/editions/1").status() == 404
    }
  })
}

// This runs many times, each with a crash, a power loss, a full disk or a failed sync.
test "whatever fails, an edition is saved whole or not at all, and a retry doesn't make another"
    with scenarios {
  with_server(() => {
    mia = appointed("mia", :maintainer)
    draft_subtraction(mia)
    (revision, retrying) = (revision_now(mia), mia.with_header("idempotency-key", "first"))
    reply = simulate(() => release_revision(retrying, revision))

    is_saved = anonymous().get("/editions/1").status() == 200
    expect is_saved == (anonymous().get("/editions/1/pages/sums").status() == 200)
    if reply.end is :status(201) { expect is_saved }

    expect release_revision(retrying, revision).int_at("number") == 1
    expect anonymous().get("/editions").int_at("editions.size") == 1
  })
}
